// The floor while there's no elastic on it, where things run as soon as they're poured.
import ../spills/live_spill { LiveSpill }
import ../spills/mess { Mess, Pour, first_due }
import ../spills/stuff { Stuff }

pub var running = LiveSpill(Mess(), 0)
pub live frame = @running.spill.frame

// The picture is `blend` of the way from this frame to the current one.
pub var previous: List<Stuff> = []
pub var blend = 0.0
pub var is_paused = false

pub fn start_over(mess: Mess) { go_on_from(LiveSpill(mess, first_due(mess.pours))) }

pub fn go_on_from(spill: LiveSpill) {
  @running = spill
  @previous = @running.spill.contents
  @blend = if @is_paused { 1.0 } else { 0.0 }
}

pub fn add(pour: Pour) {
  @running.add(pour)

  // There's no next frame to ease it into the picture.
  if @is_paused { @previous = @running.spill.contents }
}

pub fn set_paused(paused: Bool) {
  @is_paused = paused

  // As in a replay, a pause shows just the frame that it's counted as, and not the way there.
  if paused { @blend = 1.0 }
}

pub fn pass_time(frames: F64) {
  if @is_paused { return }
  @blend += frames
  while @blend >= 1.0 {
    @blend -= 1.0
    @previous = @running.spill.contents
    @running.advance()
  }
}
