// The floor while there's no elastic on it, where things run as soon as they're poured.
import ../spills/mess { Mess, Pour }
import ../spills/spill { Spill }
import ../spills/stuff { Stuff }

pub var running = Spill([])

// The picture is `blend` of the way from this frame to the current one.
pub var previous: List<Stuff> = []
pub var blend = 1.0

pub fn start_over(mess: Mess) {
  @running = Spill(mess.pours)
  @previous = @running.contents
  @blend = 0.0
}

pub fn add(pour: Pour) { @running.pour(pour) }

pub fn pass_time(frames: F64) {
  @blend += frames
  while @blend >= 1.0 {
    @blend -= 1.0
    @previous = @running.contents
    @running.advance()
  }
}
