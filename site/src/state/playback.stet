// One of two floors is showing: the projector's replay while the elastic is on, and else the live
// floor. This plays, pauses and winds whichever that is, so that no caller has to choose.
import ../spills/live_spill { LiveSpill }
import ../spills/mess { Frame, Pour, Timing, first_due }
import ./bathroom
import ./live_floor
import ./projector

// The projector has a replay just when this is true, except while the first link waits behind the
// sign. So ask this, unless you need the replay itself.
pub live is_looped = bathroom.made.elastic is not none

pub live is_paused = if @is_looped { projector.is_paused } else { live_floor.is_paused }

// A replay also stands still at its end.
pub live is_playing = if @is_looped { projector.is_playing } else { not live_floor.is_paused }
pub live can_play = not @is_looped or projector.can_play

pub fn is_past_the_top() -> Bool {
  if @is_looped { return projector.frame > projector.top }
  live_floor.frame > first_due(bathroom.made.mess.pours)
}

pub fn pass_time(frames: F64) {
  if @is_looped { projector.pass_time(frames) } else { live_floor.pass_time(frames) }
}

pub fn play() {
  if @is_looped { projector.play() } else { live_floor.set_paused(false) }
}

pub fn pause() {
  if @is_looped {
    projector.cut_to(projector.frame, then: :pause)
  } else {
    live_floor.set_paused(true)
  }
}

// The live floor keeps its pause while it's hidden, and through a change of scene, unless it's told
// to forget it.
pub fn forget_pause() { live_floor.set_paused(false) }

pub fn start_from_the_top() { go_to_the_top(then: :start) }
pub fn wind_back() { go_to_the_top(then: :stand_by) }

fn go_to_the_top(then: projector.Cue) {
  live_floor.start_over(bathroom.made.mess)
  projector.cut_to(projector.top, then: then)
}

pub fn start_at(frame: Frame, paused: Bool) {
  if @is_looped {
    return projector.cut_to(frame, then: if paused { :pause } else { :start })
  }

  live_floor.go_on_from(LiveSpill(bathroom.made.mess, frame))
  live_floor.set_paused(paused)
}

// Where each floor had got to when a stroke began.
pub type Bookmark { spill: LiveSpill, replay_frame: Int }

pub fn bookmark() -> Bookmark {
  Bookmark { spill: live_floor.running, replay_frame: projector.frame }
}

// The live floor runs on under a stroke, but in a replay a whole stroke is poured in one frame.
pub fn pouring_frame(began: Bookmark) -> Int {
  if @is_looped { began.replay_frame } else { live_floor.frame }
}

// Shows some dollops that have just been added to the scene.
pub fn show_poured(dollops: [Pour]) {
  if bathroom.made.elastic is some(placed) {
    await projector.preview_poured(dollops, bathroom.made.mess, placed)
  } else {
    for dollop in dollops { live_floor.add(dollop) }
  }
}

pub fn show_wiped() {
  live_floor.start_over(bathroom.made.mess)
  projector.preview_wiped(bathroom.made.mess)
}

// A replay goes on from the frame that a stroke's dollops got. The live floor never stopped.
pub fn carry_on_after_pouring(began: Bookmark) {
  if @is_looped {
    projector.cut_to(Timing(began.replay_frame).frame, then: :carry_on)
  }
}

pub fn go_back_to(began: Bookmark) {
  live_floor.go_on_from(began.spill)
  projector.take_back_preview(began.replay_frame)
}
