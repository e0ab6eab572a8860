// Everything that moves is moved from here, once for each picture that the browser draws.
import ./hand
import ./lookout
import ./playback
import ./stroke
import ./work

const frames_a_second = 10.0
const swivel_seconds = 0.75
const glide_seconds = 0.2

// This drives what flickers and bobs, which stays still for anyone who asks for less motion.
pub var seconds = 0.0

task tick {
  var last_time = await Window.next_frame()
  loop {
    time = await Window.next_frame()

    // A hidden tab gets no frames, so a long gap counts as a short one.
    passed = min(time - last_time, 250.0) / 1000.0
    last_time = time
    move_spills(passed * frames_a_second)
    move_scenery(passed, Window.matches_media("(prefers-reduced-motion: reduce)"))
  }
}

fn move_spills(frames: F64) {
  if hand.held.stops_time() or work.is_announced { return }
  playback.pass_time(frames)
}

fn move_scenery(passed: F64, is_calm: Bool) {
  if not is_calm { @seconds += passed }

  // The floor mustn't slide away from under a stroke.
  if stroke.is_under_way() { return }
  lookout.swivel(if is_calm { 1.0 } else { passed / swivel_seconds })
  lookout.glide(if is_calm { 1.0 } else { passed / glide_seconds })
}
