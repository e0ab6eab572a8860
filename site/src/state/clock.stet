import ./hand
import ./live_floor
import ./lookout
import ./projector

const frames_a_second = 10.0
const swivel_seconds = 0.75

// This drives what flickers and bobs, which stays still for anyone who asks for less motion.
pub var seconds = 0.0

task tick {
  var last_time = await Window.next_frame()
  is_calm = Window.matches_media("(prefers-reduced-motion: reduce)")
  loop {
    time = await Window.next_frame()

    // A hidden tab gets no frames, so a long gap counts as a short one.
    passed = min(time - last_time, 250.0) / 1000.0
    last_time = time
    if not is_calm { @seconds += passed }
    lookout.swivel(if is_calm { 1.0 } else { passed / swivel_seconds })
    if projector.showing is not none {
      projector.pass_time(passed * frames_a_second)
    } else if not hand.held.stops_time() {
      live_floor.pass_time(passed * frames_a_second)
    }
  }
}
