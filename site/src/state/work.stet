// Filming a big mess holds the page up, so a sign goes up first.
import ../effort
import ../spills/mess { Mess }

const time_to_paint = 20ms

pub var is_announced = false

// Call this before filming a mess. If that's big, this waits until the sign is on the screen.
pub fn announce(filmed: Mess) {
  if @is_announced or not effort.is_big(filmed) { return }
  @is_announced = true

  // A frame's code runs before it's painted, so this has to let go once more after that.
  _ = await Window.next_frame()
  await sleep(time_to_paint)
}

pub fn finish() { @is_announced = false }
