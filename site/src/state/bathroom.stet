// The scene that the person is making. Changing it here shows nothing, and leaves nothing to undo:
// steps.stet and stroke.stet see to those.
import ../scene { Scene }
import ../spills/mess { Outcome, Pour }
import ../tiling/tile { Tile }

pub var made = Scene {}

// The scene without what a stroke that's under way has done.
pub var finished = Scene {}

pub fn set(next: Scene) {
  @made = next
  @finished = next
}

// A stroke does these, and they aren't finished until it's kept.
pub fn pour(dollop: Pour, is_late: Bool) -> Outcome? { @made.pour(dollop, is_late: is_late) }
pub fn wipe(tiles: [Tile]) { @made.mess.wipe(tiles) }

pub fn drop_unfinished() { @made = @finished }
