// The scene that the person is making, and its history. A stroke is one step of that.
import extra/undo
import ../scene { Scene }
import ../spills/mess { Outcome, Pour }
import ../tiling/tile { Tile }
import ../twins/elastic { Elastic }
import ./filming
import ./lookout
import ./playback
import ./work

pub var made = Scene {}

// The scene without what a stroke that's under way has done.
pub var finished = Scene {}

pub var history = undo.History<Scene>.new(100)

// Shows a scene that comes from elsewhere. The page's first scene isn't a step to undo.
pub fn open(opened: Scene, is_first: Bool = false) {
  if is_first { set(opened) }
  await change_to(opened)
  playback.forget_pause()
  lookout.look_at_mess()
}

pub fn change_to(next: Scene) {
  await filming.load(next)
  record(next)
  playback.start_from_the_top()
}

pub fn set_elastic(placed: Elastic?) { await change_to(Scene { ..@made, elastic: placed }) }

// These work on copies, so that nothing changes until any sign is up.
pub fn undo_step() {
  var earlier = @made, steps = copy @history
  if steps.undo(edit earlier) { await bring_back(earlier, steps) }
}

pub fn redo_step() {
  var later = @made, steps = copy @history
  if steps.redo(edit later) { await bring_back(later, steps) }
}

fn bring_back(take brought: Scene, take steps: undo.History<Scene>) {
  // Even without the elastic, the mess is played as far as the frame that changes.
  await work.announce(brought.mess)
  (was_paused, first_change) = (playback.is_paused, brought.mess.first_change_from(@made.mess))
  await filming.load(brought)
  set(brought)
  @history = steps
  playback.start_from_the_top()
  if first_change is some(frame) { playback.start_at(frame, paused: was_paused) }
  lookout.keep_mess_in_sight()
}

fn set(next: Scene) {
  @made = next
  @finished = next
}

fn record(next: Scene) {
  if next != @finished { @history.record(@finished) }
  set(next)
}

pub fn pour(dollop: Pour, is_late: Bool) -> Outcome? { @made.pour(dollop, is_late: is_late) }
pub fn wipe(tiles: [Tile]) { @made.mess.wipe(tiles) }
pub fn take_back_stroke() { @made = @finished }

// A stroke that has changed nothing is no step.
pub fn keep_stroke() {
  if @made == @finished { return }
  await filming.load(@made)
  record(@made)
}
