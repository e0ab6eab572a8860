// Each change of scene is a step, which Undo and Redo go back and forth through.
import extra/undo
import ../scene { Scene }
import ../twins/elastic { Elastic }
import ./bathroom
import ./filming
import ./lookout
import ./playback
import ./work

pub var history = undo.History<Scene>.new(100)

// Shows a scene that comes from elsewhere. The page's first scene isn't a step to undo.
pub fn open(opened: Scene, is_first: Bool = false) {
  if is_first { bathroom.set(opened) }
  await change_to(opened)
  playback.forget_pause()
  lookout.look_at_mess()
}

pub fn change_to(next: Scene) {
  await take_step(next)
  playback.start_from_the_top()
}

pub fn set_elastic(placed: Elastic?) { await change_to(Scene { ..bathroom.made, elastic: placed }) }

// A stroke that has changed nothing is no step.
pub fn keep_unfinished() {
  if bathroom.made != bathroom.finished { await take_step(bathroom.made) }
}

fn take_step(next: Scene) {
  await filming.load(next)
  if next != bathroom.finished { @history.record(bathroom.finished) }
  bathroom.set(next)
}

// These work on copies, so that nothing changes until any sign is up.
pub fn undo_one() {
  var earlier = bathroom.made, rewound = copy @history
  if rewound.undo(edit earlier) { await bring_back(earlier, rewound) }
}

pub fn redo_one() {
  var later = bathroom.made, advanced = copy @history
  if advanced.redo(edit later) { await bring_back(later, advanced) }
}

fn bring_back(take brought: Scene, take next_history: undo.History<Scene>) {
  // Even without the elastic, the mess is played as far as the frame that changes.
  await work.announce(brought.mess)
  was_paused = playback.is_paused
  first_change = brought.mess.first_change_from(bathroom.made.mess)

  await filming.load(brought)
  bathroom.set(brought)
  @history = next_history

  playback.start_from_the_top()
  if first_change is some(frame) { playback.start_at(frame, paused: was_paused) }
  lookout.keep_mess_in_sight()
}
