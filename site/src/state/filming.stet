// Gets a scene's replay into the projector.
import ../scene { Scene }
import ../spills/mess { Mess }
import ../twins/elastic { Elastic }
import ../twins/replay { Replay }
import ./lookout
import ./notebook
import ./projector
import ./work

// This may wait for the sign to go up, so call it before changing anything else. Without the
// elastic there's nothing to film, and so no sign.
pub fn load(next: Scene) {
  placed = next.elastic else return put_away()
  await work.announce(next.mess)
  film(next.mess, placed)
}

// Twins are only searched for when the elastic has changed.
fn film(made: Mess, placed: Elastic) {
  if projector.in_panes is some(shown) and shown.elastic == placed {
    projector.load(shown.with_mess(made))
  } else {
    projector.load(Replay(made, placed))
    lookout.meet_twins()
  }

  if projector.on_timeline is some(shown) { notebook.note(made, shown) }
}

fn put_away() {
  if projector.on_timeline is some(ending) { lookout.look_at(ending.elastic.center()) }
  projector.load(none)
}
