// Keeps a pane's canvas painted. A pane shows home, or else the twin that has the given number.
import browser
import ../camera { Viewport }
import ../state/clock
import ../state/hand
import ../state/live_floor
import ../state/lookout
import ../state/projector
import ../twins/motion { Motion }
import ../twins/replay { Replay }
import ./backdrop { Backdrop }
import ./clay { Pen }
import ./easel
import ./ghosts
import ./overlay
import ./props
import ./puddles
import ./shot { Shot, lay_out }
import ./tiles

const pin_pixels = 66.0

pub fn keep_painting(canvas: HTMLCanvasElement, twin: Int?) {
  pen = clay.pen_of(canvas)
  var floor = Backdrop()
  loop {
    _ = await Window.next_frame()
    view = easel.viewport_of(canvas, lookout.camera_for(twin))
    easel.set_up(pen, view)
    floor.show(pen, view, projector.motion_to(twin).reversed())
    if projector.in_panes is some(shown) {
      paint_replay(pen, view, shown, twin)
    } else {
      paint_live(pen, view)
    }
  }
}

fn paint_live(pen: Pen, view: Viewport) {
  spill = live_floor.running.spill
  cells = lay_out(view, spill.layout.places, live_floor.previous, spill.contents)
  moment = Shot {
    cells,
    blend: live_floor.blend,
    seconds: clock.seconds,
    tile_pixels: view.scale(),
  }

  props.paint_flat_things(pen, moment)
  ghosts.paint(pen, view, live_floor.running.mess.pours, spill.frame)
  props.paint_standing_things(pen, moment)
  overlay.paint_lasso(pen, view, hand.lasso)
}

fn paint_replay(pen: Pen, view: Viewport, shown: Replay, twin: Int?) {
  places = projector.places_in(twin)
  still = projector.stills[projector.pane_of(twin)]
  cells = lay_out(view, places, still.before, still.now)
  moment = Shot {
    cells,
    blend: projector.blend(),
    seconds: clock.seconds,
    tile_pixels: view.scale(),
  }

  // The elastic and the pins are placed at home, so they're drawn as a camera there would see them.
  to_home = projector.motion_to(twin).reversed()
  home_view = Viewport { ..view, camera: view.camera.moved(to_home) }
  props.paint_flat_things(pen, moment)
  puddles.shade_differing(pen, moment, number => not to_home.matches(places[number].tile))
  overlay.paint_elastic(pen, home_view, shown.elastic)
  ghosts.paint(pen, view, shown.film_of(twin).pours, projector.frame)
  props.paint_standing_things(pen, moment)
  paint_partings(pen, home_view, shown, twin)
}

// Home shows every twin's pin, and a twin shows its own.
fn paint_partings(pen: Pen, home_view: Viewport, shown: Replay, only: Int?) {
  for number, twin in shown.twins {
    if only is not none and only != number { continue }
    parting = twin.parting_by(projector.frame) else continue
    (ours, theirs) = (parting.home_tile, twin.motion.reversed().move_tile(parting.twin_tile))
    (real, ghost) = if only is none { (ours, theirs) } else { (theirs, ours) }
    overlay.paint_culprit(pen, home_view, real, ghost)
    age = if projector.is_playing { projector.playhead - F64(parting.frame) } else { 0.0 }
    at = home_view.place(parting.pin)
    overlay.paint_pin(pen, at, number, age, pin_pixels / home_view.scale())
  }
}
