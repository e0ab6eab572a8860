// Painting thousands of tiles is slow, so a pane keeps a picture of its floor, with some to spare
// round the edges. A moving camera slides and stretches that for as long as it can.
import browser
import ../camera { Camera, Viewport }
import ../twins/motion { Motion }
import ./clay { Pen }
import ./easel
import ./tiles

const oversize = 1.3
const most_stretch = 1.5

// A stretched picture is a little soft, so it's replaced once it has been still for this many
// frames.
const settling_frames = 20

pub type Backdrop {
  pen: Pen,
  painted: (Viewport, Motion)? = none,
  last_view: Viewport? = none,
  still_for: Int = 0,
}

pub fn Backdrop.new() -> Backdrop {
  Backdrop { pen: clay.pen_of(document.create_element("canvas")) }
}

// Covers `screen` with the floor. A tile is faded if `to_home` doesn't take it to one like it.
pub fn Backdrop.show(edit self, screen: Pen, view: Viewport, to_home: Motion) {
  @still_for = if @last_view == view { @still_for + 1 } else { 0 }
  @last_view = view
  if @painted is some((kept, moved)) and moved == to_home and covers(kept, view) {
    if @still_for < settling_frames or kept == enlarged(view) {
      return @copy_to(screen, view, kept)
    }
  }

  fresh = enlarged(view)
  @painted = (fresh, to_home)
  easel.set_up(@pen, fresh)
  tiles.paint_floor(@pen, fresh, tile => not to_home.matches(tile))
  @copy_to(screen, view, fresh)
}

fn Backdrop.copy_to(self, screen: Pen, view: Viewport, kept: Viewport) {
  (at, corner) = (view.place(kept.camera.center), kept.corner())
  screen.save()
  screen.translate(at.x, at.y)
  screen.rotate(kept.camera.angle - view.camera.angle)
  screen.image_smoothing_quality = :low
  screen.draw_image(@pen.canvas, -corner.x, -corner.y, 2.0 * corner.x, 2.0 * corner.y)
  screen.restore()
}

// It has the same scale, and a whole number of extra pixels on each side, so it's copied sharply.
fn enlarged(view: Viewport) -> Viewport {
  margin = (min(view.width, view.height) * (oversize - 1.0) / 2.0).ceil()
  Viewport {
    camera: Camera { ..view.camera, reach: view.camera.reach + margin / view.scale() },
    width: view.width + 2.0 * margin,
    height: view.height + 2.0 * margin,
  }
}

fn covers(kept: Viewport, view: Viewport) -> Bool {
  corners = [(0.0, 0.0), (view.width, 0.0), (0.0, view.height), (view.width, view.height)]
  view.scale() < kept.scale() * most_stretch and corners.all(((x, y)) => {
    at = kept.place(view.under(x, y))
    at.x.abs() <= kept.corner().x and at.y.abs() <= kept.corner().y
  })
}
