// Paints the elastic, and the pins.
import browser
import math { tau }
import ../camera { Viewport }
import ../twins/elastic { Elastic }
import ../vector { Vector }
import ./clay { Pen }
import ./props

pub fn paint_elastic(pen: Pen, view: Viewport, placed: Elastic) {
  center = view.place(placed.center())
  ring = Path2D()
  ring.arc(center.x, center.y, placed.radius(), 0, tau)
  paint_band(pen, ring)
  props.put(
    pen,
    :bobbles,
    center + Vector.toward(-0.9 - view.camera.angle) * placed.radius(),
    1.3,
    0.6,
  )
}

// The elastic lies slack along the pointer's path until it's let go.
pub fn paint_lasso(pen: Pen, view: Viewport, path: [Vector]) {
  line = Path2D()
  for position in path {
    at = view.place(position)
    line.line_to(at.x, at.y)
  }

  paint_band(pen, line)
}

fn paint_band(pen: Pen, path: Path2D) {
  clay.stroke_layers(pen, path, [
    ("rgb(60 10 30 / 0.35)", 0.22, 0.08),
    ("#b82660", 0.22, 0.0),
    ("#ec5590", 0.15, -0.02),
  ])
  pen.set_line_dash([0.08, 0.2])
  clay.stroke_layers(pen, path, [("#f77faa", 0.06, -0.04)])
  pen.set_line_dash(List<F64>())
}
