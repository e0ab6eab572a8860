// Paints what lies over a mess: the elastic, and the pins.
import browser
import ../camera { Viewport }
import ../tiling/tile { Tile }
import ../twins/elastic { Elastic }
import ../vector { Vector }
import ./clay { Pen }
import ./props

const ripple_frames = 8.0

// The bobbles sit at the same place on every copy of the elastic, and so show how it's turned.
pub const to_bobbles = Vector.toward(-0.9)

pub fn paint_elastic(pen: Pen, view: Viewport, placed: Elastic) {
  paint_band(pen, clay.circle(view.place(placed.center()), placed.radius()))
  props.put(pen, :bobbles, view.place(placed.center() + to_bobbles * placed.radius()), 1.3, 0.6)
}

// The elastic lies slack along the pointer's path until it's let go.
pub fn paint_lasso(pen: Pen, view: Viewport, path: [Vector]) {
  paint_band(pen, path_through(view, path))
}

pub fn path_through(view: Viewport, positions: [Vector]) -> Path2D {
  line = Path2D()
  for position in positions {
    at = view.place(position)
    line.line_to(at.x, at.y)
  }

  line
}

fn paint_band(pen: Pen, path: Path2D) {
  clay.stroke_layers(pen, path, [
    ("rgb(60 10 30 / 0.35)", 0.22, 0.08),
    ("#b82660", 0.22, 0.0),
    ("#ec5590", 0.15, -0.02),
  ])
  pen.set_line_dash([0.08, 0.2])
  clay.stroke_layers(pen, path, [("#f77faa", 0.06, -0.04)])
  pen.set_line_dash(List<F64>())
}

// Outlines the tile that a parting is traced to. The other floor's tile is a dotted ghost over it.
pub fn paint_culprit(pen: Pen, view: Viewport, tile: Tile, ghost: Tile) {
  width = max(0.1, 3.0 / view.scale())
  clay.stroke_layers(pen, outline_of(view, tile), [
    ("white", width * 1.6, 0.0),
    ("#e11d2e", width, 0.0),
  ])
  pen.set_line_dash([0.0, 0.125])
  clay.stroke(pen, outline_of(view, ghost), "#2d2024", 0.07)
  pen.set_line_dash(List<F64>())
}

fn outline_of(view: Viewport, tile: Tile) -> Path2D {
  outline = path_through(view, tile.outline())
  outline.close_path()
  outline
}

// Each twin's pin leans its own way, so that all three can be read when they share a tile.
// `age` is in frames, and a ripple spreads from a pin that has just gone in.
pub fn paint_pin(pen: Pen, at: Vector, number: Int, age: F64, size: F64) {
  if 0.0 < age < ripple_frames {
    ripple = clay.circle(at, 0.4 + age * 0.25)
    clay.stroke(pen, ripple, "rgb(225 29 46 / {1.0 - age / ripple_frames})", 0.18)
  }

  tilt = F64(number) * 0.85 - 1.2
  props.put(pen, :pin, at, size, tilt)
  write(pen, "{number + 1}", at + Vector { x: 0.12, y: -0.31 }.rotated(tilt) * size, size * 0.18)
}

// Browsers won't set type that's under a pixel tall, so this scales ordinary type down.
pub fn write(pen: Pen, text: Str, at: Vector, height: F64) {
  pen.save()
  pen.translate(at.x, at.y)
  pen.scale(height / 20.0, height / 20.0)
  pen.font = "bold 20px sans-serif"
  pen.text_align = :center
  pen.fill_style = "white"
  pen.fill_text(text, 0, 7)
  pen.restore()
}
