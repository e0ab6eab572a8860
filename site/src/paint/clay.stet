// Makes flat shapes look like plasticine, lit from the top left. Soft shadows are slow to draw, so
// each model is baked into a small picture once.
import browser
import math { tau }
import ../vector { Vector }

pub type Pen = CanvasRenderingContext2D

// A piece of plasticine. Its outline is an SVG path in a square that runs from -50 to 50. If it has
// a `rope` width, it's a sausage that's laid along that path.
pub data Lump { color: Text, path: Text, rope: F64 = 0.0, is_flat: Bool = false }

pub fn slab(color: Str, path: Str) -> Lump { Lump { color, path } }
pub fn rope(color: Str, width: F64, path: Str) -> Lump { Lump { color, path, rope: width } }

// A line that's scratched into the surface, and so casts no shadow.
pub fn scratch(color: Str, width: F64, path: Str) -> Lump {
  Lump { color, path, rope: width, is_flat: true }
}

pub fn ball(color: Str, x: F64, y: F64, radius: F64) -> Lump { oval(color, x, y, radius, radius) }

pub fn oval(color: Str, x: F64, y: F64, across: F64, down: F64) -> Lump {
  half = "a{across} {down} 0 1 0"
  slab(color, "M{x - across} {y} {half} {2.0 * across} 0 {half} {-2.0 * across} 0")
}

const baked_size = 200.0

pub fn bake(lumps: [Lump]) -> HTMLCanvasElement {
  (model, piece, mold) = (blank_square(), blank_square(), blank_square())
  for lump in lumps {
    piece.reset()
    outline(piece, lump)
    if lump.is_flat {
      model.shadow_color = "transparent"
    } else {
      round_off(piece, mold)
      cast_shadow(model, "rgb(58 26 20 / 0.42)", 2.0, 4.0)
    }

    model.draw_image(piece.canvas, 0, 0)
  }

  model.canvas
}

// Draws a baked model in a square that's `size` wide.
pub fn stamp(pen: Pen, model: HTMLCanvasElement, center: Vector, size: F64) {
  pen.draw_image(model, center.x - size / 2.0, center.y - size / 2.0, size, size)
}

pub fn pen_of(canvas: HTMLCanvasElement) -> Pen {
  canvas.get_context("2d") else panic("this page's canvases are all 2D")
}

fn blank_square() -> Pen {
  canvas = document.create_element("canvas")
  canvas.width = baked_size
  canvas.height = baked_size
  pen_of(canvas)
}

fn outline(pen: Pen, lump: Lump) {
  pen.set_transform(
    baked_size / 100.0,
    0,
    0,
    baked_size / 100.0,
    baked_size / 2.0,
    baked_size / 2.0,
  )
  if lump.rope > 0.0 {
    stroke(pen, Path2D(lump.path), lump.color, lump.rope)
  } else {
    fill(pen, Path2D(lump.path), lump.color)
  }

  pen.reset_transform()
}

// The mold is everything but the piece, so its shadows fall just inside the piece's edges.
fn round_off(piece: Pen, mold: Pen) {
  mold.reset()
  mold.fill_rect(0, 0, baked_size, baked_size)
  mold.global_composite_operation = :destination_out
  mold.draw_image(piece.canvas, 0, 0)

  // The mold itself is drawn out of sight, and only its shadow is brought back.
  piece.global_composite_operation = :source_atop
  for (color, offset, blur) in [
    ("rgb(70 20 30 / 0.36)", -4.0, 11.0),
    ("rgb(255 255 240 / 0.55)", 2.8, 7.0),
  ] {
    cast_shadow(piece, color, offset, blur)
    piece.shadow_offset_x += baked_size
    piece.draw_image(mold.canvas, -baked_size, 0)
  }
}

fn cast_shadow(pen: Pen, color: Str, offset: F64, blur: F64) {
  pen.shadow_color = color
  pen.shadow_offset_x = offset * 0.7
  pen.shadow_offset_y = offset * 1.2
  pen.shadow_blur = blur
}

pub fn circle(center: Vector, radius: F64) -> Path2D {
  path = Path2D()
  path.arc(center.x, center.y, radius, 0, tau)
  path
}

pub fn fill(pen: Pen, path: Path2D, color: Str) {
  pen.fill_style = color
  pen.fill(path)
}

pub fn stroke(pen: Pen, path: Path2D, color: Str, width: F64) {
  pen.stroke_style = color
  pen.line_width = width
  pen.line_cap = :round
  pen.line_join = :round
  pen.stroke(path)
}

// A quick sausage, for things that change shape. Each layer has a color, a width and a distance
// away from the light.
pub fn stroke_layers(pen: Pen, path: Path2D, layers: [(Str, F64, F64)]) {
  for (color, width, offset) in layers {
    pen.translate(offset * 0.6, offset)
    stroke(pen, path, color, width)
    pen.translate(-offset * 0.6, -offset)
  }
}
