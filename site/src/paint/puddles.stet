// Paints what lies flat: soot, water, oil and toothpaste. A puddle is a stack of plasticine sheets,
// one for each depth, and a sheet is a blob on each tile, with necks between them.
import browser
import math
import ../spills/stuff { Stuff }
import ../vector { Vector }
import ./clay { Pen }
import ./shot { Cell, Shot }

// A sheet appears on a tile that has over `from` drops, and covers it at `to`.
data Sheet { from: Int, to: Int, color: Str, light: Str, shade: Str }

const water = [
  Sheet { from: 0, to: 110, color: "#6cc4f0", light: "#c4ecff", shade: "#3a82b4" },
  Sheet { from: 330, to: 520, color: "#49ade9", light: "#9edcfb", shade: "#338dcb" },
  Sheet { from: 900, to: 1400, color: "#2f92dc", light: "#7cc8f5", shade: "#2173b8" },
]

const oil = [
  Sheet { from: 0, to: 420, color: "#9c62d1", light: "#d5b1f5", shade: "#5d3290" },
  Sheet { from: 900, to: 2000, color: "#7d3fb8", light: "#b98be6", shade: "#582a89" },
]

// A blob of this size just reaches its tile's corners.
const full_size = 1.36

// Two blobs of this size run together without a neck.
const merged_size = 1.15

pub fn paint_water(pen: Pen, shot: Shot) {
  for sheet in water { paint_sheet(pen, shot, sheet, stuff => stuff.water) }
  press_down(pen, shot, stuff => stuff.water >= water[0].to / 4)
}

pub fn paint_oil(pen: Pen, shot: Shot) {
  for sheet in oil { paint_sheet(pen, shot, sheet, stuff => stuff.oil) }
  press_down(pen, shot, stuff => stuff.oil >= oil[0].to / 4)
}

pub fn paint_soot(pen: Pen, shot: Shot) {
  pen.fill_style = "rgb(52 36 38 / 0.3)"
  for cell in shot.cells {
    if not cell.is_seen or not cell.now.is_sooty { continue }
    for size in [1.0, 0.65] { fill_blob(pen, cell, cell.at, size) }
  }
}

fn paint_sheet(pen: Pen, shot: Shot, sheet: Sheet, amount: fn(Stuff) -> Int) {
  sizes = shot.cells.map(cell => {
    blob_size(sheet, amount(cell.before)) * (1.0 - shot.blend)
      + blob_size(sheet, amount(cell.now)) * shot.blend
  })

  // Drawing the sheet three times, a little apart, gives it a shaded edge and a lit one.
  for (color, offset) in [(sheet.shade, 0.075), (sheet.light, -0.04), (sheet.color, 0.0)] {
    pen.fill_style = color
    for number, cell in shot.cells {
      if sizes[number] == 0.0 or not cell.is_seen { continue }
      is_inland =
        sizes[number] > merged_size and cell.neighbors.all(other => sizes[other] > merged_size)
      if is_inland and offset != 0.0 { continue }
      at = cell.at + Vector { x: offset * 0.6, y: offset }
      fill_blob(pen, cell, at, sizes[number])
      for other in cell.neighbors {
        smaller = min(sizes[number], sizes[other])
        if other < number and 0.0 < smaller < merged_size {
          fill_neck(pen, at, shot.cells[other].at - cell.at, smaller * 0.28)
        }
      }
    }
  }
}

fn blob_size(sheet: Sheet, drops: Int) -> F64 {
  if drops <= sheet.from { return 0.0 }
  if drops >= sheet.to { return full_size }
  0.45 + (full_size - 0.45) * (F64(drops - sheet.from) / F64(sheet.to - sheet.from)).sqrt()
}

// A diamond with its corners rounded right off.
fn fill_blob(pen: Pen, cell: Cell, at: Vector, size: F64) {
  (a, b) = (cell.tips.0 * size, cell.tips.1 * size)
  (across, along) = ((a - b) / 2.0, (a + b) / 2.0)
  pen.begin_path()
  pen.move_to(at.x + across.x, at.y + across.y)
  pen.quadratic_curve_to(at.x + a.x, at.y + a.y, at.x + along.x, at.y + along.y)
  pen.quadratic_curve_to(at.x + b.x, at.y + b.y, at.x - across.x, at.y - across.y)
  pen.quadratic_curve_to(at.x - a.x, at.y - a.y, at.x - along.x, at.y - along.y)
  pen.quadratic_curve_to(at.x - b.x, at.y - b.y, at.x + across.x, at.y + across.y)
  pen.fill()
}

fn fill_neck(pen: Pen, from: Vector, span: Vector, half_width: F64) {
  middle = from + span / 2.0
  pen.begin_path()
  pen.ellipse(
    middle.x,
    middle.y,
    span.length() * 0.6,
    half_width,
    span.y.atan2(span.x),
    0,
    math.tau,
  )
  pen.fill()
}

// A thumb has pressed the sheet onto each tile, so the pattern that steers it still shows through.
fn press_down(pen: Pen, shot: Shot, is_covered: fn(Stuff) -> Bool) {
  for cell in shot.cells {
    if not cell.is_seen or not is_covered(cell.before) { continue }
    pen.fill_style = if cell.is_thin { "rgb(20 40 150 / 0.14)" } else { "rgb(255 255 255 / 0.13)" }
    fill_blob(pen, cell, cell.at, 0.8)
  }
}

// The gray of a tile that differs would otherwise be hidden as soon as it got wet.
pub fn shade_differing(pen: Pen, shot: Shot, differs: fn(Int) -> Bool) {
  pen.fill_style = "rgb(58 82 78 / 0.5)"
  for number, cell in shot.cells {
    if cell.is_seen and cell.now.water + cell.now.oil > 0 and differs(number) {
      fill_blob(pen, cell, cell.at, 0.95)
    }
  }
}

pub fn paint_toothpaste(pen: Pen, shot: Shot) {
  squeeze = Path2D()
  for cell in shot.cells {
    if not cell.is_seen or cell.now.fixture is not :toothpaste { continue }
    joined = cell.neighbors.filter(other => shot.cells[other].now.fixture is :toothpaste)
    if joined.is_empty() {
      add_line(squeeze, cell.at - cell.tips.0 * 0.2, cell.at + cell.tips.0 * 0.2)
    }

    for other in joined { add_line(squeeze, cell.at, shot.cells[other].at) }
  }

  stripes = [
    ("#3f6f66", 0.64, 0.08), ("#bfe3d8", 0.64, 0.02), ("#fbfffd", 0.52, -0.03),
    ("#37c2a0", 0.24, -0.03), ("#8fe6cf", 0.07, -0.07),
  ]
  clay.stroke_layers(pen, squeeze, stripes)
}

fn add_line(path: Path2D, from: Vector, to: Vector) {
  path.move_to(from.x, from.y)
  path.line_to(to.x, to.y)
}
