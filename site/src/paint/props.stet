// Paints a whole spill, from the floor up.
import browser
import ../spills/flow { crossing_takes, wake_lasts }
import ../spills/stuff { Fixture, flame_lasts }
import ../vector { Vector }
import ./clay { Pen }
import ./models { Model }
import ./puddles
import ./shot { Cell, Shot }

pub fn paint_flat_things(pen: Pen, shot: Shot) {
  seen = back_to_front(shot)
  puddles.paint_soot(pen, shot)
  puddles.paint_water(pen, shot)
  puddles.paint_oil(pen, shot)
  for cell in seen { paint_wake(pen, cell) }
  for cell in seen { paint_paper(pen, cell) }
  puddles.paint_toothpaste(pen, shot)
  for cell in seen { paint_foam(pen, shot, cell) }
}

pub fn paint_standing_things(pen: Pen, shot: Shot) {
  seen = back_to_front(shot)
  for cell in seen { paint_flame(pen, shot, cell) }
  for cell in seen { paint_fixture(pen, shot, cell) }
  for cell in seen { paint_ducks(pen, shot, cell) }
}

// The cells that are in view. Those that are level go from left to right, so that
// things overlap alike in every pane.
fn back_to_front(shot: Shot) -> List<Cell> {
  seen = shot.cells.filter(cell => cell.is_seen)
  seen.sorted_by(cell => cell.at.y + cell.at.x / 1000.0)
}

// Puts a model down, leaning by `tilt` radians.
pub fn put(pen: Pen, model: Model, at: Vector, size: F64, tilt: F64 = 0.0) {
  pen.save()
  pen.translate(at.x, at.y)
  pen.rotate(tilt)
  clay.stamp(pen, models.picture_of(model), Vector {}, size)
  pen.restore()
}

fn paint_paper(pen: Pen, cell: Cell) {
  :paper(soaked) = cell.now.fixture else return
  put(pen, if soaked == 0 { :dry_paper } else { :wet_paper }, cell.at, 1.1, cell.phase.sin() * 0.6)
}

fn paint_foam(pen: Pen, shot: Shot, cell: Cell) {
  foam = shot.level(cell, stuff => stuff.foam)
  if foam == 0.0 { return }
  put(
    pen,
    :bubbles,
    cell.at,
    min((foam / 60.0).sqrt(), 1.35),
    (cell.phase + shot.seconds).sin() * 0.6,
  )
}

fn paint_flame(pen: Pen, shot: Shot, cell: Cell) {
  strength = shot.level(cell, stuff => stuff.flame) / F64(flame_lasts)
  if strength == 0.0 { return }
  flicker(pen, cell.at, 1.1 * strength.sqrt(), shot.seconds * 9.0 + cell.phase)
}

fn flicker(pen: Pen, foot: Vector, size: F64, phase: F64) {
  height = size * (1.0 + 0.12 * (phase * 1.7).sin())
  put(pen, :curl, foot - Vector { y: height * 0.25 }, height, phase.sin() * 0.25)
}

fn paint_fixture(pen: Pen, shot: Shot, cell: Cell) {
  at = cell.at - Vector { y: 0.35 }
  shake = (shot.seconds * 22.0).sin()
  match cell.now.fixture {
    :candle => put(pen, :candle, at, 1.7, (shot.seconds * 5.0).sin() * 0.02)
    :snuffed_candle => put(pen, :unlit_candle, at, 1.7, 0.2)
    :tap(water_left) => put(pen, :tap, at, 1.6, if water_left > 0 { shake * 0.03 } else { 0.0 })
    :bath_bomb(_) =>
      put(pen, :bath_bomb, cell.at, 1.3, if cell.now.water > 0 { shake * 0.2 } else { 0.0 })
    :bare | :toothpaste | :paper(_) => {}
  }
}

// Ducks that share a tile huddle, and no more than this many are drawn.
const largest_huddle = 4

fn paint_ducks(pen: Pen, shot: Shot, cell: Cell) {
  for i in 0..min(cell.now.all_ducks(), largest_huddle) {
    (from, progress) = last_stroke(shot, cell)
    at = from.part_way_to(cell.at, progress) + Vector { x: F64(i) * 0.3, y: F64(i) * 0.15 - 0.25 }
    pen.save()
    pen.translate(at.x, at.y)

    // A duck faces the way that it's going, and stays big enough to follow from far off.
    growth = (22.0 / shot.tile_pixels).clamp(1.0, 1.8)
    pen.scale(if from.x > cell.at.x + 0.01 { -growth } else { growth }, growth)
    bob = if cell.now.can_float_a_duck() { (shot.seconds * 4.0 + F64(i)).sin() * 0.13 } else { 0.0 }
    if i < cell.now.burning_ducks {
      paint_burning_duck(pen, shot.seconds, bob)
    } else {
      put(pen, :duck, Vector {}, 1.9, bob)
    }

    pen.restore()
  }
}

fn paint_burning_duck(pen: Pen, seconds: F64, bob: F64) {
  flicker(pen, Vector { x: -0.45, y: -0.3 }, 2.1, seconds * 10.0)
  flicker(pen, Vector { x: 0.3, y: -0.8 }, 1.4, seconds * 12.0)
  put(pen, :singed_duck, Vector {}, 1.9, bob)
}

// Where a duck has come from, and how far it has got. The freshest wake beside it tells both. In a
// tie it comes from between them, since a turned twin lists its neighbors in another order.
fn last_stroke(shot: Shot, cell: Cell) -> (Vector, F64) {
  wake = cell.neighbors.map(other => shot.cells[other].now.wake).max() else 0
  frames_ago = wake_lasts - 1 - wake
  if wake == 0 or frames_ago < cell.now.paddling { return (cell.at, 1.0) }
  behind = cell.neighbors.filter(other => shot.cells[other].now.wake == wake)
  var from = Vector {}
  for other in behind { from += shot.cells[other].at / F64(behind.size) }
  (from, min((F64(frames_ago) + shot.blend) / F64(crossing_takes), 1.0))
}

fn paint_wake(pen: Pen, cell: Cell) {
  if cell.now.wake == 0 or cell.now.water == 0 { return }
  freshness = F64(cell.now.wake) / F64(wake_lasts)
  ripple = clay.circle(cell.at, 0.36 - 0.2 * freshness)
  clay.stroke(pen, ripple, "rgb(255 255 255 / {freshness})", 0.09)
}
