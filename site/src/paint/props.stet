// Paints a whole spill, from the floor up.
import browser
import ../spills/stuff { Fixture, flame_lasts }
import ../vector { Vector }
import ./clay { Pen }
import ./models { Model }
import ./puddles
import ./shot { Cell, Shot }

pub fn paint_flat_things(pen: Pen, shot: Shot) {
  puddles.paint_water(pen, shot)
  puddles.paint_soot(pen, shot)
  puddles.paint_oil(pen, shot)
  for cell in shot.cells {
    if cell.is_seen { paint_paper(pen, cell) }
  }

  puddles.paint_toothpaste(pen, shot)
  for cell in shot.cells {
    if cell.is_seen { paint_foam(pen, shot, cell) }
  }
}

pub fn paint_standing_things(pen: Pen, shot: Shot) {
  back_to_front = shot.cells.filter(cell => cell.is_seen).sorted_by(cell => cell.at.y)
  for cell in back_to_front { paint_flame(pen, shot, cell) }
  for cell in back_to_front { paint_fixture(pen, shot, cell) }
  for cell in back_to_front { paint_ducks(pen, shot, cell) }
}

// Puts a model down, leaning by `tilt` radians.
pub fn put(pen: Pen, model: Model, at: Vector, size: F64, tilt: F64 = 0.0) {
  pen.save()
  pen.translate(at.x, at.y)
  pen.rotate(tilt)
  clay.stamp(pen, models.picture_of(model), Vector {}, size)
  pen.restore()
}

fn paint_paper(pen: Pen, cell: Cell) {
  :paper(soaked) = cell.now.fixture else return
  put(pen, if soaked == 0 { :dry_paper } else { :wet_paper }, cell.at, 1.1, cell.phase.sin() * 0.6)
}

fn paint_foam(pen: Pen, shot: Shot, cell: Cell) {
  foam = shot.level(cell, stuff => stuff.foam)
  if foam == 0.0 { return }
  put(
    pen,
    :bubbles,
    cell.at,
    min((foam / 60.0).sqrt(), 1.35),
    (cell.phase + shot.seconds).sin() * 0.6,
  )
}

fn paint_flame(pen: Pen, shot: Shot, cell: Cell) {
  strength = shot.level(cell, stuff => stuff.flame) / F64(flame_lasts)
  if strength == 0.0 { return }
  flicker(pen, cell.at, 1.1 * strength.sqrt(), shot.seconds * 9.0 + cell.phase)
}

fn flicker(pen: Pen, foot: Vector, size: F64, phase: F64) {
  height = size * (1.0 + 0.12 * (phase * 1.7).sin())
  put(pen, :curl, foot - Vector { y: height * 0.25 }, height, phase.sin() * 0.25)
}

fn paint_fixture(pen: Pen, shot: Shot, cell: Cell) {
  at = cell.at - Vector { y: 0.35 }
  shake = (shot.seconds * 22.0).sin()
  match cell.now.fixture {
    :candle => put(pen, :candle, at, 1.7, (shot.seconds * 5.0).sin() * 0.02)
    :snuffed_candle => put(pen, :unlit_candle, at, 1.7, 0.2)
    :tap(water_left) => put(pen, :tap, at, 1.6, if water_left > 0 { shake * 0.03 } else { 0.0 })
    :bath_bomb(_) =>
      put(pen, :bath_bomb, cell.at, 1.3, if cell.now.water > 0 { shake * 0.2 } else { 0.0 })
    :bare | :toothpaste | :paper(_) => {}
  }
}

// Ducks that share a tile huddle, and no more than this many are drawn.
const largest_huddle = 4

fn paint_ducks(pen: Pen, shot: Shot, cell: Cell) {
  for i in 0..min(cell.now.all_ducks(), largest_huddle) {
    from = if i < cell.before.all_ducks() { cell.at } else { swam_from(shot, cell) }
    at = from.part_way_to(cell.at, shot.blend) + Vector { x: F64(i) * 0.3, y: F64(i) * 0.15 - 0.25 }
    bob = if cell.now.can_float_a_duck() { (shot.seconds * 3.0 + F64(i)).sin() * 0.13 } else { 0.0 }
    is_burning = i < cell.now.burning_ducks
    if is_burning {
      flicker(pen, at + Vector { x: -0.3, y: -0.25 }, 1.7, shot.seconds * 10.0)
    }

    put(pen, if is_burning { :singed_duck } else { :duck }, at, 1.8, bob)
    if is_burning {
      flicker(pen, at + Vector { x: 0.25, y: -0.72 }, 0.9, shot.seconds * 12.0)
    }
  }
}

fn swam_from(shot: Shot, cell: Cell) -> Vector {
  for other in cell.neighbors {
    next = shot.cells[other]
    if next.now.all_ducks() < next.before.all_ducks() { return next.at }
  }

  cell.at
}
