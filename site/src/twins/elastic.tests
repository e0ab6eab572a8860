import math { tau }

// A loop of any width that's centered here has only tiles that can be poured on.
pub type Inland = Int where -89_880 <= it <= 89_880

// A position that's up to 3 tile sides from the origin each way.
fn nearby(offset: (i8, i8)) -> Vector { Vector { x: F64(offset.0), y: F64(offset.1) } / 43.0 }

test "a loop of any size that's drawn round a small mess holds all of it" (
  ducks: [(i8, i8); 4],
  room: u8,
  heading: u8,
  is_clockwise: Bool,
  is_doubled: Bool,
) {
  // The mess is near the loop's edge, and there's another beyond its far side.
  outward = Vector.toward(F64(heading))
  (middle, radius) = (outward * F64(room) / 8.0, F64(room) / 8.0 + 6.0)
  inside = ducks.map(offset => survey.tile_at(nearby(offset)))
  var made = Mess()
  for tile in inside { made.add(Pour { tile, item: :duck }) }
  made.add(Pour { tile: survey.tile_at(middle + outward * (radius + 2.0)), item: :water })

  turn = if is_clockwise { tau } else { -tau }
  path = List.filled_by(
    if is_doubled { 48 } else { 24 },
    i => middle + Vector.toward(turn * F64(i) / 24.0) * radius,
  )
  expect Elastic.lassoing(made, path) is some(placed) and inside.all(tile => placed.holds(tile))
}
