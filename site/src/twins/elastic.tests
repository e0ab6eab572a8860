import math { tau }

// A loop of any width that's centered here has only tiles that can be poured on.
pub type Inland = Int where -89_880 <= it <= 89_880

// A position that's up to 3 tile sides from the origin each way.
fn nearby(offset: (i8, i8)) -> Vector { Vector { x: F64(offset.0), y: F64(offset.1) } / 43.0 }

test "a loop of any size that's drawn round a small mess holds all of it" (
  ducks: [(i8, i8); 4],
  room: u8,
  heading: u8,
  is_clockwise: Bool,
  is_doubled: Bool,
) {
  // The mess is near the loop's edge, and there's another beyond its far side.
  outward = Vector.toward(F64(heading))
  (middle, radius) = (outward * F64(room) / 8.0, F64(room) / 8.0 + 6.0)
  inside = ducks.map(offset => survey.tile_at(nearby(offset)))
  var made = Mess()
  for tile in inside { made.add(Pour { tile, item: :duck }) }
  made.add(Pour { tile: survey.tile_at(middle + outward * (radius + 2.0)), item: :water })

  turn = if is_clockwise { tau } else { -tau }
  path = List.filled_by(
    if is_doubled { 48 } else { 24 },
    i => middle + Vector.toward(turn * F64(i) / 24.0) * radius,
  )
  expect Elastic.lassoing(made, path) is some(placed) and inside.all(tile => placed.holds(tile))
}

// How much narrower a loop is than the widest, in tenths.
type Slack = Int where 0 <= it <= 30

test "whatever some loop holds is held by a click, or by a loop that's drawn round it" (
  x: Inland,
  y: Inland,
  slack: Slack,
  headings: [u8; 4],
  aside: (i8, i8),
) {
  // The ducks are right on the rim, so that few other loops hold them.
  known = Elastic { x, y, stretch: widest - slack }
  tiles = known.tiles()
  var made = Mess()
  for i, heading in headings {
    outward = Vector.toward(F64(i) * tau / 3.0 + F64(heading) / 100.0)
    tile = tiles.max_by(held => held.center().along(outward)) else panic("a loop has tiles")
    made.add(Pour { tile, item: :duck })
  }

  (ducks, middle) = (copy made.pours, known.center() + nearby(aside))
  expect Elastic.fitting(made, middle)?.held_part(made) == ducks

  // What's outside the drawn loop makes no difference.
  made.add(Pour { tile: survey.tile_at(middle + Vector { x: 20.0 }), item: :water })
  path = List.filled_by(24, i => middle + Vector.toward(tau * F64(i) / 24.0) * 17.0)
  expect Elastic.lassoing(made, path) is some(placed) and ducks.all(duck => placed.holds(duck.tile))
}
