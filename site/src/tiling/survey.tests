import math { pi }
import ./floor { neighbors }

fn somewhere(x: i16, y: i16) -> Vector {
  Vector { x: F64(x) * 0.371 + 0.013, y: F64(y) * 0.293 + 0.007 }
}

test "every spot is covered by exactly one tile" (x: i16, y: i16) {
  spot = somewhere(x, y)
  expect tiles_within(spot, 2.5).filter(tile => depth_inside(tile, spot) > 0.0) == [tile_at(spot)]
}

test "a survey finds just the tiles that a walk from neighbor to neighbor does" (x: i16, y: i16) {
  center = somewhere(x, y)
  found = Set.of(tiles_within(center, 3.0))
  expect found.size > 25
  for tile in found {
    for next in neighbors(tile) {
      expect found.has(next) == (next.center().distance_to(center) <= 3.0)
      expect neighbors(next).has(tile)
    }
  }
}

test "a large patch has the area of its circle, and φ fat tiles to each thin one" {
  tiles = tiles_within(Vector { x: 700.0, y: -300.0 }, 60.0)
  fat = F64(tiles.count(tile => tile.shape == :fat))
  thin = F64(tiles.size) - fat
  expect (fat / thin - 1.618).abs() < 0.01
  expect ((fat * 0.95106 + thin * 0.58779) / (pi * 3600.0) - 1.0).abs() < 0.002
}

// One step in each direction goes nowhere, so a corner's steps could in principle add up to 5 more
// or 5 fewer. They never do, which means that a place on the floor has only one name.
test "the steps to a corner add up to between 1 and 4, as in any Penrose tiling" (x: i16, y: i16) {
  for tile in tiles_within(somewhere(x, y), 2.0) {
    Point { a, b, c, d, e } = tile.corner
    expect a + b + c + d + e is 1 | 2
  }
}

test "the farthest lines still cross at laid tiles" (
  first: Direction,
  shape: Shape,
  a: Line,
  b: Line,
) {
  tile = tile_on_lines(first, shape, a, b)
  expect tile.corner.seen_from(first).a == a and tile.corner.seen_from(tile.second()).a == b
}

test "the tiles along a line join side to side, from one end to the other" (
  x: i16,
  y: i16,
  turn: u8,
) {
  from = somewhere(x, y)
  to = from + Vector.toward(F64(turn)) * 6.0
  path = tiles_along(from, to)
  expect path.first() == tile_at(from) and path.last() == tile_at(to)
  for i in 1..path.size { expect neighbors(path[i - 1]).has(path[i]) }
}
