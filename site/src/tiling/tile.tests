test "a tile is a diamond with sides of 1" (first: Direction, shape: Shape) {
  tile = Tile { corner: Point { a: 3, d: -2 }, first, shape }
  outline = tile.outline()
  for i, side in tile.sides() {
    (from, to) = (outline[i], outline[(i + 1) % 4])
    expect from.distance_to(to).is_near(1.0, 1e-9)
    expect side.middle().distance_to(from.part_way_to(to, 0.5)) < 1e-9
  }

  expect outline[0].distance_to(outline[2]).is_near(if shape == :fat { 1.618 } else { 0.618 }, 1e-3)
  expect tile.center().distance_to(outline[1].part_way_to(outline[3], 0.5)) < 1e-9
}
