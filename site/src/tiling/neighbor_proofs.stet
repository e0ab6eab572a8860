// Which tile lies beside which, for the proofs about spills. None of this runs.
part of floor

// The tile across one of a tile's sides.
pub spec fn beside(tile: Tile, side: SideNumber) -> Tile {
  opaque

  if not tile.corner.is_in_reach() { return tile }
  [a, b, c, d] = tile.sides()[side].across().diamonds()
  if has_tile(a) { a } else if has_tile(b) { b } else if has_tile(c) { c } else { d }
}

// Which of that tile's sides faces back.
pub spec fn facing(tile: Tile, side: SideNumber) -> SideNumber {
  opaque

  other = beside(tile, side)
  if not tile.corner.is_in_reach() or not other.corner.is_in_reach() { return 0 }
  (sides, bank) = (other.sides(), tile.sides()[side].across())
  if sides[0] == bank { 0 } else if sides[1] == bank { 1 } else if sides[2] == bank { 2 } else { 3 }
}

// Every side of every tile has a tile across it.
pub proof fn has_a_neighbor(tile: Tile, side: SideNumber) {
  require is_floor(tile)
  claim has_tile(beside(tile, side))
  claim beside(tile, side).has_side(tile.sides()[side].across())

  one_tile_across(tile, side)
  diamonds_have_the_side(beside(tile, side), tile.sides()[side].across())
}

// No other tile lies across that side.
pub proof fn has_one_neighbor(tile: Tile, side: SideNumber, other: Tile) {
  require is_floor(tile)
  require has_tile(other) and other.has_side(tile.sides()[side].across())
  claim other == beside(tile, side)

  one_tile_across(tile, side)
  diamonds_have_the_side(other, tile.sides()[side].across())
}

// A tile is its neighbor's neighbor, across the same line of grout.
pub proof fn neighbors_are_mutual(tile: Tile, side: SideNumber) {
  spec other = beside(tile, side)
  spec back = facing(tile, side)

  require is_floor(tile) and is_floor(other)

  claim other.sides()[back] == tile.sides()[side].across()
  claim beside(other, back) == tile and facing(other, back) == side

  has_a_neighbor(tile, side)
  has_one_neighbor(other, back, tile)
}

proof fn one_tile_across(tile: Tile, side: SideNumber) {
  require is_floor(tile)
  claim tiles_on(tile.sides()[side].across()) == 1

  banks_match(tile.sides()[side])
}

// The sides of the farthest tiles in reach are a step beyond it.
spec fn is_near_reach(side: Side) -> Bool {
  Point { a, b, c, d, e } = side.start
  every steps in [a, b, c, d, e] { -point.reach - 1 <= steps <= point.reach + 1 }
}

spec fn tiles_on(side: Side) -> Int {
  require is_near_reach(side)

  [a, b, c, d] = side.diamonds()
  one_if(has_tile(a)) + one_if(has_tile(b)) + one_if(has_tile(c)) + one_if(has_tile(d))
}

proof fn diamonds_have_the_side(tile: Tile, side: Side) {
  require is_near_reach(side)
  claim side.diamonds().has(tile) == tile.has_side(side)
}

proof fn banks_match(side: Side) {
  require is_near_reach(side)
  claim tiles_on(side) <= 1 and tiles_on(side) == tiles_on(side.across())

  (o, p) = (offsets.seen_from(side.direction), side.start.seen_from(side.direction))
  (a, b, c) = (o.a + spacing * p.a, o.b + spacing * p.b, o.c + spacing * p.c)
  (d, e) = (o.d + spacing * p.d, o.e + spacing * p.e)
  banks_agree(a, b, c, d, e)
  cases side.direction, side.is_right
}
