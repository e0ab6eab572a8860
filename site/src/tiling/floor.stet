// The floor is a Penrose tiling, laid by de Bruijn's method. Picture five sets of evenly spaced
// lines, one set across each direction. Every crossing of two lines stands for one tile, whose
// corner is found by counting the lines of each set up to that crossing.
import ./golden { is_above_zero, is_positive }
import ./point { Direction, Point }
import ./tile { Shape, Side, SideNumber, Tile }

part edge_proofs
part neighbor_proofs
part repeat_proofs

const spacing = 100

// How far each set is slid along. These add up to 0, which makes the tiling Penrose's. None is a
// multiple of the spacing, so three lines never meet. They all differ, so the floor has no center.
const offsets = Point { a: 13, b: -37, c: 29, d: 41, e: -46 }

// There are no gaps and no overlaps: along any line of grout, either each bank has exactly one
// tile, or there's no such line and neither bank has any.
pub proof fn tiles_meet_edge_to_edge(side: Side) {
  require side.start.is_in_reach()
  claim laid_along(side) <= 1
  claim laid_along(side) == laid_along(side.across())

  banks_match(side)
}

// The other rules would all be true of a floor that had no tiles.
pub proof fn the_floor_has_a_tile() {
  claim is_laid(Tile { corner: Point { b: 1, e: 1 }, first: 2, shape: :fat })
}

// The floor never repeats: move any tile again and again by any one stride, and it comes to a place
// where no such tile is laid.
pub proof fn never_repeats(tile: Tile, stride: Point) {
  require tile.corner.is_in_reach() and stride.is_in_reach() and stride != Point {}
  claim any strides: Strides {
    strides.count >= 0 and not is_laid_after(tile, stride, strides.count)
  }

  drifts_off(
    tile.shape,
    heights(tile.corner).seen_from(tile.first),
    stride.times(spacing).seen_from(tile.first),
  )
}

// A step in each of the five directions goes nowhere. But the steps to any corner add up to between
// 1 and 4, so no corner has a second name that takes in such a round trip.
pub proof fn corners_have_one_name(tile: Tile) {
  require is_floor(tile)
  claim 1 <= steps_to(tile.corner) and steps_to(tile.far_corner()) <= 4

  (o, p) = (offsets.seen_from(tile.first), tile.corner.seen_from(tile.first))
  (a, b, c) = (o.a + spacing * p.a, o.b + spacing * p.b, o.c + spacing * p.c)
  (d, e) = (o.d + spacing * p.d, o.e + spacing * p.e)
  if tile.shape == :fat {
    three_gaps_add_up(a + b + c, -b, d - a - b, a + b, a + b + e)
  } else {
    three_gaps_add_up(b, -a - c, c + d, a, a + e)
  }
}

spec fn steps_to(corner: Point) -> Int { corner.a + corner.b + corner.c + corner.d + corner.e }

spec data Strides { count: Int }

// This is `is_laid` of the moved tile, even if that's too far away for an Int.
spec fn is_laid_after(tile: Tile, stride: Point, count: Int) -> Bool {
  fits(
    tile.shape,
    heights(tile.corner).seen_from(tile.first),
    stride.times(spacing).seen_from(tile.first),
    count,
  )
}

pub proof fn striding_moves_the_tile(tile: Tile, stride: Point, count: Int) {
  claim is_laid_after(tile, stride, count)
    == is_laid(Tile { ..tile, corner: tile.corner.plus(stride.times(count)) })
}

spec fn laid_along(side: Side) -> Int {
  tiles = side.diamonds()
  one_if(is_laid(tiles[0]))
    + one_if(is_laid(tiles[1]))
    + one_if(is_laid(tiles[2]))
    + one_if(is_laid(tiles[3]))
}

spec fn one_if(condition: Bool) -> Int {
  if condition { 1 } else { 0 }
}

// A tile is laid if its two lines cross just short of the three other lines that its corner names.
pub fn is_laid(tile: Tile) -> Bool {
  claim result == has_tile(tile)

  Point { a, b, c, d, e } = heights(tile.corner).seen_from(tile.first)
  match tile.shape {
    :fat =>
      is_next_line(a + b + c, -b) and is_next_line(d - a - b, a + b) and is_next_line(a + b + e, -a)
    :thin => is_next_line(b, -a - c) and is_next_line(c + d, a) and is_next_line(a + e, c)
  }
}

// This is `is_laid`, for a tile that may be too far away for that to work out.
pub spec fn has_tile(tile: Tile) -> Bool {
  opaque

  fits(tile.shape, offsets.seen_from(tile.first), tile.corner.seen_from(tile.first), spacing)
}

// A laid tile, in the part of the floor that the proofs cover.
pub spec fn is_floor(tile: Tile) -> Bool { tile.corner.is_in_reach() and has_tile(tile) }

// How far along its own direction each of the five lines that a corner names is.
fn heights(corner: Point) -> Point { offsets.plus(corner.times(spacing)) }

// How far a set of lines is slid along, as a share of the spacing.
pub fn line_offset(direction: Direction) -> F64 {
  F64(offsets.seen_from(direction).a) / F64(spacing)
}

// Whether a line that's whole + phis·φ beyond a crossing is the first of its set after it.
fn is_next_line(whole: Int, phis: Int) -> Bool {
  is_positive(whole, phis) and is_positive(spacing - whole, -phis)
}

// The tile on the other bank of a laid tile's side.
pub fn tile_across(side: Side) -> Tile {
  claim has_tile(result) and result.has_side(side.across())

  side.across().diamonds().first_where(is_laid) else panic("tiles meet edge to edge")
}

pub fn neighbors(tile: Tile) -> List<Tile> {
  claim result.size == 4
  claim if is_floor(tile) {
    every side in 0..4 { result[side] == beside(tile, side) }
  }

  found = tile.sides().map(tile_across)
  prove every side in 0..4 {
    if is_floor(tile) { found[side] == beside(tile, side) }
  } by {
    has_one_neighbor(tile, side, found[side])
  }

  found
}
