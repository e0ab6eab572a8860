// Finds the tiles in a part of the floor. Floating point proposes each one, and `is_laid` decides.
import ../vector { Vector }
import ./floor { is_laid, line_offset, neighbors }
import ./point { Direction, Point, unit_step }
import ./tile { Shape, Tile }

// Floating point places every crossing correctly out to this line, some 25,000 tiles away.
pub type Line = Int where -10_000 <= it <= 10_000

// A tile lies about this many times as far out as the crossing that stands for it.
const spread = 2.5

// The tile for the crossing of two lines, in its first and its second direction.
pub fn tile_on_lines(first: Direction, shape: Shape, first_line: Line, second_line: Line) -> Tile {
  claim is_laid(result)

  var tile = Tile { corner: Point {}, first, shape }
  second = tile.second()
  place = crossing(first, first_line, second, second_line)
  for direction in 0..5 {
    line = if direction == first {
      first_line
    } else if direction == second {
      second_line
    } else {
      line_after(place, direction)
    }

    tile.corner = tile.corner.stepped(direction, line)
  }

  if not is_laid(tile) { panic("a crossing was rounded to the wrong side of a line") }
  tile
}

fn crossing(first: Direction, first_line: Int, second: Direction, second_line: Int) -> Vector {
  (u, v) = (unit_step(first), unit_step(second))
  (p, q) = (F64(first_line) + line_offset(first), F64(second_line) + line_offset(second))
  Vector { x: p * v.y - q * u.y, y: q * u.x - p * v.x } / (u.x * v.y - u.y * v.x)
}

fn line_after(place: Vector, direction: Direction) -> Int {
  (place.along(unit_step(direction)) - line_offset(direction)).ceil().to_int()
    else panic("places on the floor are finite")
}

// The tiles whose centers are within `radius` of `center`.
pub fn tiles_within(center: Vector, radius: F64) -> List<Tile> {
  var found = List<Tile>()
  for first in 0..5 {
    for shape in Shape.all {
      second = Tile { corner: Point {}, first, shape }.second()
      second_lines = lines_near(center, radius, second)
      for first_line in lines_near(center, radius, first) {
        for second_line in second_lines {
          tile = tile_on_lines(first, shape, first_line, second_line)
          if tile.center().distance_to(center) <= radius { found.push(tile) }
        }
      }
    }
  }

  found
}

fn lines_near(center: Vector, radius: F64, direction: Direction) -> List<Int> {
  reach = unit_step(direction) * radius
  lowest = line_after((center - reach) / spread, direction) - 1
  highest = line_after((center + reach) / spread, direction)
  List.filled_by(highest - lowest + 1, i => lowest + i)
}

// The tile that covers a position. No part of a tile is as much as 1 from its center.
pub fn tile_at(position: Vector) -> Tile {
  nearby = tiles_within(position, 1.0)
  nearby.max_by(tile => depth_inside(tile, position)) else panic("the floor has no gaps")
}

// A path of tiles along a line, each of which shares a side with the next, so that a trail of paper
// burns from end to end. Only a line that runs right through a corner can break it.
pub fn tiles_along(from: Vector, to: Vector) -> List<Tile> {
  (first, last) = (tile_at(from), tile_at(to))
  if first == last { return [first] }
  if neighbors(first).has(last) or from.distance_to(to) < 1e-6 { return [first, last] }
  middle = from.part_way_to(to, 0.5)
  tiles_along(from, middle) + tiles_along(middle, to)[1..]
}

// The distance to the tile's nearest side, which is negative for a position outside it.
fn depth_inside(tile: Tile, position: Vector) -> F64 {
  outline = tile.outline()
  var depth = F64.infinity()
  for i, corner in outline {
    side = outline[(i + 1) % 4] - corner
    depth = min(depth, (position - corner).along(Vector { x: -side.y, y: side.x }))
  }

  depth
}
