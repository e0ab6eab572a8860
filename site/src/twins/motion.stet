// A way to lay one part of the floor on another: a turn about the origin, and then a slide.
import math { tau }
import ../tiling/floor { is_laid }
import ../tiling/point { Direction, Point, after }
import ../tiling/tile { Tile }
import ../vector { Vector }

// Sides run in five directions, either way, so only tenths of a turn can match tiles with tiles.
pub type Tenths = Int where 0 <= it < 10

pub data Motion { tenths: Tenths = 0, slide: Point = Point {} }

// The motion that makes this turn and takes one tile's corner to another's.
pub fn Motion.taking(from: Tile, to: Tile, tenths: Tenths) -> Motion {
  Motion { tenths, slide: to.corner.plus(Motion { tenths }.move_tile(from).corner.times(-1)) }
}

// A tenth of a turn is the same as three fifths and a half.
fn Motion.fifths(self) -> Direction { @tenths * 3 % 5 }
fn Motion.has_half_turn(self) -> Bool { @tenths % 2 == 1 }

pub fn Motion.move_direction(self, direction: Direction) -> Direction {
  after(direction, @fifths())
}

fn Motion.move_point(self, point: Point) -> Point {
  turned = point.seen_from((5 - @fifths()) % 5)
  @slide.plus(if @has_half_turn() { turned.times(-1) } else { turned })
}

pub fn Motion.move_tile(self, tile: Tile) -> Tile {
  corner = if @has_half_turn() { tile.far_corner() } else { tile.corner }
  Tile { corner: @move_point(corner), first: @move_direction(tile.first), shape: tile.shape }
}

// Whether the floor has the very same tile in the other place.
pub fn Motion.matches(self, tile: Tile) -> Bool { is_laid(@move_tile(tile)) }

pub fn Motion.reversed(self) -> Motion {
  back = Motion { tenths: (10 - @tenths) % 10 }
  Motion { ..back, slide: back.move_point(@slide).times(-1) }
}

pub fn Motion.angle(self) -> F64 { tau * F64(@tenths) / 10.0 }

pub fn Motion.move(self, position: Vector) -> Vector {
  position.rotated(@angle()) + @slide.position()
}
