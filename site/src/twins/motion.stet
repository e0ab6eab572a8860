// A way to lay one part of the floor on another: a turn about the origin, and then a slide.
import math { tau }
import ../tiling/floor { beside, facing, has_tile, is_floor, is_laid }
import ../tiling/point { Direction, Point, after }
import ../tiling/tile { SideNumber, Tile }
import ../vector { Vector }

// Sides run in five directions, either way, so only tenths of a turn can match tiles with tiles.
pub type Tenths = Int where 0 <= it < 10

pub data Motion { tenths: Tenths = 0, slide: Point = Point {} } where slide.is_in_reach()

// The motion that makes this turn and takes one tile's corner to another's.
pub fn Motion.taking(from: Tile, to: Tile, tenths: Tenths) -> Motion {
  claim result.tenths == tenths and result.move_tile(from).corner == to.corner

  Motion { tenths, slide: to.corner.plus(Motion { tenths }.move_tile(from).corner.times(-1)) }
}

// A tenth of a turn is the same as three fifths and a half.
fn Motion.fifths(self) -> Direction { @tenths * 3 % 5 }
fn Motion.has_half_turn(self) -> Bool { @tenths % 2 == 1 }

pub fn Motion.move_direction(self, direction: Direction) -> Direction {
  after(direction, @fifths())
}

fn Motion.move_point(self, point: Point) -> Point {
  turned = point.seen_from((5 - @fifths()) % 5)
  @slide.plus(if @has_half_turn() { turned.times(-1) } else { turned })
}

pub fn Motion.move_tile(self, tile: Tile) -> Tile {
  corner = if @has_half_turn() { tile.far_corner() } else { tile.corner }
  Tile { corner: @move_point(corner), first: @move_direction(tile.first), shape: tile.shape }
}

// Whether the floor has the very same tile in the other place.
pub fn Motion.matches(self, tile: Tile) -> Bool { is_laid(@move_tile(tile)) }

pub fn Motion.reversed(self) -> Motion {
  back = Motion { tenths: (10 - @tenths) % 10 }
  Motion { ..back, slide: back.move_point(@slide).times(-1) }
}

pub fn Motion.angle(self) -> F64 { tau * F64(@tenths) / 10.0 }

pub fn Motion.move(self, position: Vector) -> Vector {
  position.rotated(@angle()) + @slide.position()
}

// A half turn swaps each of a tile's sides with the opposite one.
pub spec fn Motion.move_side(self, side: SideNumber) -> SideNumber {
  if @has_half_turn() { (side + 2) % 4 } else { side }
}

// This is `move_tile`, kept folded so that proofs needn't look inside it.
pub spec fn Motion.image(self, tile: Tile) -> Tile {
  opaque

  claim result.shape == tile.shape

  if tile.corner.is_in_reach() { @move_tile(tile) } else { tile }
}

pub proof fn image_is_moved_tile(motion: Motion, tile: Tile) {
  require tile.corner.is_in_reach()
  claim motion.move_tile(tile) returns _ and motion.image(tile) == motion.move_tile(tile)
}

pub spec fn Motion.undoes(self, other: Motion) -> Bool {
  opaque

  claim if result { @has_half_turn() == other.has_half_turn() }

  self == other.reversed()
}

pub proof fn undoing_is_mutual(motion: Motion, back: Motion) {
  require back.undoes(motion)
  claim motion.undoes(back)

  prove back == motion.reversed()
  prove motion == back.reversed() by { cases motion.tenths }
}

pub proof fn moves_back(motion: Motion, back: Motion, tile: Tile) {
  require back.undoes(motion)
  require tile.corner.is_in_reach() and motion.image(tile).corner.is_in_reach()
  claim back.image(motion.image(tile)) == tile

  prove back == motion.reversed()

  image_is_moved_tile(motion, tile)
  image_is_moved_tile(back, motion.image(tile))
  prove back.move_tile(motion.move_tile(tile)) == tile by {
    cases motion.tenths, tile.first, tile.shape
  }
}

// If two neighbors both have matches, those are neighbors too, across the matching sides.
pub proof fn neighbors_stay_neighbors(motion: Motion, tile: Tile, side: SideNumber) {
  spec other = beside(tile, side)
  spec moved = motion.image(tile)

  require is_floor(tile) and is_floor(other) and is_floor(moved) and has_tile(motion.image(other))

  claim beside(moved, motion.move_side(side)) == motion.image(other)
  claim if is_floor(motion.image(other)) {
    facing(moved, motion.move_side(side)) == motion.move_side(facing(tile, side))
  }

  floor.neighbors_are_mutual(tile, side)
  sides_move_with_tiles(motion, tile, side)
  sides_move_with_tiles(motion, other, facing(tile, side))
  floor.has_one_neighbor(moved, motion.move_side(side), motion.image(other))
  if is_floor(motion.image(other)) { floor.neighbors_are_mutual(moved, motion.move_side(side)) }
}

proof fn sides_move_with_tiles(motion: Motion, tile: Tile, side: SideNumber) {
  spec bank = tile.sides()[side]
  spec moved = motion.image(tile).sides()[motion.move_side(side)]

  require tile.corner.is_in_reach()

  claim motion.image(tile).sides() returns _
  claim moved.direction == motion.move_direction(bank.direction)
  claim moved.is_right == (bank.is_right != motion.has_half_turn())
  claim moved.start == motion.move_point(
    bank.start.stepped(bank.direction, if motion.has_half_turn() { 1 } else { 0 })
  )

  image_is_moved_tile(motion, tile)
  cases motion.tenths, tile.first
}
