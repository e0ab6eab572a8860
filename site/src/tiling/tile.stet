// The diamonds that a floor could be made of. floor.stet says which of them are really laid.
import ../vector { Vector }
import ./point { Direction, Point, after, unit_step }

pub type Shape = fat | thin

// Two sides leave `corner`, in the directions `first` and `second()`.
pub data Tile { corner: Point, first: Direction, shape: Shape }

// The sides are 72° apart on a fat tile, and 144° apart on a thin one.
pub fn Tile.second(self) -> Direction {
  after(@first, if @shape == :fat { 1 } else { 2 })
}

pub fn Tile.far_corner(self) -> Point { @corner.stepped(@first, 1).stepped(@second(), 1) }

pub fn Tile.center(self) -> Vector {
  @corner.position() + (unit_step(@first) + unit_step(@second())) / 2.0
}

// The positions of its corners, going clockwise.
pub fn Tile.outline(self) -> [Vector; 4] {
  (start, first, second) = (@corner.position(), unit_step(@first), unit_step(@second()))
  [start, start + first, start + first + second, start + second]
}

// One of the two banks of the line of grout that runs for a step from `start`.
pub data Side { start: Point, direction: Direction, is_right: Bool }

pub type SideNumber = Int where 0 <= it < 4

// Side `i` runs between corners `i` and `i + 1` of the outline.
pub fn Tile.sides(self) -> [Side; 4] {
  [
    Side { start: @corner, direction: @first, is_right: true },
    Side { start: @corner.stepped(@first, 1), direction: @second(), is_right: true },
    Side { start: @corner.stepped(@second(), 1), direction: @first, is_right: false },
    Side { start: @corner, direction: @second(), is_right: false },
  ]
}

pub spec fn Tile.has_side(self, side: Side) -> Bool { @sides() returns _ and @sides().has(side) }

pub fn Side.across(self) -> Side { Side { ..self, is_right: not @is_right } }

pub fn Side.middle(self) -> Vector { @start.position() + unit_step(@direction) / 2.0 }

// The four diamonds that have this side.
pub fn Side.diamonds(self) -> [Tile; 4] {
  (ahead, behind) = if @is_right { (0, -1) } else { (-1, 0) }
  (third, fourth) = (after(@direction, 3), after(@direction, 4))
  [
    Tile { corner: @start.stepped(after(@direction, 1), ahead), first: @direction, shape: :fat },
    Tile { corner: @start.stepped(after(@direction, 2), ahead), first: @direction, shape: :thin },
    Tile { corner: @start.stepped(third, behind), first: third, shape: :thin },
    Tile { corner: @start.stepped(fourth, behind), first: fourth, shape: :fat },
  ]
}
