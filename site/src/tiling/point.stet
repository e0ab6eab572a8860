// Every side of every tile runs in one of five directions, a fifth of a turn apart.
// So a corner can be named exactly, by the number of steps to it in each direction.
import math { tau }
import ../vector { Vector }

pub const reach = 1_000_000_000_000_000

pub type Direction = Int where 0 <= it < 5

// The direction that's a number of fifths of a turn further round.
pub fn after(direction: Direction, fifths: Direction) -> Direction {
  if direction + fifths < 5 { direction + fifths } else { direction + fifths - 5 }
}

const unit_steps = List.filled_by(5, direction => Vector.toward(tau * F64(direction) / 5.0))

pub fn unit_step(direction: Direction) -> Vector { unit_steps[direction] }

pub data Point { a: Int = 0, b: Int = 0, c: Int = 0, d: Int = 0, e: Int = 0 }

// The proofs cover a million billion steps each way. Far beyond that, the sums would overflow.
pub fn Point.is_in_reach(self) -> Bool {
  -reach <= min(@a, min(@b, min(@c, min(@d, @e))))
    and max(@a, max(@b, max(@c, max(@d, @e)))) <= reach
}

pub fn Point.plus(self, other: Point) -> Point {
  Point { a: @a + other.a, b: @b + other.b, c: @c + other.c, d: @d + other.d, e: @e + other.e }
}

pub fn Point.times(self, n: Int) -> Point {
  Point { a: @a * n, b: @b * n, c: @c * n, d: @d * n, e: @e * n }
}

pub fn Point.stepped(self, direction: Direction, count: Int) -> Point {
  match direction {
    0 => Point { ..self, a: @a + count }
    1 => Point { ..self, b: @b + count }
    2 => Point { ..self, c: @c + count }
    3 => Point { ..self, d: @d + count }
    else => Point { ..self, e: @e + count }
  }
}

// The same steps, listed from `first` on. That turns the point back by `first` fifths of a turn.
pub fn Point.seen_from(self, first: Direction) -> Point {
  match first {
    0 => self
    1 => Point { a: @b, b: @c, c: @d, d: @e, e: @a }
    2 => Point { a: @c, b: @d, c: @e, d: @a, e: @b }
    3 => Point { a: @d, b: @e, c: @a, d: @b, e: @c }
    else => Point { a: @e, b: @a, c: @b, d: @c, e: @d }
  }
}

pub fn Point.position(self) -> Vector {
  unit_steps[0] * F64(@a)
    + unit_steps[1] * F64(@b)
    + unit_steps[2] * F64(@c)
    + unit_steps[3] * F64(@d)
    + unit_steps[4] * F64(@e)
}
