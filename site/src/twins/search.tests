import ../tiling/floor { neighbors }
import ../tiling/point { Point }
import ./elastic { Coordinate }
import ./motion { Tenths }

type SmallStretch = Int where 15 <= it <= 40

test "a motion moves a tile just as it moves the plane, and can be undone" (
  tenths: Tenths,
  x: i8,
  y: i8,
) {
  motion = Motion { tenths, slide: Point { a: 4, c: -9, e: 2 } }
  tile = tile_at(Vector { x: F64(x), y: F64(y) })
  moved = motion.move_tile(tile)
  for corner in tile.outline() {
    expect moved.outline().any(other => other.distance_to(motion.move(corner)) < 1e-9)
  }

  expect motion.reversed().move_tile(moved) == tile
}

test "a twin's loop holds the same tiles, by measurement" (elastic: Elastic) {
  set_time_limit(120s)
  twins = find_twins(elastic)
  expect twins.size == 3
  for motion in twins {
    expect distance_to_twin(elastic, motion) >= 2.0 * elastic.radius()
    for tile in elastic.tiles() {
      there = tile_at(motion.move(tile.center())).outline()
      expect tile.outline()
        .all(corner => there.any(other => other.distance_to(motion.move(corner)) < 1e-6))
    }
  }
}

// Rounding can put a center that's right on the rim to either side of it, by less than this.
const hair = 1e-7

// Whether a motion takes the tiles within `radius` of a loop's center to just those that are there.
fn measures_the_same(placed: Elastic, motion: Motion, radius: F64) -> Bool {
  ours = tiles_within(placed.center(), radius).map(tile => motion.move_tile(tile))
  theirs = Set.of(tiles_within(motion.move(placed.center()), radius))
  ours.size == theirs.size and ours.all(tile => theirs.has(tile))
}

test "a twin's loop holds no other tiles, by measurement" (x: Coordinate, y: Coordinate) {
  set_time_limit(120s)
  for stretch in 15..40 by 2 {
    placed = Elastic { x, y, stretch }
    for motion in find_twins(placed) {
      expect measures_the_same(placed, motion, placed.radius() - hair)
      expect Set.of(tiles_at_twin(placed, motion))
        == Set.of(placed.tiles().map(tile => motion.move_tile(tile)))
    }
  }
}

test "a wider loop's nearest twin is never nearer" (tight: Elastic) {
  set_time_limit(120s)
  wide = tight.widened()
  expect distance_to_twin(wide, find_twins(wide)[0])
    >= distance_to_twin(tight, find_twins(tight)[0])
}

test "the widest loop has its three twins too" {
  i = each(0..20)
  expect find_twins(Elastic { x: i * 977, y: i * -613, stretch: 120 }).size == 3
}

test "a loop has three twins at the farthest corners that a link can name" {
  placed = Elastic {
    x: each(-100_000, 100_000),
    y: each(-100_000, 100_000),
    stretch: each(15, 120),
  }

  expect find_twins(placed).size == 3
}

test "a star matches itself at five turns, but isn't its own twin" {
  corners = tiles_within(Vector {}, 8.0).map(tile => tile.corner.position())
  star = corners
      .filter_map(corner => Elastic.around([corner]))
      .first_where(placed => copies_within(placed.tiles(), placed.center(), 0.5).size == 5)
    else panic("stars are common")
  twins = find_twins(star)
  expect twins.size == 3 and twins.all(motion => distance_to_twin(star, motion) >= 3.0)
}

test "the tiles that are matched are all of those that the elastic holds" (placed: Elastic) {
  matched = Set.of(placed.tiles())
  expect matched.has(tile_at(placed.center()))
  for tile in matched {
    for next in neighbors(tile) { expect matched.has(next) == placed.holds(next) }
  }
}

test "a nearer match than the last twin is only passed over if its loop has no room" (
  x: Coordinate,
  y: Coordinate,
  stretch: SmallStretch,
) {
  set_time_limit(120s)
  placed = Elastic { x, y, stretch }
  (patch, twins) = (placed.tiles(), find_twins(placed))
  farthest = distance_to_twin(placed, twins[2])

  // These are all the ways to lay one tile on another.
  for other in tiles_within(placed.center(), farthest + placed.radius()) {
    for tenths in 0..10 {
      tried = Motion.taking(patch[0], other, tenths)
      distance = distance_to_twin(placed, tried)
      if distance >= farthest or not patch.all(tile => tried.matches(tile)) { continue }
      if not measures_the_same(placed, tried, placed.radius() + hair) { continue }
      before = [Motion {}] + twins.filter(twin => distance_to_twin(placed, twin) <= distance)
      centers = before.map(motion => motion.move(placed.center()))
      expect centers.any(
        center => center.distance_to(tried.move(placed.center())) < 2.0 * placed.radius()
      )
    }
  }
}

test "a tile whose center is right on the rim is in every loop or in none" {
  placed = Elastic { x: each(-20..=20) * 5, y: 0, stretch: each(15, 20, 25) }
  for motion in find_twins(placed) {
    expect Set.of(tiles_at_twin(placed, motion))
      == Set.of(placed.tiles().map(tile => motion.move_tile(tile)))
  }
}

test "the nearest places with all 29 tiles of a loop are passed over if they have a 30th" {
  placed = Elastic { x: 49, y: 146, stretch: 28 }
  expect find_twins(placed).map(motion => distance_to_twin(placed, motion).to_fixed(2))
    == ["9.61", "9.63", "11.80"]
}
