// The hair elastic is a circle. It holds the tiles whose centers are inside it.
import math { pi }
import ../spills/mess { Mess, Pour }
import ../tiling/survey
import ../tiling/tile { Tile }
import ../vector { Vector }

// Its measurements are in tenths of a tile's side, so that a link can give them exactly.
const farthest = 100_000
const tightest = 15
pub const widest = 120
const notch = 10

// A loop that snaps round a mess leaves this much room, in tile sides.
const snug_slack = 0.3

// If no loop can hold a whole mess, it holds the part that's within this many tile sides of one
// dollop. However that part lies, a loop about its middle can stretch round it.
const reach_of_a_part = 8.0

pub type Coordinate = Int where -farthest <= it <= farthest
pub type Stretch = Int where tightest <= it <= widest

pub data Elastic { x: Coordinate, y: Coordinate, stretch: Stretch }

// Snaps round some points, as far as it can stretch. It's none if there aren't any.
pub fn Elastic.around(points: [Vector], slack: F64 = 0.0) -> Elastic? {
  (low, high) = try vector.bounds(points)
  middle = low.part_way_to(high, 0.5)
  Elastic { x: in_tenths(middle.x), y: in_tenths(middle.y), stretch: widest }.snapped(points, slack)
}

fn Elastic.snapped(self, points: [Vector], slack: F64) -> Elastic {
  radius = @reach_to(points) + slack
  Elastic { ..self, stretch: (radius * 10.0).ceil().to_int_clamped(tightest, widest) }
}

// How far the farthest of some points is from its center.
fn Elastic.reach_to(self, points: [Vector]) -> F64 {
  points.map(point => point.distance_to(@center())).max() else 0.0
}

// Snaps round the whole of a mess. If no loop can, it takes the part that's nearest to `spot`.
pub fn Elastic.fitting(mess: Mess, spot: Vector) -> Elastic? { best_loop(mess.pours, spot) }

// Snaps to a loop that has been drawn on the floor. If the loop is so wide that this would let go
// of something inside it, it snaps round what's inside instead.
pub fn Elastic.lassoing(mess: Mess, path: [Vector]) -> Elastic? {
  drawn = try Elastic.around(path)
  caught = mess.pours.filter(pour => winds_round(path, pour.tile.center()))
  if drawn.holds_all(caught) { return drawn }
  best_loop(caught, drawn.center())
}

// The middle of a mess, or of the part that's nearest to `spot` if it's spread wide. This is where
// the camera looks, so it skips the search: a center that's found so may be bare floor.
pub fn heart_of(mess: Mess, spot: Vector) -> Vector? {
  (centered_on_all(mess.pours) else try on_nearest_part(mess.pours, spot)).center()
}

// The first of these three that there is. It's none if there are no dollops.
fn best_loop(pours: [Pour], spot: Vector) -> Elastic? {
  if centered_on_all(pours) is some(centered) { return centered }
  if found_by_search(pours) is some(found) { return found }
  on_nearest_part(pours, spot)
}

// The loop about the middle of the dollops, if that holds them all.
fn centered_on_all(pours: [Pour]) -> Elastic? {
  whole = try Elastic.around(pours.map(pour => pour.tile.center()), slack: snug_slack)
  if whole.holds_all(pours) { whole } else { none }
}

// The middle of a mess needn't be the best place for its loop, so this tries every center from
// which the widest loop could reach all four sides of it. It's none if no loop holds them all.
fn found_by_search(pours: [Pour]) -> Elastic? {
  centers = pours.map(pour => pour.tile.center())
  (low, high) = try vector.bounds(centers)
  var loops = List<Elastic>()
  for x in in_tenths(high.x) - widest..=in_tenths(low.x) + widest {
    for y in in_tenths(high.y) - widest..=in_tenths(low.y) + widest {
      loops.push(Elastic { x, y, stretch: widest })
    }
  }

  best = (try loops.min_by(placed => placed.reach_to(centers))).snapped(centers, snug_slack)
  if best.holds_all(pours) { best } else { none }
}

// The loop round the dollop that's nearest to `spot`, and those that are within reach of it.
fn on_nearest_part(pours: [Pour], spot: Vector) -> Elastic? {
  centers = pours.map(pour => pour.tile.center())
  nearest = try centers.min_by(center => center.distance_to(spot))
  part = centers.filter(center => center.distance_to(nearest) < reach_of_a_part)
  Elastic.around(part, slack: snug_slack)
}

// The path is closed by a straight line. Seen from outside it, its turns then add up to nothing.
fn winds_round(path: [Vector], spot: Vector) -> Bool {
  var turned = 0.0
  for i, position in path {
    (from, to) = (position - spot, path[(i + 1) % path.size] - spot)
    turned += (from.x * to.y - from.y * to.x).atan2(from.along(to))
  }

  turned.abs() > pi
}

fn in_tenths(length: F64) -> Coordinate {
  (length * 10.0).round().to_int_clamped(-farthest, farthest)
}

pub fn Elastic.center(self) -> Vector { Vector { x: F64(@x), y: F64(@y) } / 10.0 }
pub fn Elastic.radius(self) -> F64 { F64(@stretch) / 10.0 }
pub fn Elastic.tiles(self) -> List<Tile> { survey.tiles_within(@center(), @radius()) }

pub fn Elastic.holds(self, tile: Tile) -> Bool { tile.center().distance_to(@center()) <= @radius() }

fn Elastic.holds_all(self, pours: [Pour]) -> Bool { pours.all(pour => @holds(pour.tile)) }

pub fn Elastic.held_part(self, mess: Mess) -> List<Pour> {
  mess.pours.filter(pour => @holds(pour.tile))
}

// Stretches just enough to hold a tile. It's none if even the widest loop wouldn't.
pub fn Elastic.stretched_to(self, tile: Tile) -> Elastic? {
  claim (result is none) == not Elastic { ..self, stretch: widest }.holds(tile)
  claim if result is some(stretched) { stretched.is_just_enough_for(tile, self) }

  if not Elastic { ..self, stretch: widest }.holds(tile) { return none }

  // Rounding the distance up could disagree with `holds`, about a tile that's right on the rim.
  var stretched = self
  while not stretched.holds(tile) { stretched.stretch += 1 }
  stretched
}

// It holds the tile, and is the tightest that does, of `before` and the wider loops round its
// center.
pub spec fn Elastic.is_just_enough_for(self, tile: Tile, before: Elastic) -> Bool {
  @x == before.x
    and @y == before.y
    and @stretch >= before.stretch
    and @holds(tile)
    and every stretch in before.stretch..@stretch { not Elastic { ..before, stretch }.holds(tile) }
}

pub fn Elastic.widened(self) -> Elastic {
  Elastic { ..self, stretch: min(@stretch + notch, widest) }
}

pub fn Elastic.tightened(self) -> Elastic {
  Elastic { ..self, stretch: max(@stretch - notch, tightest) }
}
