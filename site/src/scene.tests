import ./link
import ./messes { just_outside, scene_of, the_tap }
import ./spills/mess { Item, max_pours }
import ./tiling/survey { tile_at }
import ./twins/elastic { Inland, Stretch }
import ./twins/replay { Replay }
import ./vector { Vector }

const outer_tile = tile_at(just_outside)

test "oil just outside the tap's loop stretches it from 29 tiles to 56" {
  var made = scene_of(the_tap)
  expect made.elastic?.tiles().size == 29
  expect made.pour(Pour { tile: outer_tile, item: :oil, frame: 60 }) == :poured
  expect link.write(made) == "mess_49.146.38_6.2.0.2.-5_3.0.0.3.7.60"
  expect made.elastic?.tiles().size == 56
}

test "paper that skips, a liquid on its own frame's toothpaste and a full mess stretch nothing" {
  (fragment, item, outcome): (Text, Item, Outcome) = each(
    ("{the_tap}_5.0.0.3.7", :paper, :skipped),
    ("{the_tap}_1.0.0.3.7.60", :water, :shed),
    (the_tap + "_0.2.0.2.-5".repeat(max_pours - 1), :duck, :too_many),
  )
  var made = scene_of(fragment)
  expect made.pour(Pour { tile: outer_tile, item, frame: 60 }) == outcome
  expect made == scene_of(fragment)
}

test "a dollop that's too far out for any mess stretches nothing" {
  before = Scene { elastic: Elastic { x: 89_990, y: 0, stretch: 15 } }
  var made = copy before
  expect made.pour(Pour { tile: tile_at(Vector { x: 9003.0 }), item: :duck }) == :too_far
  expect made == before
}

test "toothpaste on the very same toothpaste, which was left out, has it played" {
  var made = scene_of("{the_tap}_1.0.0.3.7.60")
  expect made.pour(Pour { tile: outer_tile, item: :toothpaste, frame: 60 }) == :poured
  expect link.write(made) == "mess_49.146.38_6.2.0.2.-5_1.0.0.3.7.60"
}

test "the radius is the farthest dollop's distance rounded up, and every pane plays each dollop" (
  x: Inland,
  y: Inland,
  stretch: Stretch,
  offsets: [(i8, i8); 3],
) {
  set_time_limit(120s)
  before = Elastic { x, y, stretch }
  var made = Scene { elastic: before }, tenths = F64(stretch), reached = List<Pour>()
  for frame, (right, down) in offsets {
    tile = tile_at(before.center() + Vector { x: F64(right), y: F64(down) } / 10.0)
    (dollop, distance) =
      (Pour { tile, item: :duck, frame }, tile.center().distance_to(before.center()))
    expect made.pour(dollop) == if distance <= 12.0 { some(Outcome.poured) } else { none }
    if distance > 12.0 { continue }
    tenths = max(tenths, distance * 10.0)
    reached.push(dollop)
  }

  after = made.elastic else panic("it's still on")
  expect after.center() == before.center() and tenths - 1e-9 <= F64(after.stretch) < tenths + 1.0
  shown = Replay(made.mess, after)
  expect made.mess.pours == reached and shown.home.pours == reached and shown.twins.size == 3
  for twin in shown.twins {
    expect twin.film.pours
      == reached.map(pour => Pour { ..pour, tile: twin.motion.move_tile(pour.tile) })
  }
}

test "a late dollop that would displace one that was left out stretches nothing" {
  fragment = "{the_tap}_5.0.0.3.7.360"
  var made = scene_of(fragment)
  dollop = Pour { tile: outer_tile, item: :candle, frame: 360 }
  expect made.pour(dollop, is_late: true) == :would_displace and made == scene_of(fragment)
}
