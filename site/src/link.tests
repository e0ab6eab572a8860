import ./camera { Camera, Viewport }
import ./twins/search { find_twins }
import ./vector { Vector }

test "a link opens just if its dollop is within 9,000 each way, and that can be reached and looped" (
  first: Direction,
  shape: Shape,
  a: Line,
  b: Line,
) {
  tile = survey.tile_on_lines(first, shape, a, b)
  center = tile.center()
  opened = parse("mess_off_0.{first}.{Int(shape)}.{a}.{b}")
  expect (opened is not none) == (max(center.x.abs(), center.y.abs()) <= 9000.0)
  made = opened else return
  view = Viewport { camera: Camera { center }, width: 100.0, height: 100.0 }
  expect view.dragged(Vector {}, Vector {}, 1.0).center.distance_to(center) < 1e-6
  expect Elastic.fitting(made.mess, Vector {}) is some(placed)
    and placed.holds(tile)
    and find_twins(placed).size == 3
}

test "any scene reads back from its link" (
  pours: List<(Item, Direction, Shape, Line, Line, Frame)>,
  placed: Elastic?,
) {
  var made = Scene { elastic: placed }
  for (item, first, shape, a, b, frame) in pours {
    made.mess.add(Pour { tile: survey.tile_on_lines(first, shape, a, b), item, frame })
  }

  expect parse(write(made)) == made
}

// The steps all go to a few tiles and frames, so that things pile up. Some tiles may be out of
// bounds.
type Step = pour(Item, u8, u8) | wipe(u8) | fill_up
type Spot = Int where -9002 <= it <= 9002

test "a mess reads back from its link after each step, up to the very edge" (
  x: Spot,
  y: Spot,
  steps: List<Step>,
) {
  set_time_limit(120s)
  near = each(Vector { x: F64(x), y: F64(y) }, Vector { x: 9000.0, y: F64(y) })
  tiles = survey.tiles_within(near, 1.2)
  var made = Scene {}
  for step in steps.first_items(20) {
    match step {
      :pour(item, n, when) =>
        made.mess.add(Pour { tile: tiles[n % tiles.size], item, frame: Int(when) % 3 * 180 })
      :wipe(n) => made.mess.wipe([tiles[n % tiles.size]])
      :fill_up => for i in 0..250 {
        made.mess.add(Pour { tile: tiles[i % tiles.size], item: :oil })
      }
    }

    expect parse(write(made)) == made
  }
}

test "links that have been sent keep their meaning" {
  expect Item.all
    .map(item => item.name)
    .join(" ")
    .starts_with("water toothpaste paper oil candle duck tap bath_bomb")
  expect parse("mess_5.-7.30_5.0.1.2.-3") is some(made)
    and made.elastic == Elastic { x: 5, y: -7, stretch: 30 }
    and made.mess.pours == [Pour { tile: survey.tile_on_lines(0, :thin, 2, -3), item: :duck }]
}

test "a dollop's frame is a sixth number, which is left out when it's 0" {
  text = "mess_off_0.2.0.0.0.360_0.2.0.0.0_1.2.0.0.0.10"
  expect parse(text) is some(made)
    and made.mess.pours.map(pour => pour.frame) == [360, 0, 10]
    and write(made) == text
  expect parse("mess_off_0.2.0.0.0.0").map(opened => write(opened)) == "mess_off_0.2.0.0.0"
}

test "paper reads back when a candle that lands before it is poured on its tile afterward" {
  text = "mess_off_2.2.0.0.0.100_4.2.0.0.0"
  expect parse(text).map(opened => write(opened)) == text
}

test "a damaged link is refused" {
  expect parse(
    each(
      "",
      "mess",
      "mess_0.0.999",
      "mess_off_0.0.0.1",
      "mess_off_8.0.0.1.1",
      "mess_off_0.0.0.1.10001",
      "mess_off_0.x.0.1.1",
      "mess_off_0.2.0.0.0.361",
      "mess_off_0.2.0.0.0.-1",
      "mess_off_0.2.0.0.0.",
      "mess_off_0.2.0.0.0.5.5",
    )
  ) is none
  expect parse("mess_off" + "_0.0.0.1.1".repeat(250)) is not none
  expect parse("mess_off" + "_0.0.0.1.1".repeat(251)) is none
}
