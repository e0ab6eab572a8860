import test_tabs { css, wait }
import ../camera { Camera }
import ../spills/mess { Item, max_pours }
import ../tiling/survey { tiles_along, tiles_within }
import ../trying { Screen, clean_floor, home_pane, open_scene, scene_in, tile_near }
import ../twins/elastic { Elastic }
import ../vector { Vector }

with test_tabs

test "a fuse that's drawn from a candle, over a dam and a duck, leaves them all" {
  set_time_limit(120s)
  floor = clean_floor()
  candle = Vector { x: -3.0, y: 0.3 }
  floor.use("Candle", [candle])
  floor.use("Toothpaste", [Vector { y: -2.0 }, Vector { y: 2.0 }])
  floor.use("Duck", [Vector { x: 2.0, y: 0.3 }])
  floor.use("Paper", [candle, Vector { x: 3.0, y: 0.3 }])
  expect floor.items()
    == [Item.candle] + List.filled(5, Item.toothpaste) + [Item.duck] + List.filled(7, Item.paper)
  expect floor.tab.count(css(".toast")) == 0
}

test "a fuse that starts on the candle's own tile burns to its far end" {
  set_time_limit(120s)
  floor = clean_floor()
  (candle, end) = (tile_near(-2.0, 0.3), tile_near(2.0, 0.3))
  floor.use("Candle", [candle])
  floor.use("Paper", [candle, end])
  expect floor.items() == [Item.candle] + List.filled(tiles_along(candle, end).size - 1, Item.paper)
  floor.tab.click("From the top")
  drawn = scene_in(floor.tab).mess
  snug = Elastic.fitting(drawn, candle) else panic("it isn't empty")
  pixel = Screen { ..floor, camera: Camera { center: snug.center() } }.pixel(end)

  // The paper is white, and leaves dark soot.
  wait(200ms)
  expect floor.tab.color_at(floor.target, pixel.x, pixel.y).b > 220
  wait(3s)
  expect floor.tab.color_at(floor.target, pixel.x, pixel.y).r < 170
}

test "a click of paper on a tap is no step to undo" {
  set_time_limit(120s)
  floor = clean_floor()
  spot = tile_near(0.3, 0.3)
  floor.use("Tap", [spot])
  before = floor.tab.address()
  floor.use("Paper", [spot])
  expect floor.tab.address() == before and floor.items() == [Item.tap]
  floor.tab.click("Undo")
  expect floor.items().is_empty()
}

test "a candle takes the place of paper" {
  set_time_limit(120s)
  floor = clean_floor()
  for tool in ["Paper", "Candle"] { floor.use(tool, [tile_near(0.3, 0.3)]) }
  expect floor.items() == [Item.candle]
}

test "paper skips a candle without a word, even in a mess that's full" {
  set_time_limit(120s)
  spot = tile_near(0.3, 0.3)
  tab = open_scene([(Item.candle, spot)] + List.filled(max_pours - 1, (Item.oil, spot)))
  floor = Screen { tab, target: home_pane, camera: Camera { center: spot } }
  floor.tab.click("Pause")
  floor.use("Paper", [spot])
  expect floor.tab.count(css(".toast")) == 0 and floor.tab.is_disabled("Undo")
  floor.use("Paper", [tile_near(3.0, 0.3)])
  expect floor.tab.has_text(css(".toast"), "A mess can have 250 dollops.")
}

test "paper goes under a duck that has paddled into its way, and skips where the duck was put" {
  set_time_limit(120s)
  floor = clean_floor()
  duck = tile_near(1.5, 0.3)
  floor.use("Tap", [tile_near(-1.0, 0.3)])
  floor.use("Duck", [duck])
  wait(3s)
  floor.tab.click("Pause")
  wait(200ms)
  centers = tiles_within(duck, 5.0).map(tile => tile.center())
  swum_to =
    centers.first_where(center => floor.sees_now(center) == :duck) else panic("the duck is in view")
  expect swum_to.distance_to(duck) > 1.5
  floor.use("Paper", [duck])
  expect floor.items() == [Item.tap, Item.duck]

  // It's drawn part way between two tiles, so the stroke covers all that are near.
  path = tiles_within(swum_to, 1.3).map(tile => tile.center())
  floor.use("Paper", path)
  expect floor.items().count(item => item == :paper) >= path.size and floor.sees(swum_to) == :duck
  floor.use("Toothpaste", path)
  expect floor.sees(swum_to) == :toothpaste
}

test "paper that lays nothing among twins leaves the replay where it was" {
  set_time_limit(120s)
  spot = tile_near(0.3, 0.3)
  placed = Elastic.around([spot]) else panic("there's a point")
  tab = open_scene([(:tap, spot)], placed)
  tab.click("Paper")
  tab.type("Frame", "2")
  tab.click(home_pane)
  expect tab.value("Frame") == "2" and tab.count(css(".toast")) == 0 and tab.is_disabled("Undo")
}

test "a stroke stops pouring at 9,000 tile sides out, says why, and leaves a link that opens" {
  set_time_limit(120s)
  outward = each(Vector { x: 1.0 }, Vector { y: -1.0 })
  duck = survey.tile_at(outward * 8996.0).center()
  tab = open_scene([(:duck, duck)])
  floor = Screen { tab, target: home_pane, camera: Camera { center: duck } }
  (from, to) = (duck + outward * 2.0, duck + outward * 7.0)
  floor.use("Toothpaste", [from, to])
  expect tab.count(css(".toast")) == 1
  expect tab.has_text(css(".toast"), "That's too far out. A mess can reach 9,000 tiles each way.")
  tab.reload()
  within = tiles_along(from, to).filter(tile => tile.center().along(outward) <= 9000.0)
  expect floor.items() == [Item.duck] + List.filled(within.size, Item.toothpaste)
  expect within.size > 0 and tab.count(css(".toast")) == 0
}
