import test_tabs { becomes_true, css, wait }
import ../messes { tap_spot, the_puddle, water_then_tap }
import ../tap_and_duck
import ../tiling/survey { tiles_along, tiles_within }
import ../trying {
  Screen, clean_floor, counter, home_pane, open_floor, open_scene, open_slowly, scene_in, tile_near,
}
import ../vector { Vector }
import ../camera { Camera }

with test_tabs

test "a fuse that's drawn from a candle, over a dam and a duck, leaves them all" {
  set_time_limit(120s)
  floor = clean_floor()
  candle = Vector { x: -3.0, y: 0.3 }
  floor.use("Candle", [candle])
  floor.use("Toothpaste", [Vector { y: -2.0 }, Vector { y: 2.0 }])
  floor.use("Duck", [Vector { x: 2.0, y: 0.3 }])
  floor.use("Paper", [candle, Vector { x: 3.0, y: 0.3 }])
  expect floor.items()
    == [Item.candle] + List.filled(5, Item.toothpaste) + [Item.duck] + List.filled(7, Item.paper)
  expect floor.tab.count(css(".toast")) == 0
}

test "a fuse that starts on the candle's own tile burns to its far end" {
  set_time_limit(120s)
  floor = clean_floor()
  (candle, end) = (tile_near(-2.0, 0.3), tile_near(2.0, 0.3))
  floor.use("Candle", [candle])
  floor.use("Paper", [candle, end])
  expect floor.items() == [Item.candle] + List.filled(tiles_along(candle, end).size - 1, Item.paper)
  floor.tab.click("From the top")
  drawn = scene_in(floor.tab).mess
  snug = Elastic.fitting(drawn, candle) else panic("it isn't empty")
  pixel = Screen { ..floor, camera: Camera { center: snug.center() } }.pixel(end)

  // The paper is white, and leaves dark soot.
  wait(200ms)
  expect floor.tab.color_at(floor.target, pixel.x, pixel.y).b > 220
  wait(3s)
  expect floor.tab.color_at(floor.target, pixel.x, pixel.y).r < 170
}

test "a click of paper on a tap is no step to undo" {
  set_time_limit(120s)
  floor = clean_floor()
  spot = tile_near(0.3, 0.3)
  floor.use("Tap", [spot])
  before = floor.tab.address()
  floor.use("Paper", [spot])
  expect floor.tab.address() == before and floor.items() == [Item.tap]
  floor.tab.click("Undo")
  expect floor.items().is_empty()
}

test "a candle takes the place of paper" {
  set_time_limit(120s)
  floor = clean_floor()
  for tool in ["Paper", "Candle"] { floor.use(tool, [tile_near(0.3, 0.3)]) }
  expect floor.items() == [Item.candle]
}

test "paper skips a candle without a word, even in a mess that's full" {
  set_time_limit(120s)
  spot = tile_near(0.3, 0.3)
  tab = open_scene([(Item.candle, spot)] + List.filled(max_pours - 1, (Item.oil, spot)))
  floor = Screen { tab, target: home_pane, camera: Camera { center: spot } }
  floor.tab.click("Pause")
  floor.use("Paper", [spot])
  expect floor.tab.count(css(".toast")) == 0 and floor.tab.is_disabled("Undo")
  floor.use("Paper", [tile_near(3.0, 0.3)])
  expect floor.tab.has_text(css(".toast"), "A mess can have 250 dollops.")
}

test "paper goes under a duck that has paddled into its way, and skips where the duck was put" {
  set_time_limit(120s)
  floor = clean_floor()
  duck = tile_near(1.5, 0.3)
  floor.use("Tap", [tile_near(-1.0, 0.3)])
  floor.use("Duck", [duck])
  wait(3s)
  floor.tab.click("Pause")
  wait(200ms)
  centers = tiles_within(duck, 5.0).map(tile => tile.center())
  swum_to =
    centers.first_where(center => floor.sees_now(center) == :duck) else panic("the duck is in view")
  expect swum_to.distance_to(duck) > 1.5
  floor.use("Paper", [duck])
  expect floor.items() == [Item.tap, Item.duck]

  // It's drawn part way between two tiles, so the stroke covers all that are near.
  path = tiles_within(swum_to, 1.3).map(tile => tile.center())
  floor.use("Paper", path)
  expect floor.items().count(item => item == :paper) >= path.size and floor.sees(swum_to) == :duck
  floor.use("Toothpaste", path)
  expect floor.sees(swum_to) == :toothpaste
}

test "paper that lays nothing among twins leaves the replay where it was" {
  set_time_limit(120s)
  spot = tile_near(0.3, 0.3)
  placed = Elastic.around([spot]) else panic("there's a point")
  tab = open_scene([(:tap, spot)], placed)
  tab.click("Paper")
  tab.type("Frame", "2")
  tab.click(home_pane)
  expect tab.value("Frame") == "2" and tab.count(css(".toast")) == 0 and tab.is_disabled("Undo")
}

test "a stroke stops pouring at 9,000 tile sides out, says why, and leaves a link that opens" {
  set_time_limit(120s)
  outward = each(Vector { x: 1.0 }, Vector { y: -1.0 })
  duck = survey.tile_at(outward * 8996.0).center()
  tab = open_scene([(:duck, duck)])
  floor = Screen { tab, target: home_pane, camera: Camera { center: duck } }
  (from, to) = (duck + outward * 2.0, duck + outward * 7.0)
  floor.use("Toothpaste", [from, to])
  expect tab.count(css(".toast")) == 1
  expect tab.has_text(css(".toast"), "That's too far out. A mess can reach 9,000 tiles each way.")
  tab.reload()
  within = tiles_along(from, to).filter(tile => tile.center().along(outward) <= 9000.0)
  expect floor.items() == [Item.duck] + List.filled(within.size, Item.toothpaste)
  expect within.size > 0 and tab.count(css(".toast")) == 0
}

test "Undo and Redo go to the frame whose dollops they change, and play on unless it was paused" {
  set_time_limit(120s)
  (floor, is_paused) = (open_floor("mess_off_6.2.0.0.0_4.2.0.3.3.200"), each(true, false))
  wait(1s)
  floor.use("Duck", [tile_near(0.3, 3.0)])
  poured_in = counter(floor.tab)
  for step in ["Undo", "Redo"] {
    wait(1s)
    expect counter(floor.tab) != poured_in
    if is_paused { floor.tab.click("Pause") }
    floor.tab.click(step)
    expect counter(floor.tab) == poured_in and poured_in != "Frame 0"
    wait(400ms)
    expect (counter(floor.tab) == poured_in) == is_paused
    if is_paused { floor.tab.click("Play") }
  }
}

test "a floor stays paused through an Undo that brings back the elastic, or takes it off" {
  set_time_limit(120s)
  tab = open_slowly("/#mess_49.146.28_0.2.0.2.-5.30")
  tab.click("Mop up")
  tab.click("Pause")
  tab.click("Undo")
  wait(2s)
  expect counter(tab) == "Frame 30 of 64"
  tab.click("Play")
  tab.click("Redo")
  expect counter(tab) == "Frame 0" and tab.is_enabled("Pause")
  tab.click("Undo")
  tab.type("Frame", "40")
  tab.click("Redo")
  expect counter(tab) == "Frame 0" and tab.is_enabled("Play")
}

test "an Undo that changes no dollop plays from the top" {
  set_time_limit(120s)
  tab = open_slowly("/#mess_49.146.28_0.2.0.2.-5.30")
  tab.click("Tighten")
  tab.type("Frame", "40")
  tab.click("Undo")
  expect counter(tab) == "Frame 30 of 64" and tab.is_enabled("Pause")
}

test "undoing the wipe of a later dollop puts the sponge down, and waits at that dollop's frame" {
  set_time_limit(120s)
  floor = open_floor("mess_off_6.2.0.0.0_5.0.0.0.1.36")
  floor.use("Sponge", [Vector { x: 0.96, y: 1.43 }])
  expect floor.items() == [Item.tap] and counter(floor.tab) == "Frame 0"
  floor.tab.click("Undo")
  wait(1s)
  expect counter(floor.tab) == "Frame 36"
  expect floor.tab.texts(css(".shelf [aria-pressed=true]")) == ["Move"]
}

test "undoing a wipe doesn't start the replay under the sponge" {
  set_time_limit(120s)
  (home, duck) = (tap_and_duck.looped()[0], tap_and_duck.duck)
  home.use("Sponge", [duck])
  home.tab.click("Undo")
  wait(3s)
  expect home.tab.value("Frame") == "0" and home.sees(duck) == :duck
}

test "Undo goes to the replay's end if its frame is later, and Redo then waits at that frame" {
  set_time_limit(120s)
  tab = open_slowly("/#{the_puddle}")
  tab.visit("/#{water_then_tap}")
  tab.type("Frame", "400")
  tab.click("Undo")
  expect tab.address() == "/#{the_puddle}" and counter(tab) == "Frame 34 of 34"
  tab.click("Redo")
  wait(2s)
  expect tab.address() == "/#{water_then_tap}"
  expect counter(tab) == "Frame 300 of 517" and tab.is_enabled("Play")
}

test "Undo keeps the last 100 steps, and takes each key that's pressed while the sign is up" {
  set_time_limit(240s)
  floor = open_floor("mess_off_5.2.0.2.-5")
  tab = floor.tab
  tab.resize(390, 700)
  tab.click("Pause")
  floor.point_at(tap_spot)
  for _ in 0..101 {
    tab.pointer_down()
    tab.pointer_up()
  }

  for _ in 0..100 { tab.press("ctrl+z") }
  expect tab.is_visible("Working…")
  expect becomes_true(60s, () => not tab.is_visible("Working…"))
  wait(1s)
  expect tab.address() == "/#mess_off_5.2.0.2.-5_0.2.0.2.-5"
  expect tab.is_disabled("Undo") and not tab.is_visible("Working…")
}
