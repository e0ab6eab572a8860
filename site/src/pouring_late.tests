// Pouring after frame 360, through the page.
import test_tabs { becomes_true, css, wait }
import ./messes { just_outside, on_the_rim, tap_spot, the_tap, water_then_tap }
import ./spills/mess { Item }
import ./tiling/survey { tile_at, tiles_along, tiles_within }
import ./trying {
  Screen, counter, frame_of, frames_in, open_floor, panes_at, scene_in, scrubbed_to, tile_near,
  times_said,
}
import ./vector { Vector }

with test_tabs

const tap_at_360 = "mess_off_6.2.0.2.-5.360"
const with_duck = "{tap_at_360}_5.0.0.2.7.360"
const duck_spot = Vector { x: 6.2, y: 15.0 }

const refusal =
  "After frame 360, nothing can take another dollop's place. Try another tile, or sponge that one."

// The tap's floor, once a duck has been put on it in about frame 380.
fn floor_with_duck() -> Screen {
  floor = open_floor(tap_at_360)
  wait(2s)
  floor.use("Duck", [duck_spot])
  expect floor.tab.address() == "/#{with_duck}"
  expect times_said(floor.tab, "That's recorded at frame 360") == 1
  floor
}

test "a stroke after frame 360 is recorded at 360, says so once, and lands at once" {
  set_time_limit(120s)
  floor = open_floor("mess_off_6.2.0.0.0.360")
  floor.use("Duck", [tile_near(0.3, 3.0)])
  expect floor.tab.count(css(".toast")) == 0
  wait(1s)
  floor.use("Toothpaste", [tile_near(5.0, -2.0), tile_near(5.0, 2.0)])
  expect floor.tab.count(css(".toast")) == 1
  expect floor.tab.has_text(css(".toast"), "That's recorded at frame 360")
  expect frames_in(floor.tab).size > 4 and frames_in(floor.tab).all(frame => frame == 360)
  expect floor.sees(tile_near(5.0, 2.0)) == :toothpaste and counter(floor.tab) != "Frame 360"
}

test "a stroke after frame 360 takes the replay back there, unless it's canceled" {
  set_time_limit(120s)
  panes = scrubbed_to(water_then_tap, 400)
  (tab, spot) = (panes[0].tab, tile_near(4.9, 13.0))
  tab.click("Duck")
  panes[0].begin_drag([spot])
  expect counter(tab) == "Frame 360 of 517"
  expect tab.texts(css(".fate")) == List.filled(4, "Duck afloat")
  if each(true, false) {
    tab.press("escape")
    tab.pointer_up()
    wait(1s)
    expect counter(tab) == "Frame 400 of 517" and tab.count(css(".fate")) == 0
    return
  }

  tab.pointer_up()
  wait(1s)
  expect frames_in(tab) == [0, 300, 360] and frame_of(tab) == 360
  expect times_said(tab, "That's recorded at frame 360") == 1
}

test "after frame 360, a duck on a duck's tile, or toothpaste on the tap's, is refused" {
  set_time_limit(120s)
  floor = floor_with_duck()
  tab = floor.tab
  tab.set_reduced_motion(true)  // Otherwise a duck bobs, even in a pause.
  wait(3s)
  for (tool, spot) in [("Duck", duck_spot), ("Toothpaste", tap_spot)] {
    tab.click("Pause")
    wait(6s)  // The last toast goes.
    centers = tiles_within(tap_spot, 5.0).map(tile => tile.center())
    before = centers.map(center => floor.sees_now(center))
    floor.use(tool, [spot])
    expect tab.address() == "/#{with_duck}"
    expect times_said(tab, refusal) == 1 and tab.count(css(".toast")) == 1
    expect floor.sees(duck_spot) == :water and floor.sees(tap_spot) != :toothpaste
    expect centers.map(center => floor.sees_now(center)) == before and before.has(:duck)
    tab.click("Play")
  }

  tab.click("Undo")
  expect tab.address() == "/#{tap_at_360}" and tab.is_disabled("Undo")
}

test "after frame 360, water on a duck's tile and a duck on another both land" {
  set_time_limit(120s)
  floor = floor_with_duck()
  floor.use("Water", [duck_spot])
  floor.use("Duck", [on_the_rim])
  expect floor.tab.address() == "/#{with_duck}_0.0.0.2.7.360_5.1.0.7.1.360"
  expect times_said(floor.tab, refusal) == 0
}

test "a candle on the tap's tile is refused in frame 400 of a replay, and replaces it in frame 360" {
  set_time_limit(120s)
  fragment = "{the_tap}.360"
  home = scrubbed_to(fragment, 400)[0]
  tab = home.tab
  home.use("Candle", [tap_spot])
  wait(1s)
  expect tab.address() == "/#{fragment}" and tab.is_disabled("Undo")
  expect counter(tab) == "Frame 400 of 561"
  expect times_said(tab, refusal) == 1 and tab.count(css(".toast")) == 1

  tab.type("Frame", "360")
  panes_at(tab, 360)[0].use("Candle", [tap_spot])
  expect tab.address() == "/#mess_49.146.28_4.2.0.2.-5.360"
}

test "a late dam goes on beyond the dollops in its way, and says why it skipped them, once" {
  set_time_limit(120s)
  floor = if each(true, false) {
    open_floor(with_duck)
  } else {
    scrubbed_to(with_duck.replace("off", "49.146.28"), 400)[0]
  }

  wait(1s)
  (from, to) = (Vector { x: 3.0, y: 14.2 }, Vector { x: 7.4, y: 15.3 })
  floor.use("Toothpaste", [from, to])
  path = tiles_along(from, to)
  free = path.filter(tile => tile != tile_at(tap_spot) and tile != tile_at(duck_spot))
  made = scene_in(floor.tab)
  expect floor.items() == [Item.tap, Item.duck] + List.filled(path.size - 2, Item.toothpaste)
  expect made.mess.pours[2..].map(pour => pour.tile) == free
  expect times_said(floor.tab, refusal) == 1
  expect times_said(floor.tab, "That's recorded at frame 360") == 1
}

test "a stroke that's held past frame 360 keeps each dollop's frame, and says each thing once" {
  set_time_limit(120s)
  fragment = "mess_off_6.2.0.2.-5.355_5.0.0.2.7.360"
  floor = open_floor(fragment)
  tab = floor.tab
  tab.click("Toothpaste")
  expect counter(tab) == "Frame 355"
  floor.begin_drag([on_the_rim])
  expect becomes_true(3s, () => counter(tab) == "Frame 375")
  floor.point_at(duck_spot)
  tab.pointer_up()
  expect tab.address() == "/#{fragment}_1.1.0.7.1.355_1.1.1.7.-6.360"
  expect times_said(tab, "That's recorded at frame 360") == 1 and times_said(tab, refusal) == 1
  tab.click("Undo")
  expect tab.address() == "/#{fragment}"
}

test "a late liquid on frame 360's toothpaste is said to be recorded, unless that's left out" {
  set_time_limit(120s)
  (band, is_said) = each(("off", true), ("49.146.38", true), ("49.146.28", false))
  fragment = "mess_{band}_6.2.0.2.-5.360_1.0.0.3.7.360"
  floor = if band == "off" { open_floor(fragment) } else { scrubbed_to(fragment, 400)[0] }
  tab = floor.tab
  wait(1s)
  floor.use("Water", [just_outside])
  expect tab.address() == "/#{fragment}" and tab.is_disabled("Undo")
  expect tab.count(css(".toast")) == times_said(tab, "That's recorded at frame 360")
  expect tab.count(css(".toast")) == if is_said { 1 } else { 0 }
  if band != "off" {
    expect frame_of(tab) == if is_said { 360 } else { 400 }
  }
}
