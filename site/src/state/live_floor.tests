import test_tabs { becomes_true, css, wait }
import ../messes { on_the_rim }
import ../spills/mess { Item }
import ../tiling/survey { tiles_within }
import ../trying { Screen, Sight, clean_floor, counter, frames_in, open_floor, panes_at, tile_near }
import ../vector { Vector }

with test_tabs

test "the count stops with the water, and a duck that's put down then keeps that frame" {
  set_time_limit(120s)
  floor = clean_floor()
  wait(1s)
  expect counter(floor.tab) == "Frame 0"
  floor.use("Water", [Vector { x: -0.19 }])
  wait(10s)
  expect counter(floor.tab) == "Frame 36"
  floor.use("Duck", [Vector { x: 0.96, y: 1.43 }])
  expect floor.tab.address() == "/#mess_off_0.2.0.0.0_5.0.0.0.1.36"
  floor.tab.click("Find its twins")
  floor.tab.type("Frame", "35")
  expect floor.tab.count(css(".fate")) == 0
  floor.tab.type("Frame", "36")
  expect floor.tab.count(css("figure:first-child .fate")) == 1
}

test "the count stands still during a pause, and Mop up takes it back to 0" {
  set_time_limit(120s)
  floor = open_floor("mess_off_6.2.0.0.0")
  wait(1s)
  floor.tab.click("Pause")
  paused_at = counter(floor.tab)
  wait(1s)
  floor.use("Duck", [tile_near(3.0, 0.3)])
  expect counter(floor.tab) == paused_at and paused_at != "Frame 0"
  expect "Frame {frames_in(floor.tab)[1]}" == paused_at
  floor.tab.click("Mop up")
  expect counter(floor.tab) == "Frame 0"
}

test "a link opens at its first dollop's frame, and From the top and the sponge go back there" {
  set_time_limit(120s)
  floor = open_floor("mess_off_0.2.0.0.0.360")
  expect counter(floor.tab) == "Frame 360" and floor.sees(tile_near(-0.19, 0.0)) == :water
  for button in ["From the top", "Sponge", "Hair elastic"] {
    if floor.tab.is_visible("Play") { floor.tab.click("Play") }
    wait(1s)
    expect counter(floor.tab) != "Frame 360"
    floor.tab.click(button)
    expect counter(floor.tab) == "Frame 360"
  }

  floor.tab.click("Find its twins")
  expect counter(floor.tab).starts_with("Frame 360 of ")
}

test "toothpaste lands when it's due, and one dab of the sponge clears its tile of every frame" {
  set_time_limit(120s)
  (floor, spot) = (open_floor("mess_off_0.2.0.0.0_1.2.0.0.0.10"), tile_near(-0.19, 0.0))
  expect floor.items() == [Item.water, Item.toothpaste] and floor.sees(spot) != :toothpaste
  wait(2s)
  expect floor.sees(spot) == :toothpaste and floor.sees(tile_near(2.0, 0.3)) == :water
  floor.use("Sponge", [spot])
  expect floor.items().is_empty() and counter(floor.tab) == "Frame 0"
  floor.tab.click("Water")
  floor.tab.click("Pause")
  for tool in ["Water", "Toothpaste"] { floor.use(tool, [spot]) }
  expect floor.tab.address() == "/#mess_off_1.2.0.0.0"
}

// What's drawn on the tiles along a line through the spill, leaving out the clay's own colors.
fn things_seen(screen: Screen) -> List<Sight> {
  tiles = tiles_within(Vector {}, 9.0).filter(tile => tile.center().y.abs() < 0.7)
  tiles.map(tile => match screen.sees_now(tile.center()) {
    :water => Sight.water
    :oil => :oil
    :duck => :duck
    :toothpaste => :toothpaste
    else => :other
  })
}

test "a replay shows what was on the floor at a pause, even after a dam was taken back" {
  set_time_limit(120s)
  floor = clean_floor()
  floor.tab.set_reduced_motion(true)
  floor.use("Tap", [tile_near(0.3, 0.3)])
  wait(400ms)
  floor.tab.click("Toothpaste")
  floor.begin_drag([Vector { x: 2.0, y: -3.0 }, Vector { x: 2.0, y: 3.0 }])
  wait(1s)
  floor.tab.press("escape")
  floor.tab.pointer_up()
  for (tool, x) in [("Bath oil", -2.0), ("Duck", 1.5)] {
    wait(1s)
    floor.use(tool, [tile_near(x, 0.3)])
  }

  wait(400ms)
  floor.tab.click("Pause")
  wait(200ms)
  noted = counter(floor.tab).strip_prefix("Frame ")?.to_int() else panic("it shows the frame")
  watched = things_seen(floor)
  expect [Sight.water, :oil, :duck, :other].all(thing => watched.has(thing))
  expect frames_in(floor.tab) == [0, noted - 14, noted - 4]

  // A wide loop keeps the elastic itself out of the way.
  floor.use("Hair elastic", [
    Vector { x: -11.5 },
    Vector { y: 5.0 },
    Vector { x: 11.5 },
    Vector { y: -5.0 },
  ])
  floor.tab.type("Frame", "{noted}")
  home = panes_at(floor.tab, noted)[0]

  // From far off a duck is drawn larger, and would cover other tiles.
  floor.tab.resize(1400, 900)
  floor.tab.click("Zoom in")
  wait(200ms)
  expect things_seen(Screen { ..home, camera: home.camera.zoomed(2.0) }) == watched
}

test "Escape takes the floor back to the frame in which the stroke began, and it runs on" {
  set_time_limit(120s)
  fragment = "mess_off_6.2.0.2.-5"
  floor = open_floor(fragment)
  tab = floor.tab
  tab.click("Bath oil")
  expect becomes_true(3s, () => counter(tab) == "Frame 20")
  floor.begin_drag([on_the_rim])
  expect becomes_true(3s, () => counter(tab) == "Frame 40")
  tab.press("escape")
  expect counter(tab) == "Frame 20"
  tab.pointer_up()
  wait(1s)
  expect counter(tab) == "Frame 30"
  expect tab.address() == "/#{fragment}" and tab.is_disabled("Undo")
}
