import test_tabs { css, wait }
import ../spills/mess { Item }
import ../trying { clean_floor, counter, frames_in, open_floor, open_slowly, tile_near }
import ../vector { Vector }

with test_tabs

test "the count stops with the water, and a duck that's put down then keeps that frame" {
  set_time_limit(120s)
  floor = clean_floor()
  wait(1s)
  expect counter(floor.tab) == "Frame 0"
  floor.use("Water", [Vector { x: -0.19 }])
  wait(10s)
  expect counter(floor.tab) == "Frame 36"
  floor.use("Duck", [Vector { x: 0.96, y: 1.43 }])
  expect floor.tab.address() == "/#mess_off_0.2.0.0.0_5.0.0.0.1.36"
  floor.tab.click("Find its twins")
  floor.tab.type("Frame", "35")
  expect floor.tab.count(css(".fate")) == 0
  floor.tab.type("Frame", "36")
  expect floor.tab.count(css("figure:first-child .fate")) == 1
}

test "the count stands still during a pause, and Mop up takes it back to 0" {
  set_time_limit(120s)
  floor = open_floor("mess_off_6.2.0.0.0")
  wait(1s)
  floor.tab.click("Pause")
  paused_at = counter(floor.tab)
  wait(1s)
  floor.use("Duck", [tile_near(3.0, 0.3)])
  expect counter(floor.tab) == paused_at and paused_at != "Frame 0"
  expect "Frame {frames_in(floor.tab)[1]}" == paused_at
  floor.tab.click("Mop up")
  expect counter(floor.tab) == "Frame 0"
}

test "a link opens at its first dollop's frame, and From the top and the sponge go back there" {
  set_time_limit(120s)
  floor = open_floor("mess_off_0.2.0.0.0.360")
  expect counter(floor.tab) == "Frame 360" and floor.sees(tile_near(-0.19, 0.0)) == :water
  for button in ["From the top", "Sponge", "Hair elastic"] {
    if floor.tab.is_visible("Play") { floor.tab.click("Play") }
    wait(1s)
    expect counter(floor.tab) != "Frame 360"
    floor.tab.click(button)
    expect counter(floor.tab) == "Frame 360"
  }

  floor.tab.click("Find its twins")
  expect counter(floor.tab).starts_with("Frame 360 of ")
}

test "a link whose frame is outside 0 to 360 is damaged" {
  set_time_limit(120s)
  tab = open_slowly("/#mess_off_0.2.0.0.0.{each(361, -1)}")
  expect tab.has_text(css(".toast"), "That link is damaged")
}

test "toothpaste lands when it's due, and one dab of the sponge clears its tile of every frame" {
  set_time_limit(120s)
  (floor, spot) = (open_floor("mess_off_0.2.0.0.0_1.2.0.0.0.10"), tile_near(-0.19, 0.0))
  expect floor.items() == [Item.water, Item.toothpaste] and floor.sees(spot) != :toothpaste
  wait(2s)
  expect floor.sees(spot) == :toothpaste and floor.sees(tile_near(2.0, 0.3)) == :water
  floor.use("Sponge", [spot])
  expect floor.items().is_empty() and counter(floor.tab) == "Frame 0"
  floor.tab.click("Water")
  floor.tab.click("Pause")
  for tool in ["Water", "Toothpaste"] { floor.use(tool, [spot]) }
  expect floor.tab.address() == "/#mess_off_1.2.0.0.0"
}

test "a stroke after frame 360 is recorded at 360, says so once, and lands at once" {
  set_time_limit(120s)
  floor = open_floor("mess_off_6.2.0.0.0.360")
  floor.use("Duck", [tile_near(0.3, 3.0)])
  expect floor.tab.count(css(".toast")) == 0
  wait(1s)
  floor.use("Toothpaste", [tile_near(5.0, -2.0), tile_near(5.0, 2.0)])
  expect floor.tab.count(css(".toast")) == 1
  expect floor.tab.has_text(css(".toast"), "That's recorded at frame 360")
  expect frames_in(floor.tab).size > 4 and frames_in(floor.tab).all(frame => frame == 360)
  expect floor.sees(tile_near(5.0, 2.0)) == :toothpaste and counter(floor.tab) != "Frame 360"
}
