import test_tabs { becomes_true, css, wait }
import ../messes { tap_spot, the_puddle, water_then_tap }
import ../spills/mess { Item }
import ../tap_and_duck
import ../trying { counter, open_floor, open_slowly, tile_near }
import ../vector { Vector }

with test_tabs

test "Undo and Redo go to the frame whose dollops they change, and play on unless it was paused" {
  set_time_limit(120s)
  (floor, is_paused) = (open_floor("mess_off_6.2.0.0.0_4.2.0.3.3.200"), each(true, false))
  wait(1s)
  floor.use("Duck", [tile_near(0.3, 3.0)])
  poured_in = counter(floor.tab)
  for step in ["Undo", "Redo"] {
    wait(1s)
    expect counter(floor.tab) != poured_in
    if is_paused { floor.tab.click("Pause") }
    floor.tab.click(step)
    expect counter(floor.tab) == poured_in and poured_in != "Frame 0"
    wait(400ms)
    expect (counter(floor.tab) == poured_in) == is_paused
    if is_paused { floor.tab.click("Play") }
  }
}

test "a floor stays paused through an Undo that brings back the elastic, or takes it off" {
  set_time_limit(120s)
  tab = open_slowly("/#mess_49.146.28_0.2.0.2.-5.30")
  tab.click("Mop up")
  tab.click("Pause")
  tab.click("Undo")
  wait(2s)
  expect counter(tab) == "Frame 30 of 64"
  tab.click("Play")
  tab.click("Redo")
  expect counter(tab) == "Frame 0" and tab.is_enabled("Pause")
  tab.click("Undo")
  tab.type("Frame", "40")
  tab.click("Redo")
  expect counter(tab) == "Frame 0" and tab.is_enabled("Play")
}

test "an Undo that changes no dollop plays from the top" {
  set_time_limit(120s)
  tab = open_slowly("/#mess_49.146.28_0.2.0.2.-5.30")
  tab.click("Tighten")
  tab.type("Frame", "40")
  tab.click("Undo")
  expect counter(tab) == "Frame 30 of 64" and tab.is_enabled("Pause")
}

test "undoing the wipe of a later dollop puts the sponge down, and waits at that dollop's frame" {
  set_time_limit(120s)
  floor = open_floor("mess_off_6.2.0.0.0_5.0.0.0.1.36")
  floor.use("Sponge", [Vector { x: 0.96, y: 1.43 }])
  expect floor.items() == [Item.tap] and counter(floor.tab) == "Frame 0"
  floor.tab.click("Undo")
  wait(1s)
  expect counter(floor.tab) == "Frame 36"
  expect floor.tab.texts(css(".shelf [aria-pressed=true]")) == ["Move"]
}

test "undoing a wipe doesn't start the replay under the sponge" {
  set_time_limit(120s)
  (home, duck) = (tap_and_duck.looped()[0], tap_and_duck.duck)
  home.use("Sponge", [duck])
  home.tab.click("Undo")
  wait(3s)
  expect home.tab.value("Frame") == "0" and home.sees(duck) == :duck
}

test "Undo goes to the replay's end if its frame is later, and Redo then waits at that frame" {
  set_time_limit(120s)
  tab = open_slowly("/#{the_puddle}")
  tab.visit("/#{water_then_tap}")
  tab.type("Frame", "400")
  tab.click("Undo")
  expect tab.address() == "/#{the_puddle}" and counter(tab) == "Frame 34 of 34"
  tab.click("Redo")
  wait(2s)
  expect tab.address() == "/#{water_then_tap}"
  expect counter(tab) == "Frame 300 of 517" and tab.is_enabled("Play")
}

test "Undo keeps the last 100 steps, and takes each key that's pressed while the sign is up" {
  set_time_limit(240s)
  floor = open_floor("mess_off_5.2.0.2.-5")
  tab = floor.tab
  tab.resize(390, 700)
  tab.click("Pause")
  floor.point_at(tap_spot)
  for _ in 0..101 {
    tab.pointer_down()
    tab.pointer_up()
  }

  for _ in 0..100 { tab.press("ctrl+z") }
  expect tab.is_visible("Working…")
  expect becomes_true(60s, () => not tab.is_visible("Working…"))
  wait(1s)
  expect tab.address() == "/#mess_off_5.2.0.2.-5_0.2.0.2.-5"
  expect tab.is_disabled("Undo") and not tab.is_visible("Working…")
}
