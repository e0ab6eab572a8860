import test_tabs { css, wait }
import ./camera { Camera }
import ./messes { timed_mess }
import ./tiling/survey
import ./trying { Screen, clean_floor, counter, open_slowly, tile_near, times_said }
import ./vector { Vector }

with test_tabs

const left = tile_near(-6.0, 0.3)
const right = tile_near(6.0, 0.3)

test "fat and thin tiles are drawn where the floor has them, before and after it's dragged" {
  set_time_limit(120s)
  floor = clean_floor()
  shift = each(Vector {}, Vector { x: 3.0, y: -2.0 })
  floor.use("Move", [Vector {}, shift])
  wait(200ms)
  for tile in survey.tiles_within(Vector { x: 3.0, y: 3.0 }, 2.5) {
    expect floor.sees_now(tile.center() + shift).name == tile.shape.name
  }
}

test "picking something off the shelf says what it does" {
  set_time_limit(120s)
  tab = clean_floor().tab
  tab.click("Toothpaste")
  expect tab.texts(css(".shelf [aria-pressed=true]")) == ["Toothpaste"]
  expect tab.has_text(css(".advice"), "squeeze out a dam")
}

test "water spreads from where it's poured, but not while the floor is paused" {
  set_time_limit(120s)
  floor = clean_floor()
  nearby = tile_near(-4.2, 0.3)
  floor.tab.click("Pause")
  floor.use("Water", [left])
  wait(2s)
  expect floor.sees(left) == :water and floor.is_bare(nearby)
  floor.tab.click("Play")
  wait(2s)
  expect floor.sees(nearby) == :water and floor.is_bare(right)
}

test "one quick drag lays an unbroken dam, which is one step to undo and redo" {
  set_time_limit(120s)
  floor = clean_floor()
  floor.use("Toothpaste", [left, right])
  middle = survey.tile_at(left.part_way_to(right, 0.5)).center()
  expect [left, middle, right].all(position => floor.sees(position) == :toothpaste)
  floor.tab.press("ctrl+z")
  expect floor.is_bare(middle) and floor.tab.is_disabled("Mop up")
  floor.tab.click("Redo")
  expect floor.sees(middle) == :toothpaste
}

test "dragging a duck puts down only one" {
  set_time_limit(120s)
  floor = clean_floor()
  floor.use("Duck", [left, right])
  expect floor.sees(left) == :duck and floor.is_bare(right)
}

test "the sponge winds the mess back, and wipes only what it touches" {
  set_time_limit(120s)
  floor = clean_floor()
  floor.use("Water", [left])
  floor.use("Bath oil", [right])
  wait(2s)
  floor.use("Sponge", [left])
  expect floor.is_bare(left) and floor.is_bare(tile_near(-4.2, 0.3))
  expect floor.sees(right) == :oil
}

test "mopping up can be undone" {
  set_time_limit(120s)
  floor = clean_floor()
  floor.use("Bath oil", [right])
  floor.tab.click("Mop up")
  expect floor.is_bare(right)
  floor.tab.click("Undo")
  expect floor.sees(right) == :oil
}

test "Escape or Undo in the middle of a stroke takes back just that stroke" {
  set_time_limit(120s)
  floor = clean_floor()
  floor.use("Duck", [tile_near(0.2, 4.0)])
  floor.tab.click("Water")
  floor.begin_drag([left, tile_near(-3.0, 0.3)])
  floor.tab.press(each("escape", "ctrl+z"))
  floor.tab.pointer_up()
  expect floor.is_bare(left) and floor.sees(tile_near(0.2, 4.0)) == :duck
}

test "a touch that's interrupted, or becomes a pinch, spills nothing" {
  set_time_limit(120s)
  floor = clean_floor()
  pixel = floor.pixel(left)
  floor.tab.finger_down(floor.target, pixel.x, pixel.y)
  expect floor.sees(left) == :water
  if each(true, false) {
    floor.tab.cancel_touch()
  } else {
    floor.tab.finger_down(floor.target, 600.0, 300.0, finger: 2)
    floor.tab.finger_up()
    floor.tab.finger_up(finger: 2)
  }

  expect floor.is_bare(left) and floor.tab.is_disabled("Mop up")
}

test "water that has been dragged for half a tile side is still taken back by a second finger" {
  set_time_limit(120s)
  floor = clean_floor()
  floor.touch(left)
  floor.slide_to(left + Vector { x: 0.5 })
  expect floor.sees(left) == :water
  floor.touch(right, finger: 2)
  expect floor.is_bare(left) and floor.is_bare(right) and floor.tab.is_disabled("Mop up")
}

test "a mess that has reached its limit says so, once" {
  set_time_limit(120s)
  floor = clean_floor()
  zigzag = List.filled_by(24, i => Vector { x: F64(i % 2) * 18.0 - 9.0, y: F64(i) * 0.48 - 5.5 })
  floor.use("Paper", zigzag)
  expect times_said(floor.tab, "A mess can have 250 dollops.") == 1
}

test "the welcome leads to twins whose ducks begin alike and end differently" {
  set_time_limit(120s)
  tab = open_slowly("/")
  expect tab.is_disabled("Undo")
  tab.click("Loop this one")
  expect tab.count(css(".welcome")) == 0
  tab.type("Frame", "20")
  expect tab.texts(css(".fate")) == List.filled(4, "Duck afloat")
  tab.type("Frame", "70")
  expect tab.texts(css(".fate")) == ["Duck afloat", "Duck afloat", "Duck on fire", "Duck on fire"]
}

test "in Wait for it, your duck ends up afloat and the other three on fire" {
  set_time_limit(120s)
  tab = open_slowly("/")
  tab.click("Ready-made messes")
  tab.click("Wait for it")
  expect tab.address() == "/#{timed_mess}" and counter(tab) == "Frame 0 of 340"
  expect tab.texts(css("figcaption small")).map(where_it_is => Text(where_it_is.cut(' ').0))
    == ["6", "7", "8"]
  tab.type("Frame", "340")
  expect tab.texts(css(".verdict")).map(verdict => Text(verdict.cut(':').0))
    == ["Frame 49", "Frame 33", "Frame 49"]
  expect tab.texts(css(".fate")) == ["Duck afloat", "Duck on fire", "Duck on fire", "Duck on fire"]
}

test "opening a ready-made mess can be undone" {
  set_time_limit(120s)
  floor = clean_floor()
  floor.use("Bath oil", [right])
  floor.tab.click("Ready-made messes")
  floor.tab.click("The paper fuse")
  expect floor.tab.count(css("canvas.floor")) == 4
  floor.tab.click("Undo")
  back = Screen { ..floor, camera: Camera { center: right } }
  expect back.sees(right) == :oil
}

test "the arrows and Enter pour without a pointer, and the zoom button keeps the middle in place" {
  set_time_limit(120s)
  floor = clean_floor()
  floor.tab.click("Toothpaste")
  for _ in 0..5 { floor.tab.press_in(floor.target, "right") }
  floor.tab.press("enter")
  floor.tab.click("Zoom in")
  moved = Screen { ..floor, camera: Camera { center: Vector { x: 2.0 }, reach: 4.5 } }
  expect moved.sees(tile_near(2.0, 0.0)) == :toothpaste
  for tile in survey.tiles_within(Vector { x: 5.0, y: 2.0 }, 1.5) {
    expect moved.sees_now(tile.center()).name == tile.shape.name
  }
}

test "the help opens by its key, and closes" {
  set_time_limit(120s)
  tab = open_slowly("/")
  tab.press("?")
  expect tab.has_text(css("dialog"), "Penrose")
  expect tab.has_text(css("dialog"), "Every dollop keeps the frame")
  tab.click("Back to the mess")
  expect tab.count(css("dialog")) == 0
}

test "the page fits a phone, with and without twins" {
  set_time_limit(120s)
  tab = open_slowly("/")
  tab.resize(each(320, 390), 740)
  expect not tab.overflows_horizontally(css("html"))
  advice = tab.bounding_box(css(".advice"))
  expect advice.y + advice.height <= tab.bounding_box(css(".shelf")).y
  tab.click("Loop this one")
  expect not tab.overflows_horizontally(css("html"))
}

test "nothing panics when the controls are used at random" {
  set_time_limit(300s)
  tab = open_slowly("/")
  tab.set_frame_rate(1)
  tab.run_random_steps(40)
}
