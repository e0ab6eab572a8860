// Putting the elastic round a mess, through the page.
import test_tabs { css }
import ./camera { Camera }
import ./tap_and_duck { duck, tap }
import ./trying { Screen, clean_floor, home_pane, open_slowly, tile_near }
import ./vector { Vector }

with test_tabs

test "a click or a loop round the mess opens three twins, and picking up the elastic closes them" {
  set_time_limit(120s)
  floor = tap_and_duck.poured()
  lasso = List.filled_by(7, i => Vector.toward(F64(i)) * 4.0)
  floor.use("Hair elastic", lasso[..each(1, 7)])
  expect floor.tab.count(css("canvas.floor")) == 4
  floor.tab.click("Hair elastic")
  expect floor.tab.count(css("canvas.floor")) == 1
  floor.tab.click("Undo")
  expect floor.tab.count(css("canvas.floor")) == 4
  expect floor.tab.texts(css(".shelf [aria-pressed=true]")) == ["Move"]
}

test "a loop round nothing says what to do" {
  set_time_limit(120s)
  floor = clean_floor()
  floor.use("Hair elastic", [tap])
  expect floor.tab.has_text(css(".toast"), "Spill something first")
  floor.use("Duck", [duck])
  floor.use("Hair elastic", [Vector { x: -8.0 }, Vector { x: -5.0, y: 2.0 }])
  expect floor.tab.has_text(css(".toast"), "That loop missed your mess.")
  expect floor.tab.count(css("canvas.floor")) == 1
}

test "a loop round part of a mess says what it leaves out" {
  set_time_limit(120s)
  floor = tap_and_duck.poured()
  floor.use("Hair elastic", [duck - Vector { y: 1.0 }, duck + Vector { x: 1.0, y: 1.0 }])
  expect floor.tab.texts(css(".note")) == ["This leaves out 1 dollop beyond the elastic."]
}

test "a loop that's wider than the elastic can stretch still catches the mess inside it" {
  set_time_limit(120s)
  floor = clean_floor()
  floor.use("Duck", [tile_near(12.8, 0.3)])
  corners = [(-14.0, -5.0), (14.0, -5.0), (14.0, 5.0), (-14.0, 5.0)]
  floor.use("Hair elastic", corners.map(((x, y)) => Vector { x, y }))
  expect floor.tab.texts(css(".fate")) == List.filled(4, "Duck aground")
}

test "a wide mess that the elastic held is held whole again, however it's looped" {
  set_time_limit(120s)
  tab = open_slowly("/#mess_49.146.118_6.2.0.2.-5_5.2.0.-2.-9.60_5.2.1.6.-9.60_5.1.1.2.-1.60")
  tab.click("Take the elastic off")
  for _ in 0..2 { tab.click("Zoom out") }
  floor = Screen {
    tab,
    target: home_pane,
    camera: Camera { center: Vector { x: 4.9, y: 14.6 }, reach: camera.farthest },
  }

  circle = List.filled_by(25, i => Vector { x: 3.9, y: 14.6 } + Vector.toward(F64(i) / 4.0) * 14.5)
  match each(0, 1, 25) {
    0 => tab.click("Find its twins")
    points => floor.use("Hair elastic", circle[..points])
  }

  tab.type("Frame", "60")
  expect tab.count(css(".note"), showing: "This leaves out") == 0
  expect tab.texts(css(".fate")) == List.filled(4, "3 ducks aground")
}

test "a mess that only just fits is held whole, and one that's too wide says what's left out" {
  set_time_limit(120s)
  tab = open_slowly("/#mess_off_6.2.0.2.-5_5.0.1.-2.3_5.4.0.-9.-1_5.2.1.-3.-1")
  tab.click("Find its twins")
  expect ["49.146.120", "50.147.120"].any(band => tab.address().starts_with("/#mess_{band}_"))
  tab.visit("/#mess_off_6.2.0.2.-5_5.2.0.-6.-13")
  tab.click("Find its twins")
  expect tab.address().starts_with("/#mess_45.146.15_")
  expect tab.is_visible("This leaves out 1 dollop beyond the elastic.")
}
