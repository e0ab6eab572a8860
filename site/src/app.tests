import test_tabs { BrowserTab, css, open_tab, wait }
import ./camera { Camera, Viewport }
import ./tiling/survey
import ./vector { Vector }

with test_tabs

test "fat tiles are drawn in cream and thin ones in terracotta, where the floor has them" {
  tab = open_tab("/")
  wait(100ms)
  box = tab.bounding_box(css("canvas.floor"))
  view = Viewport { camera: Camera {}, width: box.width, height: box.height }
  for tile in survey.tiles_within(Vector { x: 5.0, y: 3.0 }, 2.5) {
    pixel = (view.place(tile.center()) + view.corner()) * view.scale()
    expect (tab.color_at(css("canvas.floor"), pixel.x, pixel.y).g > 190) == (tile.shape == :fat)
  }
}

test "picking something off the shelf says what it does" {
  tab = open_tab("/")
  tab.click("Toothpaste")
  expect tab.texts(css(".shelf [aria-pressed=true]")) == ["Toothpaste"]
  expect tab.has_text(css(".advice"), "squeeze out a dam")
}

fn click_at(tab: BrowserTab, x: F64, y: F64) {
  tab.point_at(css("canvas.floor"), x, y)
  tab.pointer_down()
  tab.pointer_up()
}

test "water spreads from where it's poured" {
  tab = open_tab("/")
  tab.set_frame_rate(5)
  click_at(tab, 300.0, 300.0)
  wait(3s)
  expect tab.color_at(css("canvas.floor"), 370.0, 300.0).r < 130
  expect tab.color_at(css("canvas.floor"), 800.0, 300.0).r > 130
}
