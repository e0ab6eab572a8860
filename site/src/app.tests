import test_tabs { BrowserTab, css, open_tab, wait }
import ./camera { Camera, Viewport }
import ./tiling/survey
import ./vector { Vector }

with test_tabs

test "fat tiles are drawn in cream and thin ones in terracotta, where the floor has them" {
  tab = open_tab("/")
  wait(100ms)
  box = tab.bounding_box(css("canvas.floor"))
  view = Viewport { camera: Camera {}, width: box.width, height: box.height }
  for tile in survey.tiles_within(Vector { x: 5.0, y: 3.0 }, 2.5) {
    pixel = (view.place(tile.center()) + view.corner()) * view.scale()
    expect (tab.color_at(css("canvas.floor"), pixel.x, pixel.y).g > 190) == (tile.shape == :fat)
  }
}

test "picking something off the shelf says what it does" {
  tab = open_tab("/")
  tab.click("Toothpaste")
  expect tab.texts(css(".shelf [aria-pressed=true]")) == ["Toothpaste"]
  expect tab.has_text(css(".advice"), "squeeze out a dam")
}
