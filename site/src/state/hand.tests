import test_tabs
import ../spills/mess { Item }
import ../tiling/survey { tiles_along }
import ../trying { clean_floor, tile_near }

with test_tabs

test "a dam outlasts a second finger, as one step, and neither finger pours any more" {
  set_time_limit(120s)
  floor = clean_floor()
  (from, to) = (Vector { x: -4.0, y: 0.3 }, Vector { x: 4.0, y: 0.3 })
  floor.tab.click("Toothpaste")
  floor.touch(from)
  floor.slide_to(to)
  floor.touch(Vector { y: 4.0 }, finger: 2)
  expect floor.sees(tile_near(2.0, 0.3)) == :toothpaste
  dam = List.filled(tiles_along(from, to).size, mess.Item.toothpaste)
  expect floor.items() == dam

  kept = floor.tab.address()
  floor.slide_to(Vector { x: 4.0, y: -3.0 })
  floor.slide_to(Vector { x: -3.0, y: 4.0 }, finger: 2)
  floor.tab.finger_up(finger: 2)
  floor.slide_to(Vector { y: -3.0 })
  floor.tab.finger_up()
  expect floor.tab.address() == kept
  floor.tab.click("Undo")
  expect floor.items().is_empty()
  floor.tab.click("Redo")
  expect floor.tab.address() == kept
}
