import test_tabs { wait }
import ../camera { Camera }
import ../spills/mess { Item }
import ../tiling/survey { tiles_along }
import ../trying { Screen, clean_floor, home_pane, open_scene, scene_in, tile_near, twin_pane }

with test_tabs

test "a dam outlasts a second finger, as one step, and neither finger pours any more" {
  set_time_limit(120s)
  floor = clean_floor()
  (from, to) = (Vector { x: -4.0, y: 0.3 }, Vector { x: 4.0, y: 0.3 })
  floor.tab.click("Toothpaste")
  floor.touch(from)
  floor.slide_to(to)
  floor.touch(Vector { y: 4.0 }, finger: 2)
  expect floor.sees(tile_near(2.0, 0.3)) == :toothpaste
  dam = List.filled(tiles_along(from, to).size, mess.Item.toothpaste)
  expect floor.items() == dam

  kept = floor.tab.address()
  floor.slide_to(Vector { x: 4.0, y: -3.0 })
  floor.slide_to(Vector { x: -3.0, y: 4.0 }, finger: 2)
  floor.tab.finger_up(finger: 2)
  floor.slide_to(Vector { y: -3.0 })
  floor.tab.finger_up()
  expect floor.tab.address() == kept
  floor.tab.click("Undo")
  expect floor.items().is_empty()
  floor.tab.click("Redo")
  expect floor.tab.address() == kept
}

const start = tile_near(0.3, 0.3)

type Interruption = second_finger | incoming_call | click_on_the_shelf

// Touches `start`, goes by these distances to the right of it, and leaves the finger down.
fn begin_touch(floor: Screen, thing: Tool, distances: [F64]) {
  floor.tab.click(thing.label())
  floor.touch(start)
  for x in distances { floor.slide_to(start + Vector { x }) }
}

fn cut_in(floor: Screen, interruption: Interruption) {
  match interruption {
    :second_finger => {
      floor.touch(start + Vector { y: 4.0 }, finger: 2)
      floor.tab.finger_up(finger: 2)
    }
    :incoming_call => return floor.tab.cancel_touch()
    :click_on_the_shelf => floor.tab.click("Move")
  }

  floor.tab.finger_up()
}

test "an interrupted stroke leaves what lifting would have if it went far enough, or else nothing" {
  set_time_limit(300s)
  interruption = Interruption.all[each(0..3)]
  tab = open_scene([(:candle, start)])
  (opened, floor) =
    (tab.address(), Screen { tab, target: home_pane, camera: Camera { center: start } })
  tab.resize(390, 700)
  strokes: List<(List<F64>, Bool)> = [
    ([0.95], false),
    ([1.05], true),
    ([2.0, 0.0], true),
    ([0.9, -0.9, 0.9], false),
  ]
  for thing in [Tool.pour(:water), Tool.pour(:duck), Tool.sponge, Tool.elastic] {
    for (distances, is_far_enough) in strokes {
      begin_touch(floor, thing, distances)
      cut_in(floor, interruption)
      if is_far_enough and thing is not :elastic {
        interrupted = tab.address()
        tab.click("Undo")
        expect interrupted != opened and tab.address() == opened
        begin_touch(floor, thing, distances)
        tab.finger_up()
        expect tab.address() == interrupted
        tab.click("Undo")
        wait(1.6s)  // This earns back the four writes to the address.
      }

      expect tab.address() == opened and tab.is_disabled("Undo")
    }
  }
}

test "a second finger on a twin's pane ends the stroke too, and pours nothing itself" {
  set_time_limit(120s)
  tab = open_scene([(:candle, start)], Elastic.around([start], slack: 4.0))
  (twin, box) = (twin_pane(0), tab.bounding_box(home_pane))
  (x, y, is_far_enough) = (box.width / 2.0, box.height / 2.0, each(true, false))
  tab.click("Water")
  tab.finger_down(home_pane, x, y)
  if is_far_enough { tab.finger_move(home_pane, x + 50.0, y) }
  tab.finger_down(twin, x, y - 30.0, finger: 2)
  kept = scene_in(tab)
  expect kept.mess.pours.any(pour => pour.item == :water) == is_far_enough
  tab.finger_move(twin, x - 40.0, y - 30.0, finger: 2)
  tab.finger_up(finger: 2)
  tab.finger_up()
  expect scene_in(tab) == kept
}

test "a stroke is measured in tile sides, even where one is only a few pixels long" {
  set_time_limit(120s)
  tab = open_scene([(:candle, start)])
  for _ in 0..2 { tab.click("Zoom out") }
  tab.resize(320, 700)
  floor = Screen {
    tab,
    target: home_pane,
    camera: Camera { center: start, reach: camera.farthest },
  }

  expect floor.pixel(start + Vector { x: 1.1 }).distance_to(floor.pixel(start)) < 10.0
  distance = each(0.9, 1.1)
  begin_touch(floor, :pour(:duck), [distance])
  cut_in(floor, :second_finger)
  expect floor.items() == [if distance > 1.0 { Item.duck } else { Item.candle }]
}
