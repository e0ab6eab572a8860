import test_tabs { TestColor, wait }
import ../messes { candle_spot, timed_mess, unlit_mess }
import ../trying { Screen, open_floor, open_slowly, panes_at, tile_near }

with test_tabs

fn color_on(screen: Screen, position: Vector) -> TestColor {
  pixel = screen.pixel(position)
  screen.tab.color_at(screen.target, pixel.x, pixel.y)
}

// How much redder than blue the candle's tile is in each pane.
fn redness(fragment: Str, frame: Int) -> List<Int> {
  tab = open_slowly("/#{fragment}")
  tab.type("Frame", "{frame}")
  colors = panes_at(tab, frame).map(pane => color_on(pane, candle_spot))
  tab.close()
  colors.map(color => color.r - color.b)
}

test "the candle is a faint ghost in each pane in frame 99, and real in frame 100" {
  set_time_limit(120s)
  (absent, ghost, real) =
    (redness(unlit_mess, 99), redness(timed_mess, 99), redness(timed_mess, 100))
  for pane in 0..4 { expect absent[pane] + 40 < ghost[pane] < real[pane] - 40 }
}

test "the floor without the elastic has ghosts too, and a heap of them is as faint as one" {
  set_time_limit(120s)
  floor = open_floor("mess_off_5.0.0.3.3" + "_3.2.0.0.0.20".repeat(each(1, 30)))
  spot = tile_near(-0.19, 0.0)
  wait(200ms)
  expect floor.sees(spot) == :other and 140 < color_on(floor, spot).g < 185
  wait(2s)
  expect color_on(floor, spot).g < 125
}
