import test_tabs { css, wait }
import ../messes { timed_mess }
import ../trying { counter, open_slowly, pin_frames }

with test_tabs

test "the timeline marks when dollops land and what they are, and a mark goes to its frame" {
  set_time_limit(120s)
  tab = open_slowly("/#{timed_mess}")
  (first, candle) = ("Frame 0: tap, duck, bath oil ×3", "Frame 100: candle")
  expect tab.count(css(".mark")) == 2
  (lane, ticks) = (tab.bounding_boxes(css(".lane"))[0], tab.bounding_boxes(css(".tick")))
  expect ticks.map(tick => ((tick.x + 1.0 - lane.x) / lane.width * 340.0).round()) == [0.0, 100.0]
  box = tab.bounding_box(candle)
  expect box.x < ticks[1].x < box.x + box.width

  tab.click(candle)
  wait(1s)
  expect counter(tab) == "Frame 100 of 340"
  tab.press_in(first, each("enter", "space"))
  expect counter(tab) == "Frame 0 of 340"
}

test "a dollop outside the loop has no mark" {
  set_time_limit(120s)
  tab = open_slowly("/#mess_6.-6.31_4.1.0.1.0.100_5.0.0.5.5.50")
  expect tab.count(css(".mark")) == 1 and tab.is_visible("Frame 100: candle")
}

test "crowded marks are grouped, keep apart on any screen, and still lead to each frame" {
  set_time_limit(120s)
  solids = List.filled_by(61, i => "_{[1, 4, 5, 7][i % 4]}.1.0.1.0.{i * 6}")
  tab = open_slowly("/#mess_6.-6.31{solids.join("")}")
  width = each(320, 900, 1280)
  tab.resize(width, 700)
  wait(200ms)
  marks = tab.bounding_boxes(css(".mark"))
  expect 4 <= marks.size < 15 and tab.count(css(".tick")) == 61
  for i, mark in marks {
    expect mark.width >= 24.0 and mark.height >= 24.0
    expect mark.x + mark.width <= (marks.get(i + 1)?.x else F64(width))
  }

  tab.click(css(".mark[aria-label^='Frames 0 to']"))
  tab.click("Frame 12: duck")
  expect counter(tab) == "Frame 12 of 360"
  tab.press_in(css(".mark[aria-label^='Frames 0 to']"), "enter")
  tab.press("down")
  tab.press("enter")
  expect counter(tab) == "Frame 6 of 360"
}

test "each lane of the timeline has its pin at that twin's frame" {
  set_time_limit(120s)
  tab = open_slowly("/")
  tab.click("Loop this one")
  expect tab.attribute("Frame", "max") == "240" and pin_frames(tab) == [89.0, 34.0, 29.0]
}
