// What the page shows among twins, while a stroke is still going on.
import test_tabs { BoundingBox, BrowserTab, css }
import ./trying { counter, open_slowly, panes_at, pin_frames, scrubbed_to, tile_near, timed_mess }
import ./vector { Vector }

with test_tabs

const in_step = "In step with yours, drop for drop."

// Where the page, the panes and all that's on the timeline are.
fn layout_of(tab: BrowserTab) -> List<BoundingBox> {
  tab.bounding_boxes(css("html, canvas.floor, .lane, .lane .parted, .tick, .mark"))
}

test "a rub of the sponge in a timed mess moves nothing, and wipes only what it touches" {
  set_time_limit(120s)
  tab = open_slowly("/#mess_49.146.28_1.4.0.-4.2_1.2.1.1.-4_4.4.1.-5.6.100")
  tab.resize(1400, 900)
  tab.click("Sponge")
  (twin, spot) = (panes_at(tab, 0)[1], Vector { x: 6.15, y: 14.1 })
  (before, pixel) = (layout_of(tab), twin.pixel(spot))
  twin.begin_drag([spot])
  for x in [pixel.x - 12.0, pixel.x] { tab.point_at(twin.target, x, pixel.y) }
  expect not tab.overflows_horizontally(css("html")) and layout_of(tab) == before
  tab.pointer_up()
  expect tab.address() == "/#mess_49.146.28_1.2.1.1.-4_4.4.1.-5.6.100"
}

test "while the sponge is down, the twins are in step and the timeline keeps its pins" {
  set_time_limit(120s)
  tab = open_slowly("/#{timed_mess}")
  tab.click("Sponge")
  (panes, duck) = (panes_at(tab, 0), tile_near(2.18, -1.72))
  panes[0].begin_drag([duck])
  expect panes.all(pane => pane.sees(duck) != :duck) and tab.count(css(".fate")) == 0
  expect tab.texts(css(".verdict")) == List<Text>.filled(3, in_step)
  expect counter(tab) == "Frame 0 of 340" and pin_frames(tab) == [49.0, 33.0, 49.0]
  is_kept = each(true, false)
  if not is_kept { tab.press("escape") }
  tab.pointer_up()
  expect counter(tab) == if is_kept { "Frame 0 of 205" } else { "Frame 0 of 340" }
  expect pin_frames(tab) == [49.0, 33.0, 49.0]
  expect panes.all(pane => (pane.sees(duck) == :duck) != is_kept)
}
