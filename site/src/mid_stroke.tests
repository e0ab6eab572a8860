// What the page shows among twins, while a stroke is still going on.
import random
import test_tabs { BoundingBox, BrowserTab, css, wait }
import ./captions
import ./link
import ./messes { just_outside, replay_of, tap_spot, the_tap, timed_mess }
import ./scene { Scene }
import ./spills/mess { Item, Pour }
import ./tap_and_duck
import ./tiling/survey { tiles_within }
import ./tool { Tool }
import ./twins/elastic { Elastic }
import ./trying {
  counter, frame_of, in_step, open_slowly, panes_at, pin_frames, scene_in, tile_near,
}
import ./vector { Vector }

with test_tabs

// Where the page, the panes and all that's on the timeline are.
fn layout_of(tab: BrowserTab) -> List<BoundingBox> {
  tab.bounding_boxes(css("html, canvas.floor, .lane, .lane .parted, .tick, .mark"))
}

test "a rub of the sponge in a timed mess moves nothing, and wipes only what it touches" {
  set_time_limit(120s)
  tab = open_slowly("/#mess_49.146.28_1.4.0.-4.2_1.2.1.1.-4_4.4.1.-5.6.100")
  tab.resize(1400, 900)
  tab.click("Sponge")
  (twin, spot) = (panes_at(tab, 0)[1], Vector { x: 6.15, y: 14.1 })
  (before, pixel) = (layout_of(tab), twin.pixel(spot))
  twin.begin_drag([spot])
  for x in [pixel.x - 12.0, pixel.x] { tab.point_at(twin.target, x, pixel.y) }
  expect not tab.overflows_horizontally(css("html")) and layout_of(tab) == before
  tab.pointer_up()
  expect tab.address() == "/#mess_49.146.28_1.2.1.1.-4_4.4.1.-5.6.100"
}

test "while the sponge is down, the twins are in step and the timeline keeps its pins" {
  set_time_limit(120s)
  tab = open_slowly("/#{timed_mess}")
  tab.click("Sponge")
  (panes, duck) = (panes_at(tab, 0), tile_near(2.18, -1.72))
  panes[0].begin_drag([duck])
  expect panes.all(pane => pane.sees(duck) != :duck) and tab.count(css(".fate")) == 0
  expect tab.texts(css(".verdict")) == List<Text>.filled(3, in_step)
  expect counter(tab) == "Frame 0 of 340" and pin_frames(tab) == [49.0, 33.0, 49.0]
  is_kept = each(true, false)
  if not is_kept { tab.press("escape") }
  tab.pointer_up()
  expect counter(tab) == if is_kept { "Frame 0 of 205" } else { "Frame 0 of 340" }
  expect pin_frames(tab) == [49.0, 33.0, 49.0]
  expect panes.all(pane => (pane.sees(duck) == :duck) != is_kept)
}

// A few dollops in a small loop, some of which land later.
fn drawn_scene(seed: Int) -> Scene {
  placed = Elastic { x: 49, y: 146, stretch: 28 }
  tiles = tiles_within(placed.center(), 2.0)
  var rng = random.new(seed), made = Scene { elastic: placed }
  for i in 0..3 {
    made.mess.add(Pour {
      tile: tiles[rng.below(tiles.size)],
      item: [Item.water, :toothpaste, :duck, :tap][(seed + i) % 4],
      frame: [0, 20, 100][rng.below(3)],
    })
  }

  made
}

test "no stroke moves the panes or the timeline, or says what's false of the mess that it makes" {
  set_time_limit(240s)
  opened = drawn_scene(each(0..4))
  tab = open_slowly("/#{link.write(opened)}")
  tab.resize(900, 640)
  start = opened.mess.pours[0].tile.center()
  strokes: List<(Tool, List<Vector>)> = [
    (:sponge, [start]),
    (:sponge, opened.mess.pours.map(pour => pour.tile.center())),
    (:pour(:tap), [start]),
    (:pour(:water), [start, just_outside]),
  ]
  for (thing, path) in strokes {
    // The sponge winds this back, and anything else is poured in the replay's last frame.
    tab.type("Frame", tab.attribute("Frame", "max") else panic("the slider has an end"))
    tab.click(thing.label())
    frame = frame_of(tab)
    pane = panes_at(tab, frame)[1]
    (layout, count) = (layout_of(tab), counter(tab))
    pane.begin_drag(path)
    expect layout_of(tab) == layout
    wait(200ms)  // A big mess shows its sign first.
    expect layout_of(tab) == layout and counter(tab) == count
    expect tab.count(css(".hint")) == 0
    verdicts = tab.texts(css(".verdict"))
    tab.pointer_up()
    wait(200ms)

    made = scene_in(tab)
    whole = replay_of(made)
    expect made != opened
    for number, twin in whole.twins {
      if twin.parting_by(frame) is some(parting) {
        expect verdicts[number] == captions.what_happened(parting)
      } else {
        expect verdicts[number] == in_step
      }
    }

    tab.click("Undo")
  }
}

test "a stroke that's canceled among twins leaves the whole replay as it was" {
  set_time_limit(120s)
  home = tap_and_duck.looped()[0]
  home.tab.click("Sponge")
  home.begin_drag([tap_and_duck.duck])
  expect home.tab.count(css(".fate")) == 0 and home.tab.count(css(".hint")) == 0
  home.tab.press("escape")
  home.tab.pointer_up()
  expect home.tab.count(css(".fate")) == 4
  expect home.tab.texts(css(".counter")) == ["Frame 0 of {tap_and_duck.expected().last_frame()}"]
}

test "sponging up the only dollop from a twin's pane keeps the pins until the lift, and the twins" {
  set_time_limit(120s)
  tab = open_slowly("/#{the_tap}")
  tab.click("Sponge")
  panes_at(tab, 0)[3].begin_drag([tap_spot])
  expect counter(tab) == "Frame 0 of 201" and pin_frames(tab) == [35.0, 35.0, 91.0]
  tab.pointer_up()
  expect tab.address() == "/#mess_49.146.28" and tab.count(css("canvas.floor")) == 4
  expect counter(tab) == "Frame 0 of 0"
  expect tab.texts(css(".verdict"))
    == List.filled(3, "In step to the end. Nothing reached a tile that differs.")
  tab.click("Undo")
  expect tab.address() == "/#{the_tap}" and pin_frames(tab) == [35.0, 35.0, 91.0]
}
