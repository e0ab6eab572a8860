// Pouring outside the elastic, through the page.
import test_tabs { BrowserTab, css, wait }
import ./camera { Camera }
import ./messes { just_outside, loop_center, on_the_rim, the_puddle, the_tap, water_then_tap }
import ./spills/mess { max_pours }
import ./tiling/survey { tiles_along }
import ./trying {
  Screen, counter, frames_in, in_step, open_slowly, panes_at, pin_frames, scene_in, scrubbed_to,
  tile_near, times_said,
}
import ./twins/elastic { Elastic }
import ./vector { Vector }

with test_tabs

const with_oil = "mess_49.146.38_6.2.0.2.-5_3.0.0.3.7.60"
const out_of_reach = Vector { x: 17.75, y: 14.58 }

fn elastic_in(tab: BrowserTab) -> Elastic { scene_in(tab).elastic else panic("it's looped") }

// Whether each pane draws the elastic with this radius. It's looked for where no pin stands.
fn show_elastic(panes: [Screen], radius: F64) -> Bool {
  panes.all(pane => pane.sees(loop_center + Vector.toward(2.6) * radius) == :elastic)
}

test "oil outside the elastic stretches it, from any pane, as one step that waits at its frame" {
  set_time_limit(120s)
  panes = scrubbed_to(the_tap, 60)
  tab = panes[0].tab
  expect tab.texts(css(".current")) == ["29"] and show_elastic(panes, 2.8)
  tab.click("Bath oil")
  panes[each(0, 3)].begin_drag([just_outside])
  expect panes.all(pane => pane.shows_beside(just_outside, :oil)) and show_elastic(panes, 3.8)
  expect tab.address() == "/#{the_tap}" and counter(tab) == "Frame 60 of 201"
  tab.pointer_up()
  expect tab.address() == "/#{with_oil}" and tab.texts(css(".current")) == ["56"]
  expect panes_at(tab, 60).all(pane => pane.shows_beside(just_outside, :oil))
  expect counter(tab) == "Frame 60 of 201" and pin_frames(tab) == [35.0, 35.0, 91.0]
  expect tab.count(css(".toast")) == 0

  tab.click("Undo")
  expect tab.address() == "/#{the_tap}" and tab.is_disabled("Undo")
  expect show_elastic(panes_at(tab, 60), 2.8) and counter(tab) == "Frame 60 of 201"
  tab.click("Redo")
  wait(1s)
  expect tab.address() == "/#{with_oil}" and counter(tab) == "Frame 60 of 201"
}

test "a drag goes on stretching the elastic, and Escape takes both back" {
  set_time_limit(120s)
  panes = scrubbed_to(the_tap, 60)
  (tab, from, to) = (panes[0].tab, Vector { x: 5.9, y: 16.2 }, Vector { x: 6.01, y: 18.13 })
  dam = tiles_along(from, to).map(tile => tile.center())
  tab.click("Toothpaste")
  before = tab.screen()
  (moves, is_kept) = each((1, true), (6, false))
  panes[0].begin_drag(List.filled_by(moves + 1, i => from.part_way_to(to, F64(i) / F64(moves))))
  expect dam.size == 5 and dam.all(spot => spot.distance_to(loop_center) <= 3.7)
  expect show_elastic(panes, 3.7)
  expect panes.all(pane => dam.all(spot => pane.shows_beside(spot, :toothpaste)))
  if is_kept {
    tab.pointer_up()
    expect frames_in(tab) == [0, 60, 60, 60, 60, 60]
      and tab.address().starts_with("/#mess_49.146.37_")
    tab.click("Undo")
  } else {
    tab.press("escape")
    tab.pointer_up()
    expect tab.screen() == before
  }

  expect tab.address() == "/#{the_tap}" and tab.is_disabled("Undo")
  settled = panes_at(tab, 60)
  expect show_elastic(settled, 2.8)
    and settled.all(pane => not pane.shows_beside(dam[0], :toothpaste))
}

test "a replay that has run to its end plays on from there, with what's poured outside" {
  set_time_limit(120s)
  tab = open_slowly("/#{the_puddle}")
  wait(5s)
  home = panes_at(tab, 34)[0]
  expect counter(tab) == "Frame 34 of 34" and tab.count(css(".hint")) == 1
  tab.click("Water")
  home.begin_drag([just_outside])

  // How it ends isn't known until the pointer lifts.
  expect tab.texts(css(".verdict")) == List<Text>.filled(3, in_step)
  expect tab.count(css(".hint")) == 0
  tab.pointer_up()
  expect tab.address() == "/#mess_49.146.38_0.2.0.2.-5_0.0.0.3.7.34"
  expect counter(tab) == "Frame 34 of 80" and pin_frames(tab) == [48.0, 48.0, 48.0]
  wait(5s)
  expect counter(tab) == "Frame 80 of 80"
}

test "a dollop that was left out is played once the elastic has stretched round it" {
  set_time_limit(120s)
  (fragment, duck) = ("{the_tap}_5.3.0.-6.-6", Vector { x: 4.8, y: 17.84 })
  left_out = "This leaves out 1 dollop beyond the elastic."
  home = scrubbed_to(fragment, 60)[0]
  tab = home.tab
  home.use("Paper", [duck])
  expect counter(tab) == "Frame 60 of 201"
  tab.click("Sponge")
  panes_at(tab, 0)[0].use("Sponge", [duck])
  expect tab.address() == "/#{fragment}"
    and tab.is_disabled("Undo")
    and tab.count(css(".toast")) == 0

  tab.type("Frame", "60")
  panes_at(tab, 60)[0].use("Bath oil", [on_the_rim])
  expect elastic_in(tab).stretch == 30 and tab.is_visible(left_out) and tab.count(css(".fate")) == 0
  tab.click("Undo")
  panes_at(tab, 60)[0].begin_drag([just_outside])
  expect not tab.is_visible(left_out) and tab.count(css(".fate")) == 4
  tab.pointer_up()
  expect elastic_in(tab).stretch == 38 and not tab.is_visible(left_out)
  expect counter(tab) == "Frame 60 of 300"
  tab.type("Frame", "0")
  expect panes_at(tab, 0).all(pane => pane.sees(duck) == :duck)
}

test "a drag to the elastic's limit takes each pane to new twins, which Escape puts back" {
  set_time_limit(120s)
  panes = scrubbed_to(the_tap, 60)
  tab = panes[0].tab
  tab.resize(1600, 800)
  tab.click("Toothpaste")
  (before, near_twins) = (tab.screen(), tab.texts(css("figcaption small")))
  far = tile_near(15.5, 14.6)
  panes[1].begin_drag([just_outside, far, out_of_reach])
  far_twins = tab.texts(css("figcaption small"))
  expect far_twins != near_twins and panes.all(pane => pane.sees(far) == :toothpaste)
  expect tab.count(css(".toast")) == 1
  if each(true, false) {
    tab.press("escape")
    tab.pointer_up()
    wait(10s)  // The toast goes.
    expect tab.screen() == before
    return
  }

  tab.pointer_up()
  made = scene_in(tab)
  path = tiles_along(just_outside, far) + tiles_along(far, out_of_reach)[1..]
  reached = path.filter(tile => tile.center().distance_to(loop_center) <= 12.0)
  expect reached.size < path.size and made.mess.pours[1..].map(pour => pour.tile) == reached
  expect elastic_in(tab).held_part(made.mess) == made.mess.pours
  expect tab.texts(css("figcaption small")) == far_twins
  tab.reload()
  expect tab.texts(css("figcaption small")) == far_twins
}

test "nothing is poured where the elastic can't reach, and the page says so once a stroke" {
  set_time_limit(120s)
  home = scrubbed_to(the_tap, 60)[0]
  home.tab.resize(1600, 800)
  home.use("Water", [out_of_reach, out_of_reach + Vector { y: each(0.0, 3.0) }])
  expect home.tab.count(css(".toast")) == 1
  expect home.tab.has_text(css(".toast"), "The elastic won't stretch that far.")
  expect home.tab.address() == "/#{the_tap}" and home.tab.is_disabled("Undo")
  expect counter(home.tab) == "Frame 60 of 201"
}

test "a twin that's shown as it lies doesn't turn under the stroke that replaces it" {
  set_time_limit(120s)
  panes = scrubbed_to(the_tap, 60)
  tab = panes[0].tab
  tab.click("Turn twins to face my way")
  wait(1s)
  expect tab.texts(css("figcaption small"))[0].ends_with("turned 324°")
  turned = Screen {
    ..panes[1],
    camera: Camera { ..panes[1].camera, angle: F64(-324).to_radians() },
  }

  (from, to) = (tile_near(10.6, 14.6), tile_near(10.6, 16.6))
  tab.click("Toothpaste")
  turned.begin_drag([from, to])
  expect not tab.texts(css("figcaption small"))[0].ends_with("turned 324°")
  expect turned.sees(from) == :toothpaste
  tab.pointer_up()
  made = scene_in(tab)
  expect made.mess.pours[1..].map(pour => pour.tile) == tiles_along(from, to)
}

test "the keys stretch the elastic from any pane, and keep their aim" {
  set_time_limit(120s)
  tab = open_slowly("/#mess_49.146.15_5.2.0.2.-5")
  tab.resize(390, 700)
  pane = panes_at(tab, 0)[each(0, 2)]
  tab.click("Bath oil")
  tab.focus(pane.target)
  for _ in 0..15 { tab.press("right") }
  tab.press("enter")
  tab.key_down("space")
  for _ in 0..3 { tab.press("right") }
  tab.key_up("space")
  (from, to) = (loop_center + Vector { x: 6.0 }, loop_center + Vector { x: 7.2 })
  made = scene_in(tab)
  trail = tiles_along(from, to)
  expect made.mess.pours[1..].map(pour => pour.tile) == [trail[0]] + trail
  expect elastic_in(tab).held_part(made.mess) == made.mess.pours
}

test "a pinch that begins outside the elastic stretches nothing, even after frame 360" {
  set_time_limit(120s)
  home = scrubbed_to(water_then_tap, 400)[0]
  home.tab.click("Duck")
  home.touch(just_outside)
  expect counter(home.tab) == "Frame 360 of 517" and home.tab.count(css(".fate")) == 4
  home.touch(loop_center, finger: 2)
  expect counter(home.tab) == "Frame 400 of 517" and home.tab.count(css(".fate")) == 0
  expect home.tab.address() == "/#{water_then_tap}" and home.tab.is_disabled("Undo")
  expect home.tab.texts(css(".current")) == ["29"]
}

test "toothpaste displaces a duck that was left out, without a word, and Undo leaves it out again" {
  set_time_limit(120s)
  fragment = "{the_tap}_5.3.0.-6.-6"
  tab = open_slowly("/#{fragment}")
  tab.click("Pause")
  panes_at(tab, 0)[0].use("Toothpaste", [Vector { x: 4.8, y: 17.84 }])
  expect tab.address() == "/#mess_49.146.33_6.2.0.2.-5_1.3.0.-6.-6"
  expect tab.count(css(".toast")) == 0 and tab.count(css(".note"), showing: "This leaves out") == 0
  tab.click("Undo")
  expect tab.address() == "/#{fragment}"
  expect tab.is_visible("This leaves out 1 dollop beyond the elastic.")
}

test "a full mess refuses a liquid on toothpaste aloud, unless that toothpaste is left out" {
  set_time_limit(120s)
  (stretch, messages) = each((38, 1), (28, 0))
  fragment = "mess_49.146.{stretch}_1.0.0.3.7" + "_3.2.0.2.-5.1".repeat(max_pours - 1)
  tab = open_slowly("/#{fragment}")
  wait(400ms)  // A big mess shows its sign first.
  tab.click("Pause")
  tab.type("Frame", "0")
  panes_at(tab, 0)[0].use("Water", [just_outside])
  expect tab.address() == "/#{fragment}" and tab.count(css(".toast")) == messages
  expect times_said(tab, "A mess can have 250 dollops.") == messages
}
