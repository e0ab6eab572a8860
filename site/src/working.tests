// The sign that's shown before a long wait.
import test_tabs { BrowserTab, becomes_true, css, wait }
import ./link
import ./messes { loop_center, scene_of, the_puddle }
import ./samples { Sample }
import ./spills/mess { Item, Pour }
import ./state/commands { Command }
import ./tiling/survey { tiles_within }
import ./trying { Screen, home_pane, open_slowly, panes_at }
import ./vector { Vector }

with test_tabs

// Adds a dollop to a link on each of the 100 nearest tiles that are outside a loop of 2.8.
fn ringed(fragment: Str, item: Item) -> Text {
  var made = scene_of(fragment)
  outside =
    tiles_within(loop_center, 9.0).filter(tile => tile.center().distance_to(loop_center) > 2.9)
  for tile in outside.sorted_by(tile => tile.center().distance_to(loop_center))[..100] {
    made.mess.add(Pour { tile, item })
  }

  link.write(made)
}

fn is_working(tab: BrowserTab) -> Bool { tab.is_visible("Working…") }

// Each long wait changes the mess, the loop or the twins.
fn outcome_in(tab: BrowserTab) -> (Text, List<Text>) {
  (tab.address(), tab.texts(css("figcaption small")))
}

// The sign is up while the work is still to do, and gone once that's done.
fn expect_sign(tab: BrowserTab) {
  before = outcome_in(tab)
  expect is_working(tab)
  wait(400ms)
  expect not is_working(tab) and outcome_in(tab) != before
}

test "Widen in a big mess shows the sign first, and then goes to the widest loop, as one step" {
  set_time_limit(240s)
  fragment = ringed(the_puddle, :water)
  tab = open_slowly("/#{fragment}")
  wait(1s)
  tab.click("Widen")
  expect_sign(tab)
  expect tab.address() == "/#{fragment.replace("49.146.28", "49.146.120")}"
  tab.click("Undo")
  expect_sign(tab)
  expect tab.address() == "/#{fragment}" and tab.is_disabled("Undo")
}

test "no ready-made mess shows the sign, when it's opened, widened or undone" {
  set_time_limit(120s)
  tab = open_slowly("/")
  tab.click("Ready-made messes")
  for button in [Sample.all[each(0..Sample.all.size)].title, "Widen", "Undo"] {
    before = tab.address()
    tab.click(button)
    expect not is_working(tab) and tab.address() != before
  }
}

// A big mess that's quick to film, since its water is dammed in. Its duck lands in frame 20.
fn dammed(band: Str) -> Text { ringed("mess_{band}_0.2.0.2.-5_5.0.0.2.7.20", :toothpaste) }

// Opens that mess on a small screen, and waits at its top.
fn open_dammed(band: Str) -> BrowserTab {
  tab = open_slowly("/#{dammed(band)}")
  tab.resize(900, 640)
  wait(400ms)
  tab.click("Pause")
  tab
}

test "a link to a big mess shows the sign, whether it's opened or pasted" {
  set_time_limit(120s)
  address = "/#{dammed("49.146.28")}"
  is_pasted = each(false, true)
  tab = open_slowly(if is_pasted { "/" } else { address })
  if is_pasted { tab.visit(address) }
  expect_sign(tab)
  expect tab.address() == address and tab.count(css("canvas.floor")) == 4
}

test "each button and key that plays a big mess afresh shows the sign" {
  set_time_limit(240s)
  tab = open_dammed("off")
  by_key = each(false, true)
  steps: List<(Command, Bool)> = [
    (:all_at_once, false),
    (:undo, true),
    (:find_twins, true),
    (:undo, true),
    (:redo, true),
    (:all_at_once, true),
    (:widen, true),
    (:tighten, true),
    (:take_off, false),
    (:undo, true),
    (:mop_up, false),
    (:undo, true),
  ]
  for (command, is_slow) in steps {
    if by_key and not command.keys.is_empty() {
      tab.press(command.keys.replace("mod", "ctrl"))
    } else {
      tab.click(command.label)
    }

    if is_slow { expect_sign(tab) } else { expect not is_working(tab) }
  }
}

type Ending = lift | second_finger | incoming_call | shelf | scrub | shortcut

test "a stroke in a big mess shows the sign when it stretches the elastic, and however it ends" {
  set_time_limit(240s)
  tab = open_dammed("49.146.28")
  pane = panes_at(tab, 0)[0]
  tab.click("Bath oil")
  pane.touch(loop_center)
  pane.slide_to(loop_center + Vector { x: 1.5 })
  expect not is_working(tab)
  pane.slide_to(loop_center + Vector { x: 7.5 })
  expect_sign(tab)
  match Ending.all[each(0..Ending.all.size)] {
    :lift => tab.finger_up()
    :second_finger => pane.touch(loop_center, finger: 2)
    :incoming_call => tab.cancel_touch()
    :shelf => tab.click("Move")
    :scrub => tab.type("Frame", "5")
    :shortcut => tab.press("p")
  }

  expect_sign(tab)
}

test "the elastic, the sponge and the keys show the sign in a big mess" {
  set_time_limit(120s)
  tab = open_dammed("off")
  for thing in ["Hair elastic", "Sponge"] {
    tab.click(thing)
    tab.click(home_pane)
    expect_sign(tab)
  }

  tab.click("Bath oil")
  for key in ["enter", "space"] {
    tab.press_in(home_pane, key)
    expect_sign(tab)
  }
}

test "a big mess shows no sign for what's quick" {
  set_time_limit(120s)
  tab = open_dammed("off")
  for target in ["Bath oil", home_pane, "Play", "Sponge", home_pane, "From the top"] {
    tab.click(target)
    expect not is_working(tab)
  }
}

// A stretching drag, a click, a stroke that's taken back, and some keys.
fn make_changes(pane: Screen, after_each: fn()) {
  tab = pane.tab
  for path in [[2.0, 4.0, 6.0], [-1.0, -1.0, -1.0], [0.0, -5.0, -7.0]] {
    tab.click("Bath oil")
    pane.begin_drag(path.map(x => loop_center + Vector { x }))
    after_each()
    if path[0] == 0.0 { tab.press("escape") }
    tab.pointer_up()
    after_each()
  }

  for key in ["ctrl+z", "ctrl+shift+z", "f", "ctrl+z", "a"] {
    tab.press(key)
    after_each()
  }
}

test "what's done while the sign goes up is done in order, just as if it had waited" {
  set_time_limit(240s)
  var outcomes = List<(Text, List<Text>)>()
  for gap in [0s, 400ms] {
    tab = open_dammed("49.146.28")
    pane = panes_at(tab, 0)[0]

    // The camera stays where it's put, so that both runs aim at the same tiles.
    tab.scroll_by(home_pane, 0.0, 0.0)
    make_changes(pane, () => wait(gap))
    expect becomes_true(10s, () => not is_working(tab))
    outcomes.push(outcome_in(tab))
    tab.close()
  }

  expect outcomes[0] == outcomes[1] and outcomes[0].0.contains("_3.")
}
