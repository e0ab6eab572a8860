import test_tabs { BrowserTab, css }
import ../camera { Camera }
import ../messes { tap_spot }
import ../tool { shelf }
import ../trying { Screen, home_pane, open_floor, open_scene }

with test_tabs

// The camera opens midway between the tap and the duck.
fn open_diagonal_pair() -> BrowserTab {
  open_scene([(:tap, Vector { x: -1.5, y: -1.5 }), (:duck, Vector { x: 1.5, y: 1.5 })])
}

fn aim(tab: BrowserTab, arrow: Str, presses: Int) {
  for _ in 0..presses { tab.press(arrow) }
}

test "the keys can loop just part of a mess" {
  set_time_limit(120s)
  tab = open_diagonal_pair()
  tab.press_in("Hair elastic", "enter")
  tab.focus(home_pane)
  tab.key_down("space")
  aim(tab, "right", 7)
  aim(tab, "down", 7)
  tab.key_up("space")
  expect tab.texts(css(".note")) == ["This leaves out 1 dollop beyond the elastic."]
}

test "the keys make just what the pointer does, of a drag with anything on the shelf" {
  set_time_limit(480s)
  (by_pointer, by_keys) = (open_diagonal_pair(), open_diagonal_pair())
  by_keys.resize(390, 500)  // Each arrow repaints the floor, and a small one is quicker.
  (opened, start) = (by_keys.address(), Vector { x: 0.1, y: -0.1 })
  floor = Screen { tab: by_pointer, target: home_pane, camera: Camera { center: start } }
  for thing in shelf.filter(thing => thing is not :hand) {
    floor.use(thing.label(), [start, start + Vector { x: 1.6 }, start + Vector { x: 1.6, y: 2.8 }])
    by_keys.press_in(thing.label(), "enter")
    by_keys.focus(home_pane)
    by_keys.key_down("space")
    aim(by_keys, "right", 4)
    aim(by_keys, "down", 7)
    by_keys.key_up("space")
    expect by_keys.address() == by_pointer.address() and by_keys.address() != opened
    for tab in [by_pointer, by_keys] { tab.visit(opened) }
  }
}

test "a drag by the keys is kept, if the focus leaves or the pointer takes over" {
  set_time_limit(120s)
  tab = open_diagonal_pair()
  opened = tab.address()
  tab.focus(home_pane)
  tab.key_down("space")
  aim(tab, "left", 4)
  if each(true, false) { tab.press("tab") } else { tab.right_click(home_pane) }
  expect tab.address().starts_with("{opened}_0.")
  tab.key_up("space")
  tab.click("Undo")
  expect tab.address() == opened
}

test "a drag with Shift held slides the floor, and pours nothing" {
  set_time_limit(120s)
  floor = open_floor("mess_off_5.2.0.2.-5")
  (tab, slid_to) = (floor.tab, tap_spot + Vector { x: 3.0 })
  expect floor.sees(tap_spot) == :duck and floor.is_bare(slid_to)
  tab.click("Water")
  tab.key_down("shift")
  floor.begin_drag([tap_spot, slid_to])
  tab.pointer_up()
  tab.key_up("shift")
  expect floor.sees(slid_to) == :duck and floor.is_bare(tap_spot)
  expect tab.address() == "/#mess_off_5.2.0.2.-5" and tab.is_disabled("Undo")
}
