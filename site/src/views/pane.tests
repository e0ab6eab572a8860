import test_tabs { BrowserTab, css }
import ../trying { open_scene }

with test_tabs

const home = css("[aria-label='Your spot']")

// The camera opens midway between them.
fn tap_and_duck() -> BrowserTab {
  open_scene([(:tap, Vector { x: -1.5, y: -1.5 }), (:duck, Vector { x: 1.5, y: 1.5 })])
}

fn aim(tab: BrowserTab, arrow: Str, presses: Int) {
  for _ in 0..presses { tab.press(arrow) }
}

test "the keys can loop just part of a mess" {
  set_time_limit(120s)
  tab = tap_and_duck()
  tab.press_in("Hair elastic", "enter")
  tab.focus(home)
  tab.key_down("space")
  aim(tab, "right", 7)
  aim(tab, "down", 7)
  tab.key_up("space")
  expect tab.texts(css(".note")) == ["This leaves out 1 dollop beyond the elastic."]
}
