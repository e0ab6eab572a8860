// The sign that's shown before a long wait.
import test_tabs { BrowserTab, css, wait }
import ./link
import ./samples { Sample }
import ./spills/mess { Item, Pour }
import ./tiling/survey { tiles_within }
import ./trying { open_slowly }
import ./vector { Vector }

with test_tabs

const center = Vector { x: 4.9, y: 14.6 }

// Adds a dollop to a link on each of the 100 nearest tiles that are outside a loop of 2.8.
fn ringed(fragment: Str, item: Item) -> Text {
  var made = link.parse(fragment) else panic("it's a whole link")
  outside = tiles_within(center, 9.0).filter(tile => tile.center().distance_to(center) > 2.9)
  for tile in outside.sorted_by(tile => tile.center().distance_to(center))[..100] {
    made.mess.add(Pour { tile, item })
  }

  link.write(made)
}

fn is_working(tab: BrowserTab) -> Bool { tab.is_visible("Working…") }

// The sign has to be up for a whole frame, which the browser then shows throughout the wait.
// `outcome` reads something that the work changes.
fn expect_sign(tab: BrowserTab, outcome: fn() -> Text) {
  before = outcome()
  expect is_working(tab)
  wait(200ms)
  expect is_working(tab) and outcome() == before
  wait(200ms)
  expect not is_working(tab) and outcome() != before
}

test "Widen in a big mess shows the sign first, and then does what it always did" {
  set_time_limit(240s)
  fragment = ringed("mess_49.146.28_0.2.0.2.-5", :water)
  tab = open_slowly("/#{fragment}")
  wait(1s)
  tab.click("Widen")
  expect_sign(tab, () => tab.address())
  expect tab.address() == "/#{fragment.replace("49.146.28", "49.146.120")}"
  tab.click("Undo")
  expect_sign(tab, () => tab.address())
  expect tab.address() == "/#{fragment}" and tab.is_disabled("Undo")
}

test "no ready-made mess shows the sign, when it's opened, widened or undone" {
  set_time_limit(120s)
  tab = open_slowly("/")
  tab.click("Ready-made messes")
  for button in [Sample.all[each(0..Sample.all.size)].title, "Widen", "Undo"] {
    before = tab.address()
    tab.click(button)
    expect not is_working(tab) and tab.address() != before
  }
}
