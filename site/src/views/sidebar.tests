import test_tabs { css }
import ../messes { the_puddle, the_tap }
import ../trying { open_scene, open_slowly }
import ../vector { Vector }

with test_tabs

test "each width gets one row, and a new mess starts a new table" {
  set_time_limit(120s)
  tab = open_slowly("/")
  tab.click("Loop this one")
  expect tab.is_disabled("Tighten")

  // One notch wider still parts at frame 29, so this takes two.
  tab.click("Widen")
  tab.click("Undo")
  expect tab.texts(css(".trials tbody tr")) == ["56 8 tiles frame 29", "125 16 tiles frame 85"]
  expect tab.texts(css(".current")) == ["56"]
  tab.click("Ready-made messes")
  tab.click("The paper fuse")
  expect tab.count(css(".trials tbody tr")) == 1
}

test "Widen says why, when it leaves the loop as it is" {
  set_time_limit(120s)
  tab = open_scene([(:tap, Vector { x: 108.0 })], Elastic { x: 990, y: 0, stretch: 110 })
  tab.click("Widen")
  expect tab.has_text(css(".toast"), "These twins agree for longer than the widest loop's would.")
  expect tab.count(css(".trials tbody tr")) == 1 and tab.is_disabled("Undo")
}

test "a place whose loop would hold one more tile than yours isn't a twin" {
  set_time_limit(120s)
  tab = open_slowly("/#{the_tap}")
  expect tab.texts(css("figcaption small"))
    == ["10 tiles away, turned 324°", "10 tiles away, turned 36°", "12 tiles away, turned 36°"]
  expect tab.texts(css(".trials tbody tr")) == ["29 10 tiles frame 35"]
  tab.type("Frame", "99")
  expect tab.texts(css(".verdict")).map(verdict => Text(verdict.cut(':').0))
    == ["Frame 35", "Frame 35", "Frame 91"]
}

test "the sidebar and How it works say that the elastic stretches for what's poured" {
  set_time_limit(120s)
  tab = open_slowly("/#{the_puddle}")
  expect tab.texts(css(".legend"))[1]
    == "Pour in any pane to add to all four. The elastic stretches to hold it."
  tab.click("How it works")
  expect tab.has_text(css("dialog"), "If you pour outside the elastic, it stretches just enough")
}
