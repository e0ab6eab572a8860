import test_tabs { css, wait }
import ../messes { the_tap, timed_mess }
import ../trying { counter, open_scene, open_slowly }
import ../vector { Vector }

with test_tabs

test "whatever is asked for among twins, the sponge is put down or the mess stays wound back" {
  set_time_limit(300s)
  tab = open_scene([(:water, Vector {})], Elastic { x: 0, y: 0, stretch: 15 })
  tab.resize(390, 740)
  asked: List<Command?> = [:widen, :tighten, :undo, :redo, :play, :restart, :share, none]
  for command in asked {
    tab.click("Sponge")
    if command is some(chosen) { tab.click(chosen.label) } else { tab.type("Frame", "9") }
    wait(1.2s)
    is_held = tab.attribute("Sponge", "aria-pressed") == "true"
    expect is_held == (tab.value("Frame") == "0")
    expect not is_held or tab.is_enabled("Play")
  }
}

test "All at once lights every duck in frame 8, is then disabled, and is one step to undo" {
  set_time_limit(120s)
  tab = open_slowly("/#{timed_mess}")
  tab.click("All at once")
  expect "{tab.address()}.100" == "/#{timed_mess}" and tab.is_disabled("All at once")
  tab.type("Frame", "7")
  expect not tab.texts(css(".fate")).has("Duck on fire")
  tab.type("Frame", "8")
  expect tab.texts(css(".fate")) == List.filled(4, "Duck on fire")
  expect counter(tab) == "Frame 8 of 240"
  tab.click("Undo")
  expect tab.address() == "/#{timed_mess}" and counter(tab) == "Frame 0 of 340"
  expect tab.is_disabled("Undo") and tab.is_enabled("All at once")
}

test "All at once lets a later duck displace the tap on its tile, without a word" {
  set_time_limit(120s)
  fragment = "{the_tap}_5.2.0.2.-5.100"
  tab = open_slowly("/#{fragment}")
  tab.click("All at once")
  expect tab.address() == "/#mess_49.146.28_5.2.0.2.-5" and tab.count(css(".toast")) == 0
  expect counter(tab) == "Frame 0 of 0"
  expect tab.texts(css(".fate")) == List.filled(4, "Duck aground")
  tab.click("Undo")
  expect tab.address() == "/#{fragment}" and counter(tab) == "Frame 0 of 201"
}
