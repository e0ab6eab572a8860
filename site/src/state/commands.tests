import test_tabs { css, wait }
import ../trying { open_scene }
import ../vector { Vector }

with test_tabs

test "whatever is asked for among twins, the sponge is put down or the mess stays wound back" {
  set_time_limit(300s)
  tab = open_scene([(:water, Vector {})], Elastic { x: 0, y: 0, stretch: 15 })
  tab.resize(390, 740)
  asked: List<Command?> = [:widen, :tighten, :undo, :redo, :play, :restart, :share, none]
  for command in asked {
    tab.click("Sponge")
    if command is some(chosen) { tab.click(chosen.label) } else { tab.type("Frame", "9") }
    wait(1.2s)
    is_held = tab.attribute("Sponge", "aria-pressed") == "true"
    expect is_held == (tab.value("Frame") == "0")
    expect not is_held or tab.is_enabled("Play")
  }
}
