import test_tabs { css, wait }
import ../messes { candle_spot, timed_mess, unlit_mess }
import ../tap_and_duck { expected, looped }
import ../tiling/survey
import ../trying { counter, frame_of, frames_in, home_pane, open_slowly, panes_at, scrubbed_to }
import ../vector { Vector }

with test_tabs

test "a candle that's put down in a scrubbed replay gets that frame, in each pane, and it waits" {
  set_time_limit(120s)
  panes = scrubbed_to(unlit_mess, 100)
  tab = panes[0].tab
  expect panes.all(pane => pane.sees(candle_spot) != :candle)
  tab.click("Candle")
  panes[0].begin_drag([candle_spot])
  expect panes.all(pane => pane.sees(candle_spot) == :candle)
  tab.pointer_up()
  expect tab.address() == "/#{timed_mess}"
  expect panes_at(tab, 100).all(pane => pane.sees(candle_spot) == :candle)
  expect counter(tab) == "Frame 100 of 340" and tab.is_enabled("Play")
  tab.click("Undo")
  expect tab.address() == "/#{unlit_mess}"
  expect panes_at(tab, 100).all(pane => pane.sees(candle_spot) != :candle)
  expect counter(tab) == "Frame 100 of 240" and tab.is_enabled("Play")
}

test "a whole stroke gets the frame in which it began, and the replay carries on from there" {
  set_time_limit(120s)
  panes = scrubbed_to(timed_mess, 10)
  tab = panes[0].tab
  tab.click("Bath oil")
  tab.click("Play")
  wait(400ms)
  began_at = frame_of(tab)
  panes[0].begin_drag([Vector { x: -1.0, y: -1.0 }])
  wait(1s)
  panes[0].point_at(Vector { x: 1.0, y: -1.0 })
  tab.pointer_up()
  expect began_at > 10 and frame_of(tab) == began_at
  expect frames_in(tab)[..6] == [0, 0, 0, 0, 0, 100] and frames_in(tab).size > 7
  expect frames_in(tab)[6..].all(frame => frame == began_at)
  wait(600ms)
  expect began_at < frame_of(tab) <= began_at + 7
}

test "a replay that has only run to its end carries on with what's poured there" {
  set_time_limit(120s)
  tab = open_slowly("/#mess_49.146.28_0.2.0.2.-5.30")
  expect counter(tab) == "Frame 30 of 64"
  tab.type("Frame", "60")
  tab.click("Play")
  wait(1s)
  tab.click("Tap")
  tab.click(home_pane)
  wait(1s)
  expect frames_in(tab) == [30, 64] and frame_of(tab) > 64
}

test "the sponge winds a replay back to its first dollop, which moves when that's wiped" {
  set_time_limit(120s)
  panes = scrubbed_to("mess_6.-6.31_5.1.0.0.-1.20_4.1.0.1.0.100_5.0.0.5.5", 60)
  tab = panes[0].tab
  expect tab.has_text(css(".note"), "This leaves out 1 dollop")
  tab.click("Sponge")
  expect counter(tab) == "Frame 20 of 100"
  panes[0].begin_drag([survey.tile_on_lines(1, :fat, 0, -1).center()])
  expect counter(tab) == "Frame 20 of 100"
  tab.pointer_up()
  expect counter(tab) == "Frame 100 of 100" and frames_in(tab) == [100, 0]
}

test "the replay stops at its end, and Play starts it again" {
  set_time_limit(120s)
  (tab, last) = (looped()[0].tab, expected().last_frame())
  tab.type("Frame", "{last - 5}")
  tab.click("Play")
  wait(1s)
  expect tab.texts(css(".counter")) == ["Frame {last} of {last}"]
  tab.click("Play")
  expect tab.texts(css(".counter")) == ["Frame 0 of {last}"]
}
