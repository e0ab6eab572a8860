import random
import test_tabs { BrowserTab, css, wait }
import ../spills/mess { Item }
import ../trying { home_pane, open_slowly }

with test_tabs

test "a copied link, or a reload, shows the same twins and the same partings" {
  set_time_limit(120s)
  tab = open_slowly("/")
  tab.click("Ready-made messes")
  tab.click("The paper fuse")
  tab.type("Frame", "99")
  captions = tab.texts(css("figcaption"))
  tab.click("Copy link")
  wait(400ms)
  expect tab.copied() is some(copied) and copied.ends_with(tab.address())
  tab.reload()
  tab.type("Frame", "99")
  expect captions.size == 4 and tab.texts(css("figcaption")) == captions
  expect tab.is_disabled("Undo")
}

test "a damaged link says so, and shows the welcome" {
  set_time_limit(120s)
  tab = open_slowly("/#mess_1.2")
  expect tab.has_text(css(".toast"), "That link is damaged")
  expect tab.is_visible("Loop this one")
}

// Presses on the floor, this many pixels from its left edge, and leaves the button down.
fn press_floor(tab: BrowserTab, x: Int) {
  tab.point_at(home_pane, F64(x), 140.0)
  tab.pointer_down()
}

// The scene that a reload would open.
fn kept_by(tab: BrowserTab) -> Scene? {
  link.parse(tab.address().cut('#').1 else return first_scene)
}

test "a reload straight after a quick run of clicks loses none of them" {
  set_time_limit(120s)
  tab = open_slowly("/#mess_off")
  tab.click("Duck")
  for i in 1..=5 {
    wait(200ms)
    press_floor(tab, 100 * i)
    tab.pointer_up()
  }

  tab.reload()
  expect kept_by(tab) is some(kept)
    and kept.mess.pours.map(pour => pour.item) == List.filled(5, Item.duck)
}

test "a first stroke that's taken back doesn't return with a reload" {
  set_time_limit(120s)
  tab = open_slowly("/")
  press_floor(tab, 700)
  wait(400ms)
  tab.press("escape")
  tab.pointer_up()
  wait(400ms)
  tab.reload()
  expect tab.is_visible("Loop this one")
}

type Step = pour | canceled_pour | undo | redo | loop_or_unloop | mop_up

fn take_step(tab: BrowserTab, step: Step, x: Int) {
  match step {
    :pour | :canceled_pour => {
      tab.click("Paper")
      press_floor(tab, x)
      if step == :canceled_pour {
        wait(400ms)
        tab.press("escape")
      }

      tab.pointer_up()
    }
    :undo => tab.press("ctrl+z")
    :redo => tab.press("ctrl+shift+z")
    :loop_or_unloop => tab.press("f")
    :mop_up => if tab.is_enabled("Mop up") { tab.click("Mop up") }
  }
}

test "as soon as any step is over, the address opens the scene that's on the page" {
  set_time_limit(120s)
  tab = open_slowly("/")
  var rng = random.new(each(1, 2, 3))
  for _ in 0..15 {
    take_step(tab, Step.all[rng.below(Step.all.size)], 150 + rng.below(100))
    kept = kept_by(tab) else panic("the page wrote a damaged link")
    if tab.is_enabled("Copy link") {
      tab.click("Copy link")
      expect tab.copied() is some(copied) and copied.ends_with("#{link.write(kept)}")
    } else {
      expect kept.mess.is_empty()
    }
  }
}

test "a flood of steps keeps within the browser's limit, and then the address catches up" {
  set_time_limit(120s)
  tab = open_slowly("/#mess_off_5.0.0.0.0")
  tab.click("Mop up")
  var changes = 0
  for i in 0..41 {
    before = tab.address()
    tab.press(if i % 2 == 0 { "ctrl+z" } else { "ctrl+shift+z" })
    if tab.address() != before { changes += 1 }
  }

  expect changes == 19
  tab.click("Find its twins")
  wait(400ms)
  expect kept_by(tab)?.elastic is not none
}

test "Back returns to a mess that a pasted link replaced" {
  set_time_limit(120s)
  tab = open_slowly("/#mess_off")
  press_floor(tab, 200)
  tab.pointer_up()
  mine = tab.address()
  tab.visit(each("/#mess_off_5.0.0.0.0", "/#damaged"))
  tab.back()
  tab.click("Copy link")
  expect mine.starts_with("/#mess_off_0.")
    and tab.copied() is some(copied)
    and copied.ends_with(mine)
}

test "a link whose frame is outside 0 to 360 is damaged" {
  set_time_limit(120s)
  tab = open_slowly("/#mess_off_0.2.0.0.0.{each(361, -1)}")
  expect tab.has_text(css(".toast"), "That link is damaged")
}

test "a link to a dollop that's over 9,000 tile sides out is damaged" {
  set_time_limit(120s)
  tab = open_slowly(each("/#mess_off_0.0.1.10000.10000", "/#mess_off_0.1.1.1114.-2916"))
  expect tab.has_text(css(".toast"), "That link is damaged, so here's another mess.")
  expect tab.is_visible("Loop this one")
}

test "a link to a dollop that's just within 9,000 tile sides opens, and has three twins" {
  set_time_limit(120s)
  tab = open_slowly("/#mess_off_0.2.0.-2909.-2909")
  tab.click("Find its twins")
  expect tab.count(css(".toast")) == 0 and tab.count(css("canvas.floor")) == 4
}
