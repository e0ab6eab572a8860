import test_tabs { css, wait }
import ../trying { open_slowly }

with test_tabs

test "a copied link, or a reload, shows the same twins and the same partings" {
  set_time_limit(120s)
  tab = open_slowly("/")
  tab.click("Ready-made messes")
  tab.click("The paper fuse")
  tab.type("Frame", "99")
  captions = tab.texts(css("figcaption"))
  tab.click("Copy link")
  wait(400ms)
  expect tab.copied() is some(copied) and copied.ends_with(tab.address())
  tab.reload()
  tab.type("Frame", "99")
  expect captions.size == 4 and tab.texts(css("figcaption")) == captions
  expect tab.is_disabled("Undo")
}

test "a damaged link says so, and shows the welcome" {
  set_time_limit(120s)
  tab = open_slowly("/#mess_1.2")
  expect tab.has_text(css(".toast"), "That link is damaged")
  expect tab.is_visible("Loop this one")
}
