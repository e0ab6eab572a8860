import test_tabs { css, wait }
import ../link
import ../scene { Scene }
import ../spills/mess { Item, Pour }
import ../trying { home_pane, open_slowly, twin_pane }
import ../twins/elastic { Elastic }

with test_tabs

// Each tile's clay has its own shade, which shows through a little.
const shades_of_clay = 25

// These things take turns to cover the middle of a loop.
fn heap(items: [Item]) -> Text {
  var made = Scene { elastic: Elastic { x: 15, y: 15, stretch: 50 } }
  for i, tile in (Elastic { x: 15, y: 15, stretch: 20 }).tiles() {
    made.mess.add(Pour { tile, item: items[i % items.size] })
  }

  link.write(made)
}

test "until its pin, a turned twin's pane looks like yours" {
  set_time_limit(120s)
  (fragment, frame): (Text, Int) = each(
    ("mess_15.15.50_0.2.0.0.-1_5.1.1.1.-1_5.1.0.1.0", 18),
    (heap(Item.all), 6),
    (heap([:bath_bomb, :water, :oil, :oil, :oil, :oil, :oil, :oil]), 5),
  )
  tab = open_slowly("/#{fragment}")
  tab.set_reduced_motion(true)
  tab.type("Frame", "{frame}")
  wait(5s)
  expect tab.texts(css("figcaption small"))[0].ends_with("turned 108°")
  expect tab.texts(css(".verdict"))[0].starts_with("In step")
  box = tab.bounding_box(home_pane)
  for i in 0..400 {
    (x, y) = (box.width / 2.0 + F64(i % 20 - 10) * 5.0, box.height / 2.0 + F64(i / 20 - 10) * 5.0)
    (ours, theirs) = (tab.color_at(home_pane, x, y), tab.color_at(twin_pane(0), x, y))
    expect max((ours.r - theirs.r).abs(), (ours.b - theirs.b).abs()) <= shades_of_clay
  }
}
