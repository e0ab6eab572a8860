import test_tabs { css }
import ../trying { clean_floor }
import ../vector { Vector }

with test_tabs

test "a fuse that's drawn from a candle, over a dam and a duck, leaves them all" {
  set_time_limit(120s)
  floor = clean_floor()
  candle = Vector { x: -3.0, y: 0.3 }
  floor.use("Candle", [candle])
  floor.use("Toothpaste", [Vector { y: -2.0 }, Vector { y: 2.0 }])
  floor.use("Duck", [Vector { x: 2.0, y: 0.3 }])
  floor.use("Paper", [candle, Vector { x: 3.0, y: 0.3 }])
  expect floor.items()
    == [Item.candle] + List.filled(5, Item.toothpaste) + [Item.duck] + List.filled(7, Item.paper)
  expect floor.tab.count(css(".toast")) == 0
}
