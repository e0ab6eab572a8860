import ../tiling/survey { tile_at }
import ../vector { Vector }

fn piled(items: [Item]) -> Stuff {
  var stuff = Stuff {}
  for item in items { stuff = with_item(stuff, item) }
  stuff
}

test "a mess forgets only the pours that have left no trace" (items: List<Item>) {
  poured = items.first_items(max_pours)
  tile = tile_at(Vector {})
  var mess = Mess()
  for item in poured { mess.add(Pour { tile, item }) }
  expect piled(mess.pours.map(pour => pour.item)) == piled(poured)
}

test "liquids add up, solids take turns, and toothpaste keeps its tile to itself" {
  expect piled([:water, :candle, :water, :duck, :oil])
    == Stuff { water: 24_000, oil: 5000, ducks: 1 }
  expect piled([:water, :duck, :toothpaste, :oil]) == Stuff { fixture: :toothpaste }
}
