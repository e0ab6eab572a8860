import ../tiling/survey { tile_at }
import ../vector { Vector }

// Nothing has moved yet, so a duck is where it was put, and paper skips it.
fn piled(items: [Item]) -> Stuff {
  var stuff = Stuff {}
  for item in items {
    if item != :paper or stuff.ducks == 0 { stuff = with_item(stuff, item) }
  }

  stuff
}

test "a mess forgets only the pours that have left no trace" (items: List<Item>) {
  poured = items.first_items(max_pours)
  tile = tile_at(Vector {})
  var mess = Mess()
  for item in poured { mess.add(Pour { tile, item }) }
  expect piled(mess.pours.map(pour => pour.item)) == piled(poured)
}

test "liquids add up, solids take turns, and toothpaste keeps its tile to itself" {
  expect piled([:water, :candle, :water, :duck, :oil])
    == Stuff { water: 24_000, oil: 5000, ducks: 1 }
  expect piled([:water, :duck, :toothpaste, :oil]) == Stuff { fixture: :toothpaste }
}

test "paper lies in a puddle or on paper, and any other solid takes its place" {
  expect piled([:water, :paper, :oil, :paper])
    == Stuff { fixture: :paper(0), water: 12_000, oil: 5000 }
  solid = each(Item.toothpaste, :candle, :duck, :tap, :bath_bomb)
  expect piled([:paper, solid]) == piled([solid]) and piled([solid, :paper]) == piled([solid])
}

test "paper goes under ducks that are paddling by, even one that's on fire" {
  pond = Stuff { water: 500, ducks: 2, burning_ducks: 1, paddling: 3 }
  expect with_item(pond, :paper) == Stuff { ..pond, fixture: :paper(0) }
}

fn on_one_tile(dollops: [(Item, Frame)]) -> Mess {
  var mess = Mess()
  for (item, frame) in dollops { mess.add(Pour { tile: tile_at(Vector {}), item, frame }) }
  mess
}

fn kept_of(dollops: [(Item, Frame)]) -> List<(Item, Frame)> {
  on_one_tile(dollops).pours.map(pour => (pour.item, pour.frame))
}

test "a dollop only displaces dollops of its own frame" {
  expect kept_of([(:water, 0), (:duck, 10), (:oil, 10), (:candle, 20), (:toothpaste, 10)])
    == [(:water, 0), (:candle, 20), (:toothpaste, 10)]
  expect kept_of([(:toothpaste, 10), (:water, 10), (:water, 0), (:water, 20)])
    == [(:toothpaste, 10), (:water, 0), (:water, 20)]
}

test "paper skips a tile that has another solid, of any frame" {
  expect kept_of([(:candle, 10), (:paper, each(0, 10, 20))]) == [(:candle, 10)]
  expect kept_of([(:paper, 0), (:paper, 10), (:paper, 0)]) == [(:paper, 10), (:paper, 0)]
}

test "all at once, dollops are poured in the order that they'd have landed, and displace others" {
  timed =
    on_one_tile([(:paper, 40), (:duck, 30), (:oil, 20), (:water, 20), (:candle, 10), (:oil, 0)])
  expect timed.all_at_once() == on_one_tile([(:oil, 0), (:oil, 0), (:water, 0), (:duck, 0)])
}

test "a late dollop fares as any other would, unless that would lose a dollop" (
  dollops: List<(Item, Bool)>,
  item: Item,
) {
  before = on_one_tile(
    dollops.first_items(4)
      .map(((poured, is_last)) => (poured, if is_last { last_landing } else { 359 }))
  )
  dollop = Pour { tile: tile_at(Vector {}), item, frame: last_landing }
  var late = copy before, on_time = copy before
  (outcome, usual) = (late.add(dollop, is_late: true), on_time.add(dollop))
  if usual == :poured and on_time.pours != before.pours + [dollop] {
    expect outcome == :would_displace and late == before
  } else {
    expect outcome == usual and late == on_time
  }
}
