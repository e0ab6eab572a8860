import ./spills/mess { Item, Mess, Pour }
import ./tiling/point { Point }
import ./tiling/tile { Shape, Tile }
import ./twins/elastic { Elastic, Inland }
import ./twins/replay { Replay }
import ./vector { Vector }

fn told(crossed: Flow, is_at_twin: Bool, ours: Shape, theirs: Shape) -> Text {
  home_tile = Tile { corner: Point {}, first: 0, shape: ours }
  twin_tile = Tile { ..home_tile, shape: theirs }
  what_happened(Parting {
    frame: 7,
    flow: crossed,
    is_at_twin,
    pin: Vector {},
    home_tile,
    twin_tile,
  })
}

test "a parting says what crossed, and whose tile is which" {
  expect told(Flow { water: 10, oil: 10 }, true, :fat, :thin)
    == "Frame 7: water crossed onto a thin tile, where yours is fat."
  expect told(Flow { water: 10 }, false, :thin, :fat)
    == "Frame 7: water crossed onto your thin tile, but not this fat one."
  expect told(Flow { oil: 10 }, true, :fat, :fat)
    == "Frame 7: oil crossed onto a fat tile that leans the other way."
  expect told(Flow { foam: 10 }, true, :thin, :fat)
    == "Frame 7: foam crossed onto a fat tile, where yours is thin."
}

test "a twin is in step to the end just when a longer replay would show nothing more" (
  x: Inland,
  y: Inland,
  items: [Item; 3],
  length: u8,
) {
  set_time_limit(120s)
  placed = Elastic { x, y, stretch: 30 }
  var made = Mess()
  for i, item in items { made.add(Pour { tile: placed.tiles()[i], item }) }
  shown = Replay(made, placed, length / 4)
  longer = shown.with_mess(made, length / 4 + 8)
  for number, twin in shown.twins {
    if twin.parting is not none { continue }
    later = longer.twins[number]
    is_over = later.parting is none and later.film.last_frame < length / 4
    expect ending_in_step(twin).contains("to the end") == is_over
  }
}

test "each duck is counted under one fate" {
  contents = [
    Stuff { ducks: 2, water: 120 },
    Stuff { ducks: 1, water: 119 },
    Stuff { burning_ducks: 3, water: 500 },
  ]
  expect Fate.all.filter_map(fate => duck_news(contents, fate))
    == ["3 ducks on fire", "2 ducks afloat", "Duck aground"]
  expect duck_news([Stuff { water: 500 }], :afloat) is none
}
