import ../tiling/survey { tile_at, tiles_along, tiles_within }
import ../vector { Vector }
import ./film { Film }
import ./mess { Item, Mess, last_due }

fn scattered(items: [(u8, Item)]) -> List<Pour> {
  tiles = tiles_within(Vector { x: 40.0, y: -7.0 }, 2.0)
  items.first_items(12).map(((n, item)) => Pour { tile: tiles[n % tiles.size], item })
}

fn water_in(stuff: Stuff) -> Int {
  match stuff.fixture {
    :paper(held) | :tap(held) => stuff.water + held
    else => stuff.water
  }
}

test "no water and no duck is made or lost" (items: List<(u8, Item)>) {
  var spill = Spill(scattered(items))
  water = spill.contents.sum(water_in)
  ducks = spill.contents.sum(stuff => stuff.all_ducks())
  for _ in 0..30 { spill.advance() }
  expect spill.contents.sum(water_in) == water
  expect spill.contents.sum(stuff => stuff.all_ducks()) == ducks
}

test "a ring of toothpaste holds a whole tapful" {
  wall = tiles_within(Vector {}, 3.5).filter(tile => tile.center().length() > 2.4)
  tap = Pour { tile: tile_at(Vector {}), item: :tap }
  dammed = Film(wall.map(tile => Pour { tile, item: :toothpaste }) + [tap], 500)
  expect dammed.last_frame < 500
  flooded = Set.of(dammed.arrivals.map(arrival => arrival.onto))
  expect flooded.size == tiles_within(Vector {}, 2.4).size - 1
  expect Film([tap], 100).arrivals.any(arrival => arrival.onto.center().length() > 5.0)
}

test "oil creeps to a candle, and then fire races back through it to the duck" {
  trail =
    List.filled_by(16, i => Pour { tile: tile_at(Vector { x: F64(i) * 0.4, y: 0.3 }), item: :oil })
  duck = Pour { tile: trail[15].tile, item: :duck }
  candle = Pour { tile: tile_at(Vector { x: -2.8, y: 0.3 }), item: :candle }
  var spill = Spill(trail + [duck, candle])
  while spill.frame < 99 and not spill.contents.any(stuff => stuff.flame > 0) { spill.advance() }
  expect 3 < spill.frame < 99
  for _ in 0..12 { spill.advance() }
  expect spill.contents.sum(stuff => stuff.burning_ducks) == 1
}

test "a mess comes to rest in the end, unless it has a duck to paddle round it" (
  items: List<(u8, Item)>,
) {
  expect Film(scattered(items.first_items(4)).filter(pour => pour.item != :duck), 2000).last_frame
    < 2000
}

test "a film shows just what the spill did, on and between its key frames" (
  items: List<(u8, Item)>,
) {
  var spill = Spill(scattered(items))
  filmed = Film(scattered(items), 20)
  for frame in 0..=20 {
    shown = filmed.contents_at(frame)
    expect shown.starts_with(spill.contents)
    expect shown[spill.contents.size..].all(stuff => stuff.is_clean())
    spill.advance()
  }
}

test "each dollop lands after the floor has moved in its frame, in the order poured" (
  items: List<(u8, Item)>,
  frames: [u8; 12],
) {
  var pours = scattered(items), spill = Spill([])
  for i, edit pour in pours { pour.frame = frames[i] % 20 }
  filmed = Film(pours, 30)
  expect filmed.last_frame >= last_due(pours)
  for frame in 0..=30 {
    for pour in pours {
      if pour.frame == frame { spill.pour(pour) }
    }

    shown = filmed.contents_at(frame)
    expect shown.starts_with(spill.contents)
    expect shown[spill.contents.size..].all(stuff => stuff.is_clean())
    spill.advance()
  }
}

test "toothpaste that lands in a puddle replaces only what's left on its own tile" {
  tile = survey.tile_on_lines(2, :fat, 0, 0)
  water = Pour { tile, item: :water }
  undammed = Film([water], 10).contents_at(10)
  dammed = Film([water, Pour { tile, item: :toothpaste, frame: 10 }], 10).contents_at(10)
  expect undammed[0].water > 0 and dammed[0] == Stuff { fixture: :toothpaste }
  expect dammed[1..] == undammed[1..] and dammed.count(stuff => stuff.water > 0) == 61
}

test "a tap runs for 80 frames, as the shelf says" {
  var spill = Spill([Pour { tile: tile_at(Vector {}), item: :tap }])
  while spill.frame < 99 and spill.contents[0].fixture != :tap(0) { spill.advance() }
  expect spill.frame == 80
}

test "a fuse that's drawn across a dam burns up to it, and isn't lit through it" {
  var made = Mess()
  (candle, end) = (Vector { x: -3.0, y: 0.3 }, Vector { x: 3.0, y: 0.3 })
  made.add(Pour { tile: tile_at(candle), item: :candle })
  for tile in tiles_along(Vector { y: -2.0 }, Vector { y: 2.0 }) {
    made.add(Pour { tile, item: :toothpaste })
  }

  for tile in tiles_along(candle, end) { made.add(Pour { tile, item: :paper }) }
  fuse = made.pours.filter(pour => pour.item == :paper).map(pour => pour.tile)
  expect fuse.any(tile => tile.center().x < 0.0) and fuse.any(tile => tile.center().x > 0.0)
  filmed = Film(made.pours, 99)
  for number, stuff in filmed.contents_at(99) {
    place = filmed.layout.places[number]
    expect stuff.is_sooty == (fuse.has(place.tile) and place.center.x < 0.0)
  }
}
