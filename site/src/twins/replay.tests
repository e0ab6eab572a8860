import ../messes {
  dirty_in_frame, replay_of, scene_of, the_puddle, timed_mess, unlit_mess, water_then_tap,
}
import ../samples { Sample }
import ../spills/mess { Frame, Item }
import ../tiling/floor { neighbors }
import ./elastic { Inland, Stretch }

fn mess_in(elastic: Elastic, items: [(u16, Item)]) -> Mess {
  tiles = elastic.tiles()
  var mess = Mess()
  for (n, item) in items { mess.add(Pour { tile: tiles[n % tiles.size], item }) }
  mess
}

// The twin agrees drop for drop until the pin's frame, and then differs on the pinned tile.
fn check_twin(replay: Replay, twin: Twin) {
  for frame in 0..(twin.parting?.frame else replay.last_frame() + 2) {
    expect dirty_in_frame(replay.home, frame, twin.motion) == dirty_in_frame(twin.film, frame)
  }

  parting = twin.parting else return
  expect dirty_in_frame(replay.home, parting.frame, twin.motion)
    != dirty_in_frame(twin.film, parting.frame)
  expect twin.motion.move_tile(parting.home_tile) != parting.twin_tile
  expect not replay.elastic.tiles().has(parting.home_tile)
  expect not search.tiles_at_twin(replay.elastic, twin.motion).has(parting.twin_tile)
  expect dirty_in_frame(twin.film, parting.frame).has(parting.twin_tile) == parting.is_at_twin
  expect parting.is_at_twin or dirty_in_frame(replay.home, parting.frame).has(parting.home_tile)

  // The pin is in both tiles, and they lie across one side of a tile that the spill had reached.
  expect tile_at(parting.pin) == parting.home_tile
  expect tile_at(twin.motion.move(parting.pin)) == parting.twin_tile
  ghost = twin.motion.reversed().move_tile(parting.twin_tile)
  before = dirty_in_frame(replay.home, parting.frame - 1)
  expect any i, side in parting.home_tile.sides() {
    ghost.sides().has(side) and before.has(neighbors(parting.home_tile)[i])
  }
}

test "twins agree drop for drop until the pin's frame, and then differ on the pinned tile" (
  x: Inland,
  y: Inland,
  stretch: Stretch,
  is_heaped: Bool,
  items: List<(u16, Item)>,
) {
  set_time_limit(120s)
  elastic = Elastic { x, y, stretch }

  // Things that are scattered over a wide loop seldom meet.
  poured_in = if is_heaped { Elastic { ..elastic, stretch: 15 } } else { elastic }
  replay = Replay(mess_in(poured_in, items.first_items(13)), elastic)
  for twin in replay.twins { check_twin(replay, twin) }
}

test "twins agree until the pin whenever their dollops land, and get every one" (
  x: Inland,
  y: Inland,
  stretch: Stretch,
  is_hurried: Bool,
  items: [(u16, Item, Frame); 6],
) {
  set_time_limit(120s)
  tiles = Elastic { x, y, stretch: 15 }.tiles()
  var made = Mess()
  for (n, item, frame) in items {
    made.add(Pour {
      tile: tiles[n % tiles.size],
      item,
      frame: if is_hurried { frame % 30 } else { frame },
    })
  }

  replay = Replay(made, Elastic { x, y, stretch })
  expect last_due(made.pours) <= replay.last_frame() <= last_due(made.pours) + 240
  for twin in replay.twins {
    check_twin(replay, twin)
    for pour in made.pours {
      expect dirty_in_frame(twin.film, pour.frame).has(twin.motion.move_tile(pour.tile))
    }
  }
}

// The first frame in which each pane has a duck on fire.
fn ducks_lit(replay: Replay) -> List<Int?> {
  films = [replay.home] + replay.twins.map(twin => twin.film)
  films.map(
    film => List
      .filled_by(film.last_frame + 1, frame => frame)
      .first_where(frame => film.contents_at(frame).any(stuff => stuff.burning_ducks > 0))
  )
}

test "a candle that waits until frame 100 spares one duck, and one at frame 0 spares none" {
  timed = replay_of(scene_of(timed_mess))
  expect timed.twins.filter_map(twin => twin.parting?.frame) == [49, 33, 49]
  expect ducks_lit(timed) == [none, 112, 108, 112] and timed.last_frame() == 340
  at_once = replay_of(scene_of("{unlit_mess}_4.1.0.1.0"))
  expect ducks_lit(at_once) == [8, 8, 8, 8] and at_once.last_frame() == 240
}

test "a replay lies still until a late dollop lands, and has the pins that follow" {
  short = replay_of(scene_of(the_puddle))
  expect short.last_frame() == 34 and short.first_parting() is none
  long = replay_of(scene_of(water_then_tap))
  expect long.home.contents_at(33) != long.home.contents_at(34)
  expect long.home.contents_at(34) == long.home.contents_at(299)
  expect long.twins.filter_map(twin => twin.parting?.frame) == [323, 323, 381]
  expect long.last_frame() == 517
}

test "only the dollops inside the loop set a replay's top and its end" {
  var made = Mess()
  for (x, frame) in [(3.0, 10), (0.3, 50), (0.3, 70), (3.0, 200)] {
    made.add(Pour { tile: tile_at(Vector { x }), item: :candle, frame })
  }

  replay = Replay(made, Elastic { x: 0, y: 0, stretch: 15 })
  expect replay.top() == 50 and replay.last_frame() == 70
}

test "each sample's twins agree until their pins, as it opens and in the widest loop" {
  set_time_limit(120s)
  sample = Sample.all[each(0..Sample.all.size)]
  (made, fitted) = (sample.poured(), sample.elastic())
  replay = Replay(made, each(fitted, Elastic { ..fitted, stretch: 120 }))
  expect replay.twins.size == 3
  for twin in replay.twins { check_twin(replay, twin) }
}

test "the largest mess's twins agree until their pins" {
  set_time_limit(120s)
  placed = Elastic { x: 89_900, y: -89_900, stretch: 120 }
  items = List.filled_by(mess.max_pours, i => (u16(i), Item.all[i % Item.all.size]))
  made = mess_in(Elastic { ..placed, stretch: 85 }, items)
  expect made.pours.size == mess.max_pours
  replay = Replay(made, placed)
  for twin in replay.twins { check_twin(replay, twin) }
}

test "oil, or foam, can be the first to cross" {
  placed = Elastic { x: 0, y: 0, stretch: 15 }
  oily = Replay(mess_in(placed, [(0, :oil), (0, :oil), (1, :oil)]), placed)
  expect oily.twins.any(
    twin => twin.parting is some(parting) and parting.flow == Flow { oil: parting.flow.oil }
  )
  for twin in oily.twins { check_twin(oily, twin) }

  wide = Elastic { ..placed, stretch: 50 }
  bombs = List.filled_by(8, i => (u16(i), Item.bath_bomb))
  foamy = Replay(mess_in(placed, bombs + [(0, :water)]), wide)
  expect foamy.twins.any(
    twin => twin.parting is some(parting) and parting.flow == Flow { foam: parting.flow.foam }
  )
  for twin in foamy.twins { check_twin(foamy, twin) }
}

test "everything on the shelf plays alike at each of the ten turns, for a whole replay" {
  set_time_limit(120s)
  var turns_seen = Set<Int>()
  items = List.filled_by(Item.all.size, i => (u16(i), Item.all[i]))
  for i in 0..30 {
    tight = Elastic { x: i * 131, y: i * 57, stretch: 15 }
    wide = Elastic { ..tight, stretch: 70 }
    var made = mess_in(tight, items)
    opening = Replay(made, wide, 15)
    for twin in opening.twins {
      expect dirty_in_frame(opening.home, 15, twin.motion) == dirty_in_frame(twin.film, 15)
    }

    if opening.twins.all(twin => turns_seen.has(twin.motion.tenths)) { continue }
    free = opening.with_mess(made)

    // A dam keeps it off the tiles that differ, while the duck swims on to the last frame.
    for tile in wide.tiles() {
      if 4.0 < tile.center().distance_to(wide.center()) < 5.1 {
        made.add(Pour { tile, item: :toothpaste })
      }
    }

    dammed = opening.with_mess(made)
    expect dammed.first_parting() is none and dammed.last_frame() == run_on
    for number, twin in free.twins {
      if not turns_seen.add(twin.motion.tenths) { continue }
      check_twin(free, twin)
      check_twin(dammed, dammed.twins[number])
    }
  }

  expect turns_seen.size == 10
}

test "twins of wider loops lie farther away and agree for longer, taken over many places" {
  var last_distance = 0.0, last_frames = 0
  for stretch in [15, 30, 45, 60] {
    var distance = 0.0, frames = 0
    for i in 0..8 {
      tight = Elastic { x: i * 211, y: i * -89, stretch: 15 }
      for twin in Replay(
        mess_in(tight, [(0, :water), (1, :tap)]),
        Elastic { ..tight, stretch },
        80,
      ).twins {
        distance += twin.distance
        frames += twin.parting?.frame else 80
      }
    }

    expect distance > last_distance and frames > last_frames
    (last_distance, last_frames) = (distance, frames)
  }
}

test "what's outside the elastic isn't played" {
  var mess = Mess()
  mess.add(Pour { tile: tile_at(Vector { x: 3.0 }), item: :water })
  replay = Replay(mess, Elastic { x: 0, y: 0, stretch: 15 })
  expect replay.home.layout.places.is_empty() and replay.last_frame() == 0
}
