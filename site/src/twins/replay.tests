import ../spills/mess { Item }
import ../spills/stuff { Stuff }

type Offset = Int where -2000 <= it <= 2000
type SmallStretch = Int where 15 <= it <= 35

fn mess_in(elastic: Elastic, items: [(u8, Item)]) -> Mess {
  tiles = elastic.tiles()
  var mess = Mess()
  mess.add(Pour { tile: tiles[0], item: :water })
  for (n, item) in items.first_items(12) { mess.add(Pour { tile: tiles[n % tiles.size], item }) }
  mess
}

// Every tile that has something on it, moved by `motion`.
fn picture(film: Film, frame: Int, motion: Motion = Motion {}) -> Map<Tile, Stuff> {
  var tiles = Map<Tile, Stuff>()
  for number, stuff in film.contents_at(frame) {
    if not stuff.is_clean() { tiles[motion.move_tile(film.places[number].tile)] = stuff }
  }

  tiles
}

test "twins agree drop for drop until the pin's frame, and then differ on the pinned tile" (
  x: Offset,
  y: Offset,
  stretch: SmallStretch,
  items: List<(u8, Item)>,
) {
  elastic = Elastic { x, y, stretch }
  replay = Replay(mess_in(elastic, items), elastic, 40)
  for twin in replay.twins {
    for frame in 0..(twin.parting?.frame else 41) {
      expect picture(replay.home, frame, twin.motion) == picture(twin.film, frame)
    }

    parting = twin.parting else continue
    expect twin.motion.move_tile(parting.home_tile) != parting.twin_tile
    expect not elastic.tiles().has(parting.home_tile)
    expect picture(twin.film, parting.frame).has(parting.twin_tile) == parting.is_at_twin
    expect parting.is_at_twin or picture(replay.home, parting.frame).has(parting.home_tile)
  }
}

test "everything on the shelf plays alike at each of the ten turns" {
  var turns_seen = Set<Int>()
  items = List.filled_by(Item.all.size, i => (u8(i), Item.all[i]))
  for i in 0..30 {
    tight = Elastic { x: i * 131, y: i * 57, stretch: 15 }
    replay = Replay(mess_in(tight, items), Elastic { ..tight, stretch: 70 }, 15)
    for twin in replay.twins {
      expect picture(replay.home, 15, twin.motion) == picture(twin.film, 15)
      turns_seen.add(twin.motion.tenths)
    }
  }

  expect turns_seen.size == 10
}

test "twins of wider loops lie farther away and agree for longer, taken over many places" {
  var last_distance = 0.0, last_frames = 0
  for stretch in [15, 30, 45, 60] {
    var distance = 0.0, frames = 0
    for i in 0..8 {
      tight = Elastic { x: i * 211, y: i * -89, stretch: 15 }
      for twin in Replay(mess_in(tight, [(1, :tap)]), Elastic { ..tight, stretch }, 80).twins {
        distance += twin.distance
        frames += twin.parting?.frame else 80
      }
    }

    expect distance > last_distance and frames > last_frames
    (last_distance, last_frames) = (distance, frames)
  }
}

test "what's outside the elastic isn't played" {
  var mess = Mess()
  mess.add(Pour { tile: tile_at(Vector { x: 3.0 }), item: :water })
  replay = Replay(mess, Elastic { x: 0, y: 0, stretch: 15 })
  expect replay.home.places.is_empty() and replay.last_frame() == 0
}
