import ../messes { dirty_in_frame, dirty_tiles }
import ../tiling/survey { tile_at, tile_on_lines, tiles_within }
import ../vector { Vector }
import ./mess { Item }

fn LiveSpill.add_now(edit self, item: Item, tile: Tile) {
  @add(Pour { tile, item, frame: min(@spill.frame, 360) })
}

fn LiveSpill.wait(edit self, frames: Int) {
  for _ in 0..frames { @advance() }
}

const middle = tile_at(Vector {})

type Step = pour(Item, u8) | wait(u8)

test "each frame that was watched is that frame of the replay, with dollops still to come or not" (
  to_come: List<(Item, u8, u8)>,
  steps: List<Step>,
) {
  tiles = tiles_within(Vector {}, 1.0)
  var opened = Mess()
  for (item, n, when) in to_come.first_items(4) {
    opened.add(Pour { tile: tiles[n % tiles.size], item, frame: when % 12 })
  }

  var running = LiveSpill(opened, 0), watched = Map<Int, Map<Tile, Stuff>>()
  for step in steps.first_items(30) {
    match step {
      :pour(item, n) => running.add_now(item, tiles[n % tiles.size])
      :wait(frames) => running.wait(1 + frames % 3)
    }

    watched[running.spill.frame] = dirty_tiles(running.spill.layout.places, running.spill.contents)
  }

  film = Film(running.mess.pours, running.spill.frame)
  for frame, seen in watched { expect dirty_in_frame(film, frame) == seen }
}

test "toothpaste that's displaced in its own frame never cleared its tile" {
  var running = LiveSpill(Mess(), 0)
  running.add_now(:water, middle)
  running.wait(10)
  water = running.spill.contents[0].water
  running.add_now(:toothpaste, middle)
  expect running.spill.contents[0] == Stuff { fixture: :toothpaste }
  running.add_now(:duck, middle)
  expect running.spill.contents[0] == Stuff { water, ducks: 1 } and water > 0
}

test "the count stands still while nothing changes and no dollop is still to come" {
  var running = LiveSpill(Mess(), 50)
  running.wait(5)
  expect running.spill.frame == 0
  running.add_now(:water, tile_on_lines(2, :fat, 0, 0))
  running.wait(99)
  expect running.spill.frame == 36

  var later = running.mess
  later.add(Pour { tile: middle, item: :paper, frame: 80 })
  running = LiveSpill(later, 0)
  running.wait(79)
  expect running.spill.frame == 79 and not running.spill.contents.any(it => it.fixture != :bare)
}

test "after frame 360 a dollop is recorded at 360, and lands at once, and only once" {
  var opened = Mess()
  opened.add(Pour { tile: middle, item: :water, frame: 360 })
  var running = LiveSpill(opened, 360)
  running.wait(5)
  running.add_now(:water, middle)
  expect running.spill.frame == 365 and running.mess.pours.map(pour => pour.frame) == [360, 360]
  expect running.spill.contents[0].water > 12_000
  running.wait(5)
  expect running.spill.contents.sum(stuff => stuff.water) == 24_000
}
