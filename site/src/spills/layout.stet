// Numbers the tiles that a spill has reached, and their neighbors, so that it can run on lists.
import ../tiling/floor { beside, is_floor, is_laid }
import ../tiling/tile { Tile }
import ../vector { Vector }

// A tile in the spill or beside it. `neighbors` has the numbers of the places across its sides,
// and is empty until something reaches it.
pub data Place { tile: Tile, center: Vector, neighbors: List<Size> = [] }

pub type Layout { pub readonly places: List<Place> = [], numbers: Map<Tile, Size> = Map() }
  claim is_true_to_the_floor(@places)
  claim every number, place in @places { @numbers.get(place.tile) == number }
  claim every tile, number in @numbers { number < @places.size and @places[number].tile == tile }

pub fn Layout.new() -> Layout {
  claim result.places.is_empty()

  Layout {}
}

// Each place is a different tile of the floor, and its neighbors are the tiles beside it.
pub spec fn is_true_to_the_floor(places: [Place]) -> Bool {
  (every place in places { is_floor(place.tile) and place.neighbors.size is 0 | 4 })
    and (every place in places {
      every side, number in place.neighbors {
        number < places.size and places[number].tile == beside(place.tile, side)
      }
    })
    and every later in 0..places.size {
      every earlier in 0..later { places[earlier].tile != places[later].tile }
    }
}

pub spec fn is_touched(places: [Place], tile: Tile) -> Bool {
  any place in places { place.tile == tile and not place.neighbors.is_empty() }
}

// Places keep their numbers, and stay touched.
pub spec fn has_grown(before: [Place], after: [Place]) -> Bool {
  before.size <= after.size and every number, place in before {
    after[number].tile == place.tile and after[number].neighbors.size >= place.neighbors.size
  }
}

// Takes in a tile and its neighbors, and returns its number.
pub fn Layout.touch(edit self, tile: Tile) -> ignorable Size {
  claim has_grown(old @places, @places)
  claim result < @places.size and @places[result].tile == tile
  claim every other: Tile {
    is_touched(@places, other) == (other == tile or is_touched(old @places, other))
  }

  number = @number_of(tile)
  if not @places[number].neighbors.is_empty() { return number }
  around = floor.neighbors(tile)
  neighbors: List<Size> = [
    @number_of(around[0]),
    @number_of(around[1]),
    @number_of(around[2]),
    @number_of(around[3]),
  ]
  @places[number].neighbors = neighbors
  number
}

// The number of a tile that has a place.
pub fn Layout.find(self, tile: Tile) -> Size {
  claim result < @places.size and @places[result].tile == tile

  @numbers.get(tile) else panic("the tile has been taken in")
}

fn Layout.number_of(edit self, tile: Tile) -> Size {
  claim result < @places.size and @places[result].tile == tile
  claim old @places.size <= @places.size
  claim every number, place in @places {
    if number < old @places.size {
      identical(place, (old @places)[number])
    } else {
      place.neighbors.is_empty()
    }
  }

  if @numbers.get(tile) is some(number) { return number }
  if not tile.corner.is_in_reach() or not is_laid(tile) { panic("spills stay on the floor") }
  @numbers[tile] = @places.size
  @places.push(Place { tile, center: tile.center() })
  @places.size - 1
}
