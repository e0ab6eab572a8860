// A mess in motion. The floor has no edge, so a spill takes in tiles as it reaches them.
import ../tiling/floor
import ../tiling/tile { Side, Tile }
import ../vector { Vector }
import ./flow { Flow, Spot }
import ./mess { Pour }
import ./stuff { Stuff }

// A tile in the spill or beside it. `neighbors` has the numbers of the places across its sides,
// and is empty until something reaches it.
pub data Place { tile: Tile, center: Vector, neighbors: List<Size> = [] }

// Something went over `side`, onto a tile that nothing had touched before.
pub data Arrival { frame: Int, side: Side, onto: Tile, flow: Flow }

pub type Spill {
  pub readonly places: List<Place> = [],
  // What's on each place.
  pub readonly contents: List<Stuff> = [],
  pub readonly arrivals: List<Arrival> = [],
  pub readonly frame: Int = 0,
  numbers: Map<Tile, Size> = Map(),
}

pub fn Spill.new(pours: [Pour]) -> Spill {
  var spill = Spill {}
  for pour in pours { spill.pour(pour) }
  spill
}

pub fn Spill.pour(edit self, pour: Pour) {
  number = @number_of(pour.tile)
  @contents[number] = mess.with_item(@contents[number], pour.item)
  @touch(number)
}

// Moves on by a frame. Every tile acts on how things stood at its start, so none goes first.
pub fn Spill.advance(edit self) {
  @frame += 1
  known_arrivals = @arrivals.size
  var next = @contents, inflows = List.filled(@places.size, Flow {})
  for number, place in @places {
    if place.neighbors.is_empty() { continue }
    [a, b, c, d] = place.neighbors else panic("a tile has four neighbors")
    out = flow.outflow(@spot(number), [@spot(a), @spot(b), @spot(c), @spot(d)])
    next[number] = out.kept
    for i, sent in out.sent {
      if sent.is_empty() { continue }
      to = place.neighbors[i]
      inflows[to] = inflows[to].plus(sent)
      if @places[to].neighbors.is_empty() {
        @arrivals.push(Arrival {
          frame: @frame,
          side: place.tile.sides()[i],
          onto: @places[to].tile,
          flow: sent,
        })
      }
    }
  }

  for number, inflow in inflows { flow.receive(edit next[number], inflow) }
  @contents = next
  for i in known_arrivals..@arrivals.size { @touch(@number_of(@arrivals[i].onto)) }
}

fn Spill.spot(self, number: Size) -> Spot {
  Spot { shape: @places[number].tile.shape, stuff: @contents[number] }
}

fn Spill.number_of(edit self, tile: Tile) -> Size {
  if @numbers.get(tile) is some(number) { return number }
  @numbers[tile] = @places.size
  @places.push(Place { tile, center: tile.center() })
  @contents.push(Stuff {})
  @places.size - 1
}

fn Spill.touch(edit self, number: Size) {
  if not @places[number].neighbors.is_empty() { return }
  for tile in floor.neighbors(@places[number].tile) {
    neighbor = @number_of(tile)
    @places[number].neighbors.push(neighbor)
  }
}
