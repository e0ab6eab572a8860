// A mess in motion. The floor has no edge, so a spill takes in tiles as it reaches them.
import ../tiling/floor
import ../tiling/tile { Side, Tile }
import ../vector { Vector }
import ./flow { Flow, Spot }
import ./mess { Pour }
import ./stuff { Stuff }

// A tile in the spill or beside it. `neighbors` has the numbers of the places across its sides,
// and is empty until something reaches it.
pub data Place { tile: Tile, center: Vector, neighbors: List<Size> = [] }

// Something went over `side`, onto a tile that nothing had touched before.
pub data Arrival { frame: Int, side: Side, onto: Tile, flow: Flow }

pub type Spill {
  pub readonly places: List<Place> = [],
  // What's on each place.
  pub readonly contents: List<Stuff> = [],
  pub readonly arrivals: List<Arrival> = [],
  pub readonly frame: Int = 0,
  numbers: Map<Tile, Size> = Map(),
}

pub fn Spill.new(pours: [Pour]) -> Spill {
  var spill = Spill {}
  for pour in pours { spill.pour(pour) }
  spill
}

pub fn Spill.pour(edit self, pour: Pour) {
  number = @number_of(pour.tile)
  @contents[number] = mess.with_item(@contents[number], pour.item)
  @touch(number)
}

pub fn Spill.advance(edit self) {
  @frame += 1
  (next, new_arrivals) = next_frame(@places, @contents, @frame)
  @contents = next
  for arrival in new_arrivals { @touch(@number_of(arrival.onto)) }
  @arrivals.append(new_arrivals)
}

// Every tile acts on how things stood at the start of the frame, so none goes first.
pub fn next_frame(places: [Place], contents: [Stuff], frame: Int) -> (List<Stuff>, List<Arrival>) {
  spots = List.filled_by(places.size, i => Spot { shape: places[i].tile.shape, stuff: contents[i] })
  var next = contents.list(), inflows = List.filled(places.size, Flow {})
  var arrivals = List<Arrival>()
  for number, place in places {
    [a, b, c, d] = place.neighbors else continue
    out = flow.outflow(spots[number], [spots[a], spots[b], spots[c], spots[d]])
    next[number] = out.kept
    for i, to in place.neighbors {
      sent = out.sent[i]
      if sent.is_empty() { continue }
      inflows[to] = inflows[to].plus(sent)
      if places[to].neighbors.is_empty() {
        arrivals.push(Arrival {
          frame,
          side: place.tile.sides()[i],
          onto: places[to].tile,
          flow: sent,
        })
      }
    }
  }

  for number, inflow in inflows { flow.receive(edit next[number], inflow) }
  (next, arrivals)
}

fn Spill.number_of(edit self, tile: Tile) -> Size {
  if @numbers.get(tile) is some(number) { return number }
  @numbers[tile] = @places.size
  @places.push(Place { tile, center: tile.center() })
  @contents.push(Stuff {})
  @places.size - 1
}

fn Spill.touch(edit self, number: Size) {
  if not @places[number].neighbors.is_empty() { return }
  for tile in floor.neighbors(@places[number].tile) {
    neighbor = @number_of(tile)
    @places[number].neighbors.push(neighbor)
  }
}
