// A mess in motion. The floor has no edge, so a spill takes in tiles as it reaches them.
import ../tiling/tile { Side, Tile }
import ./flow { Flow, Spot }
import ./layout { Layout, Place }
import ./mess { Pour }
import ./stuff { Stuff }

// Something went over `side`, onto a tile that nothing had touched before.
pub data Arrival { frame: Int, side: Side, onto: Tile, flow: Flow }

pub type Spill {
  pub readonly layout: Layout = Layout(),
  // What's on each place.
  pub readonly contents: List<Stuff> = [],
  pub readonly arrivals: List<Arrival> = [],
  pub readonly frame: Int = 0,
}

pub fn Spill.new(pours: [Pour]) -> Spill {
  var spill = Spill {}
  for pour in pours { spill.pour(pour) }
  spill
}

pub fn Spill.pour(edit self, pour: Pour) {
  number = @layout.touch(pour.tile)
  @contents.grow_to(@layout.places.size, Stuff {})
  @contents[number] = mess.with_item(@contents[number], pour.item)
}

pub fn Spill.advance(edit self) {
  @frame += 1
  (next, new_arrivals) = next_frame(@layout.places, @contents, @frame)
  @contents = next
  for arrival in new_arrivals { @layout.touch(arrival.onto) }
  @contents.grow_to(@layout.places.size, Stuff {})
  @arrivals.append(new_arrivals)
}

// Every tile acts on how things stood at the start of the frame, so none goes first.
pub fn next_frame(places: [Place], contents: [Stuff], frame: Int) -> (List<Stuff>, List<Arrival>) {
  spots = List.filled_by(places.size, i => Spot { shape: places[i].tile.shape, stuff: contents[i] })
  var next = contents.list(), inflows = List.filled(places.size, Flow {})
  var arrivals = List<Arrival>()
  for number, place in places {
    [a, b, c, d] = place.neighbors else continue
    out = flow.outflow(spots[number], [spots[a], spots[b], spots[c], spots[d]])
    next[number] = out.kept
    for i, to in place.neighbors {
      sent = out.sent[i]
      if sent.is_empty() { continue }
      inflows[to] = inflows[to].plus(sent)
      if places[to].neighbors.is_empty() {
        arrivals.push(Arrival {
          frame,
          side: place.tile.sides()[i],
          onto: places[to].tile,
          flow: sent,
        })
      }
    }
  }

  for number, inflow in inflows { flow.receive(edit next[number], inflow) }
  (next, arrivals)
}
