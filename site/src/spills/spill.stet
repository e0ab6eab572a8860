// A mess in motion. The floor has no edge, so a spill takes in tiles as it reaches them.
import ../tiling/floor { beside, facing, is_floor }
import ../tiling/tile { Side, SideNumber, Tile }
import ./flow { Flow, Spot }
import ./history { History, landed, played, total }
import ./layout { Layout, Place, has_grown, is_touched, is_true_to_the_floor }
import ./mess { Pour }
import ./stuff { Stuff, all_water }

part frame_proofs

// Something went over `side`, onto a tile that nothing had touched before.
pub data Arrival { frame: Int, side: Side, onto: Tile, flow: Flow }

pub type Spill {
  pub readonly layout: Layout = Layout(),
  // What's on each place.
  pub readonly contents: List<Stuff> = [],
  pub readonly arrivals: List<Arrival> = [],
  pub readonly frame: Int = 0,
  // All that has happened so far.
  pub readonly past: ProofOnly<History> = proof_only(:clean),
}
  claim shows(@layout.places, @contents, @past)

// Each place has just what the history leaves on its tile, and every untouched tile is clean.
pub spec fn shows(places: [Place], contents: [Stuff], past: History) -> Bool {
  has_contents(places, contents, past) and takes_in(places, past)
}

pub spec fn has_contents(places: [Place], contents: [Stuff], past: History) -> Bool {
  contents.size == places.size
    and every number, place in places { contents[number] == past.on(place.tile) }
}

pub spec fn takes_in(places: [Place], past: History) -> Bool {
  every tile: Tile { past.on(tile).is_clean() or is_touched(places, tile) }
}

// In the frame after `past`, that very flow does go over that side, onto a clean tile.
pub spec fn Arrival.follows(self, past: History) -> Bool {
  opaque

  is_floor(@onto) and past.on(@onto).is_clean() and not @flow.is_empty() and any side in 0..4 {
    @onto.sides()[side] == @side.across() and past.flow_onto(@onto, side) == @flow
  }
}

pub spec fn is_reached(arrivals: [Arrival], tile: Tile) -> Bool {
  any arrival in arrivals { arrival.onto == tile }
}

// It's at frame 0, whose dollops have landed.
pub fn Spill.new(pours: [Pour]) -> Spill {
  claim result.past == played(pours, 0)
  claim result.frame == 0 and result.arrivals.is_empty()
  claim every tile: Tile {
    if is_touched(result.layout.places, tile) {
      any pour in pours { pour.tile == tile }
    }
  }

  var spill = Spill {}
  spill.land(pours)
  spill
}

// Takes up a spill as it stood in some frame.
pub fn Spill.resumed(
  take layout: Layout,
  take contents: List<Stuff>,
  frame: Int,
  past: ProofOnly<History>,
) -> Spill {
  proved require shows(layout.places, contents, past)
  claim result.past == past

  Spill { layout, contents, frame, past }
}

// This frame's dollops have landed, and nothing else has happened.
pub spec fn Spill.has_landed(self, earlier: Spill, pours: [Pour]) -> Bool {
  @past == landed(earlier.past, pours, @frame)
    and @frame == earlier.frame
    and @arrivals == earlier.arrivals
    and has_grown(earlier.layout.places, @layout.places)
    and every tile: Tile {
      if is_touched(@layout.places, tile) {
        is_touched(earlier.layout.places, tile) or any pour in pours { pour.tile == tile }
      }
    }
}

// Pours those of the dollops that are due in this frame.
pub fn Spill.land(edit self, pours: [Pour]) {
  claim @has_landed(old self, pours)

  for pour in pours {
    if pour.frame == @frame { @pour(pour) }
  }
}

pub fn Spill.pour(edit self, pour: Pour) {
  claim @past == History.poured(old @past, pour) and is_floor(pour.tile)
  claim @frame == old @frame and @arrivals == old @arrivals
  claim has_grown(old @layout.places, @layout.places)
  claim every tile: Tile {
    if is_touched(@layout.places, tile) {
      tile == pour.tile or is_touched(old @layout.places, tile)
    }
  }

  number = @layout.touch(pour.tile)
  @contents.grow_to(@layout.places.size, Stuff {})
  proof new_places_are_clean(old @layout.places, @layout.places, @past)
  prove shows(@layout.places, @contents, @past)
  @contents[number] = mess.with_item(@contents[number], pour.item)
  @past = proof_only(:poured(@past, pour))
  proof history.pouring_changes_one_tile(old @past, pour)
}

// Puts back what was on each place earlier in this frame.
pub fn Spill.go_back_to(edit self, take contents: List<Stuff>, past: ProofOnly<History>) {
  proved require shows(@layout.places, contents, past)
  claim @past == past and @frame == old @frame

  @contents = contents
  @past = past
}

// One frame has passed, and each tile that it touched for the first time has a real arrival.
pub spec fn Spill.is_a_frame_after(self, earlier: Spill) -> Bool {
  @past == earlier.past.next()
    and @frame == earlier.frame + 1
    and has_grown(earlier.layout.places, @layout.places)
    and earlier.arrivals.is_prefix_of(@arrivals)
    and (every i in earlier.arrivals.size..@arrivals.size {
      @arrivals[i].frame == @frame and @arrivals[i].follows(earlier.past)
    })
    and every tile: Tile {
      if is_touched(@layout.places, tile) {
        is_touched(earlier.layout.places, tile) or is_reached(@arrivals, tile)
      }
    }
}

// Moves the floor on by a frame. If it `may_rest`, a frame that would change nothing isn't counted,
// and it returns false.
pub fn Spill.advance(edit self, may_rest: Bool = false) -> ignorable Bool {
  claim result == not (may_rest and (old @past).is_still())
  claim if result { @is_a_frame_after(old self) } else { identical(self, old self) }

  // No water and no duck is made or lost.
  claim water_on(@contents) == water_on(old @contents)
  claim ducks_on(@contents) == ducks_on(old @contents)

  (next, new_arrivals) = next_frame(@layout.places, @contents, @frame + 1, @past)
  if may_rest and next == @contents { return false }
  @frame += 1
  @contents = next
  @past = proof_only(@past.next())
  touch_all(edit @layout, new_arrivals)
  @contents.grow_to(@layout.places.size, Stuff {})
  @arrivals.append(new_arrivals)
  true
}

spec fn water_on(contents: [Stuff]) -> Int { contents.sum(all_water) }
spec fn ducks_on(contents: [Stuff]) -> Int { contents.sum(here => here.ducks + here.burning_ducks) }

fn touch_all(edit laid_out: Layout, arrivals: [Arrival]) {
  claim has_grown(old laid_out.places, laid_out.places)
  claim every tile: Tile {
    is_touched(laid_out.places, tile)
      == (is_touched(old laid_out.places, tile) or is_reached(arrivals, tile))
  }

  for arrival in arrivals { laid_out.touch(arrival.onto) }
}

// Every tile acts on how things stood at the start of the frame, so none goes first.
pub fn next_frame(
  places: [Place],
  contents: [Stuff],
  frame: Int,
  past: ProofOnly<History>,
) -> (List<Stuff>, List<Arrival>) {
  proved require is_true_to_the_floor(places) and shows(places, contents, past)
  claim has_contents(places, result.0, past.next())
  claim adds_up(result.0, [], contents)

  // Each arrival is real, and none is missed.
  claim every arrival in result.1 { arrival.frame == frame and arrival.follows(past) }
  claim every tile: Tile {
    past.next().on(tile).is_clean() or is_touched(places, tile) or is_reached(result.1, tile)
  }

  claim has_room_for(places, past.next())

  spots = List.filled_by(places.size, i => Spot { shape: places[i].tile.shape, stuff: contents[i] })
  var next = contents.list(), inflows = List.filled(places.size, Flow {})
  var arrivals = List<Arrival>()
  spec round = Round { places, past }
  proof nothing_is_gathered_at_first(round)
  for number, place in places {
    invariant next.size == places.size and inflows.size == places.size
    invariant every k in 0..number { next[k] == past.outflow_of(places[k].tile).kept }
    invariant every k in number..places.size { next[k] == contents[k] }
    invariant every k in 0..places.size { inflows[k] == round.gathered(k, 4 * number) }
    invariant round.are_logged(inflows, arrivals, frame)
    invariant adds_up(next, inflows, contents)

    proof untouched_places_send_nothing(round, number)
    [a, b, c, d] = place.neighbors else continue
    out = flow.outflow(spots[number], [spots[a], spots[b], spots[c], spots[d]])
    proof outflow_by_numbers(round, spots, number)
    prove out == past.outflow_of(place.tile)
    next[number] = out.kept
    for i, to in place.neighbors {
      invariant inflows.size == places.size
      invariant every k in 0..places.size { inflows[k] == round.gathered(k, 4 * number + i) }
      invariant round.are_logged(inflows, arrivals, frame)
      invariant adds_up(next, inflows + unsent(out.sent, i), contents)

      proof one_more_is_gathered(round, number, i)
      proof sending_adds_up(next, inflows, contents, out.sent, i, to)
      sent = out.sent[i]
      if sent.is_empty() { continue }
      inflows[to] = inflows[to].plus(sent)
      if places[to].neighbors.is_empty() {
        proof arrival_is_real(round, number, i, frame)
        arrivals.push(Arrival {
          frame,
          side: place.tile.sides()[i],
          onto: places[to].tile,
          flow: sent,
        })
      }
    }
  }

  proof all_is_gathered_at_last(round)
  proof nothing_is_missed(round, inflows, arrivals, frame)
  for number, inflow in inflows {
    invariant next.size == places.size
    invariant every k in 0..number { next[k] == past.next().on(places[k].tile) }
    invariant every k in number..places.size { next[k] == past.outflow_of(places[k].tile).kept }
    invariant adds_up(next, inflows[number..], contents)

    spec kept = next[number]
    flow.receive(edit next[number], inflow)
    prove next[number] == history.settled(kept, inflow)
    proof unfold past.next().on(places[number].tile)
  }

  (next, arrivals)
}
