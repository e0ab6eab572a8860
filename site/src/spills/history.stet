// What a mess should do, said for every tile of the endless floor at once. It has no list of
// places, no key frames and no order of work. A Spill and a Film are proved to show just this.
// None of it runs.
import ../tiling/floor { beside, facing, is_floor }
import ../tiling/tile { SideNumber, Tile }
import ./flow { Flow, Outflow, Spot }
import ./mess { Item, Pour, due_in }
import ./stuff { Amount, Stuff }

// All that has happened on a floor, with the latest event outermost.
pub spec type History = clean | poured(History, Pour) | a_frame_after(History)

// What's on a tile at the end of a history.
pub spec fn History.on(self, tile: Tile) -> Stuff {
  opaque

  claim result.is_clean() or is_floor(tile)
  decreases (@length(), 0)

  if not is_floor(tile) { return Stuff {} }
  match self {
    :clean => Stuff {}
    :poured(before, pour) => if pour.tile == tile {
      topped_up(before.on(tile), pour.item)
    } else {
      before.on(tile)
    }
    :a_frame_after(before) => settled(before.outflow_of(tile).kept, before.inflow_of(tile))
  }
}

// What a tile will send and keep in the next frame.
pub spec fn History.outflow_of(self, tile: Tile) -> Outflow {
  opaque

  decreases (@length(), 3)

  flow.outflow(@spot(tile), @around(tile))
}

pub spec fn History.around(self, tile: Tile) -> [Spot; 4] {
  decreases (@length(), 2)

  [@spot(beside(tile, 0)), @spot(beside(tile, 1)), @spot(beside(tile, 2)), @spot(beside(tile, 3))]
}

pub spec fn History.spot(self, tile: Tile) -> Spot {
  decreases (@length(), 1)

  Spot { shape: tile.shape, stuff: @on(tile) }
}

// What will cross onto a tile over one of its sides.
pub spec fn History.flow_onto(self, tile: Tile, side: SideNumber) -> Flow {
  opaque

  decreases (@length(), 4)

  @outflow_of(beside(tile, side)).sent[facing(tile, side)]
}

pub spec fn History.inflow_of(self, tile: Tile) -> Flow {
  opaque

  decreases (@length(), 5)

  total(@flow_onto(tile, 0), @flow_onto(tile, 1), @flow_onto(tile, 2), @flow_onto(tile, 3))
}

spec fn History.length(self) -> Int {
  claim result >= 0

  match self {
    :clean => 0
    :poured(before, _) | :a_frame_after(before) => before.length() + 1
  }
}

pub spec fn History.next(self) -> History { :a_frame_after(self) }

// In each frame the floor moves first, and then that frame's dollops land.
pub spec fn played(pours: [Pour], frame: Int) -> History {
  decreases (max(frame, 0), 1)

  landed(before_landing(pours, frame), pours, frame)
}

pub spec fn before_landing(pours: [Pour], frame: Int) -> History {
  decreases (max(frame, 0), 0)

  if frame > 0 { played(pours, frame - 1).next() } else { :clean }
}

// The dollops that have this frame land, in the order that they were poured.
pub spec fn landed(before: History, pours: [Pour], frame: Int) -> History {
  claim result == before or any pour in pours { pour.frame == frame }
  claim every tile: Tile {
    result.on(tile) == before.on(tile) or any pour in pours { pour.tile == tile }
  }

  latest = pours.last() else return before
  so_far = landed(before, pours[..pours.size - 1], frame)
  if latest.frame == frame { :poured(so_far, latest) } else { so_far }
}

pub spec fn History.looks_like(self, other: History) -> Bool {
  every tile: Tile { @on(tile) == other.on(tile) }
}

pub spec fn History.is_still(self) -> Bool { @next().looks_like(self) }

// Nothing has got to the edge of the part of the floor that the proofs cover.
pub spec fn History.is_in_reach(self) -> Bool {
  opaque

  every tile: Tile { @on(tile).is_clean() or is_surrounded(tile) }
}

pub spec fn is_surrounded(tile: Tile) -> Bool {
  is_floor(beside(tile, 0))
    and is_floor(beside(tile, 1))
    and is_floor(beside(tile, 2))
    and is_floor(beside(tile, 3))
}

// The program panics if an amount overflows, so it doesn't matter what these three give then.
const overflowed = Stuff { is_sooty: true }

pub spec fn topped_up(stuff: Stuff, item: Item) -> Stuff {
  opaque

  if mess.with_item(stuff, item) returns _ { mess.with_item(stuff, item) } else { overflowed }
}

pub spec fn settled(kept: Stuff, inflow: Flow) -> Stuff {
  opaque

  claim if kept.is_clean() and inflow.is_empty() { result.is_clean() }
  claim if kept.is_clean() and inflow.leaves_a_mark() { not result.is_clean() }

  if flow.received(kept, inflow) returns _ { flow.received(kept, inflow) } else { overflowed }
}

pub spec fn total(a: Flow, b: Flow, c: Flow, d: Flow) -> Flow {
  Flow {
    water: capped(a.water + b.water + c.water + d.water),
    oil: capped(a.oil + b.oil + c.oil + d.oil),
    foam: capped(a.foam + b.foam + c.foam + d.foam),
    sparks: capped(a.sparks + b.sparks + c.sparks + d.sparks),
    ducks: capped(a.ducks + b.ducks + c.ducks + d.ducks),
    burning_ducks: capped(a.burning_ducks + b.burning_ducks + c.burning_ducks + d.burning_ducks),
  }
}

spec fn capped(drops: Int) -> Amount { max(min(drops, 1 << 56), 0) }

pub proof fn pouring_changes_one_tile(history: History, pour: Pour) {
  spec after = History.poured(history, pour)

  require is_floor(pour.tile)

  claim every tile: Tile {
    after.on(tile)
      == if tile == pour.tile { topped_up(history.on(tile), pour.item) } else { history.on(tile) }
  }
}

pub proof fn clean_tiles_send_nothing(history: History, tile: Tile) {
  claim if history.on(tile).is_clean() {
    history.outflow_of(tile) == Outflow { sent: [Flow {}; 4], kept: Stuff {} }
  }
}

// A clean tile stays clean just as long as nothing crosses onto it.
pub proof fn only_a_crossing_marks_a_tile(history: History, tile: Tile) {
  require is_floor(tile) and history.on(tile).is_clean()
  claim history.next().on(tile).is_clean()
    == every side in 0..4 { history.flow_onto(tile, side).is_empty() }

  clean_tiles_send_nothing(history, tile)
  first_crossing_is_liquid(history, tile, 0)
  first_crossing_is_liquid(history, tile, 1)
  first_crossing_is_liquid(history, tile, 2)
  first_crossing_is_liquid(history, tile, 3)
  unfold history.inflow_of(tile)
}

proof fn first_crossing_is_liquid(history: History, tile: Tile, side: SideNumber) {
  require is_floor(tile) and history.on(tile).is_clean()
  claim history.flow_onto(tile, side).is_empty() or history.flow_onto(tile, side).leaves_a_mark()

  other = beside(tile, side)
  if not history.on(other).is_clean() { floor.neighbors_are_mutual(tile, side) }
}

// Toothpaste stays just as it was squeezed out, and nothing gets onto a clean tile that has only
// toothpaste and clean tiles beside it. So nothing ever gets past a closed dam.
pub proof fn dams_hold(history: History, tile: Tile) {
  require is_floor(tile) and is_clean_or_dam(history.on(tile))
  require not history.on(tile).is_clean()
    or every side in 0..4 { is_clean_or_dam(history.on(beside(tile, side))) }
  claim history.next().on(tile) == history.on(tile)

  prove every side in 0..4 { history.flow_onto(tile, side).is_empty() } by {
    unfold history.flow_onto(tile, side)
    if is_floor(beside(tile, side)) { floor.neighbors_are_mutual(tile, side) }
  }
}

pub spec fn is_clean_or_dam(stuff: Stuff) -> Bool {
  stuff.is_clean() or stuff == Stuff { fixture: :toothpaste }
}

// What lands in this frame, or later, makes no difference to the floor that it lands on.
pub proof fn later_dollops_change_nothing(a: [Pour], b: [Pour], frame: Int) {
  require every earlier in 0..frame { due_in(a, earlier) == due_in(b, earlier) }
  claim before_landing(a, frame) == before_landing(b, frame)
  decreases max(frame, 0)

  if frame <= 0 { return }
  later_dollops_change_nothing(a, b, frame - 1)

  // In the frame before, each lands just its due dollops, and those are the same.
  only_the_due_land(before_landing(a, frame - 1), a, frame - 1)
  only_the_due_land(before_landing(a, frame - 1), b, frame - 1)
}

proof fn only_the_due_land(before: History, pours: [Pour], frame: Int) {
  claim landed(before, pours, frame) == landed(before, due_in(pours, frame), frame)
  decreases pours.size

  if pours.size > 0 { only_the_due_land(before, pours[..pours.size - 1], frame) }
}

// Every dollop has landed by this frame, and the next one changes nothing.
pub spec fn is_over(pours: [Pour], frame: Int) -> Bool {
  played(pours, frame).is_still() and every pour in pours { pour.frame <= frame }
}

// No later frame changes anything either.
pub proof fn stays_still(pours: [Pour], since: Int, frame: Int) {
  require 0 <= since <= frame and is_over(pours, since)
  claim played(pours, frame).looks_like(played(pours, since))
  decreases frame

  if frame > since {
    stays_still(pours, since, frame - 1)
    the_past_is_forgotten(played(pours, frame - 1), played(pours, since))
  }
}

proof fn the_past_is_forgotten(a: History, b: History) {
  require a.looks_like(b)
  claim a.next().looks_like(b.next())

  prove every tile: Tile { a.outflow_of(tile) == b.outflow_of(tile) }
}
