// The lemmas behind `next_frame`. That has each place send to its neighbors in turn, where a
// history has each tile gather from its four sides. None of this runs.
part of spill

// What one frame starts from. Side `i` of place `number` sends on turn `4 * number + i`.
spec data Round { places: List<Place>, past: History }

spec fn Round.is_sound(self) -> Bool {
  opaque

  is_true_to_the_floor(@places) and takes_in(@places, @past)
}

// A tile that has no place comes after them all.
spec fn Round.number_of(self, tile: Tile) -> Int {
  opaque

  claim 0 <= result <= @places.size
  claim if result < @places.size {
    @places[result].tile == tile
  } else {
    every place in @places { place.tile != tile }
  }

  @places.find_where(place => place.tile == tile) else @places.size
}

// What has come over one side of a tile before a turn.
spec fn Round.share(self, tile: Tile, side: SideNumber, turn: Int) -> Flow {
  opaque

  if 4 * @number_of(beside(tile, side)) + facing(tile, side) < turn {
    @past.flow_onto(tile, side)
  } else {
    Flow {}
  }
}

// All that has come to a place before a turn.
spec fn Round.gathered(self, number: Int, turn: Int) -> Flow {
  opaque

  require 0 <= number < @places.size

  tile = @places[number].tile
  total(@share(tile, 0, turn), @share(tile, 1, turn), @share(tile, 2, turn), @share(tile, 3, turn))
}

spec fn Round.are_logged(self, inflows: [Flow], arrivals: [Arrival], frame: Int) -> Bool {
  inflows.size == @places.size
    and (every arrival in arrivals { arrival.frame == frame and arrival.follows(@past) })
    and every number, place in @places {
      inflows[number].is_empty()
        or not place.neighbors.is_empty()
        or is_reached(arrivals, place.tile)
    }
}

// The water and the ducks that are on tiles or between them are all that there were at the start.
spec fn adds_up(resting: [Stuff], moving: [Flow], at_start: [Stuff]) -> Bool {
  water_on(resting) + moving.sum(sent => sent.water) == water_on(at_start)
    and ducks_on(resting) + moving.sum(sent => sent.ducks + sent.burning_ducks)
      == ducks_on(at_start)
}

// What a place has yet to send, when it gets to side `i`.
spec fn unsent(sent: [Flow; 4], i: Int) -> [Flow] {
  [a, b, c, d] = sent
  match i {
    0 => [a, b, c, d]
    1 => [b, c, d]
    2 => [c, d]
    3 => [d]
    else => []
  }
}

proof fn sending_adds_up(
  resting: [Stuff],
  moving: [Flow],
  at_start: [Stuff],
  sent: [Flow; 4],
  i: SideNumber,
  to: Int,
) {
  spec after = moving.with_item_at(to, moving[to].plus(sent[i]))

  require 0 <= to < moving.size and adds_up(resting, moving + unsent(sent, i), at_start)

  claim if sent[i].is_empty() { adds_up(resting, moving + unsent(sent, i + 1), at_start) }
  claim if moving[to].plus(sent[i]) returns _ {
    adds_up(resting, after + unsent(sent, i + 1), at_start)
  }

  cases i
}

pub spec fn has_room_for(places: [Place], past: History) -> Bool {
  every tile: Tile {
    past.on(tile).is_clean() or any place in places { place.tile == tile }
  }
}

pub proof fn new_places_are_clean(before: [Place], after: [Place], past: History) {
  require has_room_for(before, past) and has_grown(before, after) and is_true_to_the_floor(after)
  claim every number in before.size..after.size { past.on(after[number].tile).is_clean() }
}

proof fn outflow_by_numbers(round: Round, spots: [Spot], number: Int) {
  spec around = round.places[number].neighbors

  require round.is_sound() and 0 <= number < round.places.size and around.size == 4
  require spots.size == round.places.size
  require every k, place in round.places { spots[k] == round.past.spot(place.tile) }

  claim every k in around { k < spots.size }
  claim round.past.outflow_of(round.places[number].tile) == flow.outflow(spots[number], [
    spots[around[0]],
    spots[around[1]],
    spots[around[2]],
    spots[around[3]],
  ])
}

proof fn nothing_is_gathered_at_first(round: Round) {
  claim every k in 0..round.places.size { round.gathered(k, 0).is_empty() }
}

proof fn untouched_places_send_nothing(round: Round, number: Int) {
  spec place = round.places[number]

  require round.is_sound() and 0 <= number < round.places.size

  claim if place.neighbors.size != 4 {
    round.past.outflow_of(place.tile).kept == round.past.on(place.tile)
  }

  claim if place.neighbors.size != 4 {
    every k in 0..round.places.size {
      round.gathered(k, 4 * (number + 1)) == round.gathered(k, 4 * number)
    }
  }

  if place.neighbors.size == 4 { return }
  untouched_places_are_clean(round, number)
  prove every tile: Tile {
    every side in 0..4 {
      round.share(tile, side, 4 * (number + 1)) == round.share(tile, side, 4 * number)
    }
  }
}

proof fn untouched_places_are_clean(round: Round, number: Int) {
  require round.is_sound() and 0 <= number < round.places.size
  require round.places[number].neighbors.size != 4
  claim round.past.on(round.places[number].tile).is_clean()
}

// What a lemma needs to know about one side of a touched place.
proof fn look_across(round: Round, number: Int, i: SideNumber) {
  spec place = round.places[number]
  spec to = place.neighbors[i]

  require round.is_sound() and 0 <= number < round.places.size and place.neighbors.size == 4

  claim to < round.places.size and round.places[to].tile == beside(place.tile, i)
  claim is_floor(place.tile) and is_floor(beside(place.tile, i))
  claim round.past.flow_onto(beside(place.tile, i), facing(place.tile, i))
    == round.past.outflow_of(place.tile).sent[i]

  floor.neighbors_are_mutual(place.tile, i)
}

proof fn has_its_own_number(round: Round, number: Int) {
  require round.is_sound() and 0 <= number < round.places.size
  claim round.number_of(round.places[number].tile) == number and is_floor(round.places[number].tile)
}

proof fn one_more_is_gathered(round: Round, number: Int, i: SideNumber) {
  spec place = round.places[number]
  spec turn = 4 * number + i
  spec sent = round.past.outflow_of(place.tile).sent[i]

  require round.is_sound() and 0 <= number < round.places.size and place.neighbors.size == 4

  claim every k in 0..round.places.size {
    round.gathered(k, turn + 1)
      == if k == place.neighbors[i] {
        total(round.gathered(k, turn), sent, Flow {}, Flow {})
      } else {
        round.gathered(k, turn)
      }
  } by {
    one_share_changes(round, number, i, k, 0)
    one_share_changes(round, number, i, k, 1)
    one_share_changes(round, number, i, k, 2)
    one_share_changes(round, number, i, k, 3)
  }
}

proof fn one_share_changes(round: Round, number: Int, i: SideNumber, k: Int, side: SideNumber) {
  spec place = round.places[number]
  spec before = round.share(round.places[k].tile, side, 4 * number + i)
  spec after = round.share(round.places[k].tile, side, 4 * number + i + 1)

  require round.is_sound() and 0 <= number < round.places.size and place.neighbors.size == 4
  require 0 <= k < round.places.size

  claim if k == place.neighbors[i] and side == facing(place.tile, i) {
    before.is_empty() and after == round.past.outflow_of(place.tile).sent[i]
  } else {
    after == before
  }

  look_across(round, number, i)
  has_its_own_number(round, number)
  has_its_own_number(round, k)
  has_its_own_number(round, place.neighbors[i])
  floor.neighbors_are_mutual(place.tile, i)
  if beside(round.places[k].tile, side) == place.tile {
    floor.neighbors_are_mutual(round.places[k].tile, side)
  }
}

proof fn arrival_is_real(round: Round, number: Int, i: SideNumber, frame: Int) {
  spec place = round.places[number]
  spec to = place.neighbors[i]
  spec sent = round.past.outflow_of(place.tile).sent[i]

  require round.is_sound() and 0 <= number < round.places.size and place.neighbors.size == 4
  require to < round.places.size and round.places[to].neighbors.is_empty() and not sent.is_empty()

  claim (Arrival {
    frame,
    side: place.tile.sides()[i],
    onto: round.places[to].tile,
    flow: sent,
  }).follows(round.past)

  look_across(round, number, i)
  untouched_places_are_clean(round, to)
  floor.neighbors_are_mutual(place.tile, i)
}

proof fn all_is_gathered_at_last(round: Round) {
  spec end = 4 * round.places.size

  require round.is_sound()

  claim every k, place in round.places {
    round.gathered(k, end) == round.past.inflow_of(place.tile)
  }

  prove every tile: Tile {
    every side in 0..4 {
      round.share(tile, side, end) == round.past.flow_onto(tile, side)
    }
  } by {
    history.clean_tiles_send_nothing(round.past, beside(tile, side))
  }
}

proof fn nothing_is_missed(round: Round, inflows: [Flow], arrivals: [Arrival], frame: Int) {
  require round.is_sound() and round.are_logged(inflows, arrivals, frame)
  require every k, place in round.places { inflows[k] == round.past.inflow_of(place.tile) }
  claim every tile: Tile {
    round.past.next().on(tile).is_clean()
      or is_touched(round.places, tile)
      or is_reached(arrivals, tile)
  }

  claim has_room_for(round.places, round.past.next())

  prove every tile: Tile {
    round.past.next().on(tile).is_clean() or round.number_of(tile) < round.places.size
  } by {
    spreads_only_to_places(round, tile)
  }
}

proof fn spreads_only_to_places(round: Round, tile: Tile) {
  require round.is_sound()
  claim if not round.past.next().on(tile).is_clean() {
    round.number_of(tile) < round.places.size
      and (is_touched(round.places, tile) or not round.past.inflow_of(tile).is_empty())
  }

  if round.past.next().on(tile).is_clean() or not round.past.on(tile).is_clean() { return }
  history.clean_tiles_send_nothing(round.past, tile)
  prove every side in 0..4 {
    round.past.flow_onto(tile, side).is_empty() or round.number_of(tile) < round.places.size
  } by {
    from = beside(tile, side)
    unfold round.past.flow_onto(tile, side)
    prove is_touched(round.places, from)
    floor.neighbors_are_mutual(tile, side)
    look_across(round, round.number_of(from), facing(tile, side))
  }
}
