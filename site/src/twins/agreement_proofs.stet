// The lemmas behind `copies_agree`. Each is proved from our side, and then used from both.
part of agreement

proof fn copies_land_alike(pair: Pair, ours: [Pour], theirs: [Pour], frame: Int) {
  require pair.back.undoes(pair.motion) and is_copied(ours, theirs, pair.motion)
  require is_echoed(pair.ours, pair.theirs, pair.motion)
  claim is_echoed(landed(pair.ours, ours, frame), landed(pair.theirs, theirs, frame), pair.motion)
  decreases ours.size

  if ours.size == 0 { return }
  last = ours.size - 1
  copies_land_alike(pair, ours[..last], theirs[..last], frame)
  moves_back(pair.motion, pair.back, ours[last].tile)
}

// Dollops only land on tiles that match, so they can't cover up what got onto one that differs.
proof fn dollops_hide_no_stray(ours: [Pour], theirs: [Pour], motion: Motion, frame: Int) {
  require is_copied(ours, theirs, motion) and keeps_to_matches(played(ours, frame), motion)
  claim keeps_to_matches(before_landing(ours, frame), motion)
}

spec data Pair { ours: History, theirs: History, motion: Motion, back: Motion }

spec fn Pair.swapped(self) -> Pair {
  Pair { ours: @theirs, theirs: @ours, motion: @back, back: @motion }
}

// The two agree now, and neither is about to get onto a tile that differs.
spec fn Pair.is_in_step(self) -> Bool { @keeps_our_half() and @swapped().keeps_our_half() }

spec fn Pair.keeps_our_half(self) -> Bool {
  opaque

  claim if result { @back.undoes(@motion) }

  @back.undoes(@motion)
    and is_echoed(@ours, @theirs, @motion)
    and @ours.is_in_reach()
    and keeps_to_matches(@ours.next(), @motion)
}

// What that says of one tile.
proof fn look_at(pair: Pair, tile: Tile) {
  require pair.is_in_step() and tile.corner.is_in_reach()
  claim pair.theirs.on(pair.motion.image(tile)) == pair.ours.on(tile)
  claim pair.ours.on(tile).is_clean() or is_surrounded(tile)
  claim pair.ours.next().on(tile).is_clean() or has_tile(pair.motion.image(tile))
}

// Across a side of a tile that has something on it, either both see the same, or ours sees a clean
// tile and sends it nothing.
proof fn our_side_is_alike_or_idle(pair: Pair, tile: Tile, side: SideNumber) {
  spec other = beside(tile, side)
  spec twin = pair.motion.image(tile)

  require pair.is_in_step() and not pair.ours.on(tile).is_clean()

  claim if has_tile(pair.motion.image(other)) {
    pair.theirs.spot(beside(twin, pair.motion.move_side(side))) == pair.ours.spot(other)
  } else {
    pair.ours.on(other).is_clean() and pair.ours.outflow_of(tile).sent[side].is_empty()
  }

  look_at(pair, tile)
  look_at(pair, other)
  if has_tile(pair.motion.image(other)) {
    neighbors_stay_neighbors(pair.motion, tile, side)
  } else {
    history.only_a_crossing_marks_a_tile(pair.ours, other)
    neighbors_are_mutual(tile, side)
    prove pair.ours.flow_onto(other, facing(tile, side)).is_empty()
  }
}

spec fn is_alike_or_idle(pair: Pair, tile: Tile, side: SideNumber) -> Bool {
  (twin, twin_side) = (pair.motion.image(tile), pair.motion.move_side(side))
  (ours, theirs) = (pair.ours.spot(beside(tile, side)), pair.theirs.spot(beside(twin, twin_side)))
  ours == theirs
    or (ours.stuff.is_clean()
      and pair.ours.outflow_of(tile).sent[side].is_empty()
      and theirs.stuff.is_clean()
      and pair.theirs.outflow_of(twin).sent[twin_side].is_empty())
}

proof fn both_sides_are_alike_or_idle(pair: Pair, tile: Tile, side: SideNumber) {
  require pair.is_in_step() and not pair.ours.on(tile).is_clean()
  claim is_alike_or_idle(pair, tile, side)

  look_at(pair, tile)
  moves_back(pair.motion, pair.back, tile)
  our_side_is_alike_or_idle(pair, tile, side)
  our_side_is_alike_or_idle(pair.swapped(), pair.motion.image(tile), pair.motion.move_side(side))
}

proof fn outflows_agree(pair: Pair, tile: Tile) {
  spec twin = pair.motion.image(tile)
  spec ours = pair.ours.outflow_of(tile)
  spec theirs = pair.theirs.outflow_of(twin)

  require pair.is_in_step() and tile.corner.is_in_reach()

  claim theirs.kept == ours.kept
  claim every side in 0..4 { theirs.sent[pair.motion.move_side(side)] == ours.sent[side] }

  look_at(pair, tile)
  clean_tiles_send_nothing(pair.ours, tile)
  clean_tiles_send_nothing(pair.theirs, twin)
  if pair.ours.on(tile).is_clean() { return }
  both_sides_are_alike_or_idle(pair, tile, 0)
  both_sides_are_alike_or_idle(pair, tile, 1)
  both_sides_are_alike_or_idle(pair, tile, 2)
  both_sides_are_alike_or_idle(pair, tile, 3)
  unfold pair.theirs.outflow_of(twin)
  here = pair.ours.spot(tile)
  [a, b, c, d] = pair.theirs.around(twin)
  if pair.motion.move_side(0) == 0 {
    flow.untouched_tiles_change_nothing(here, pair.ours.around(tile), [a, b, c, d])
  } else {
    flow.turning_changes_nothing(here, a, b, c, d)
    flow.turning_changes_nothing(here, b, c, d, a)
    flow.untouched_tiles_change_nothing(here, pair.ours.around(tile), [c, d, a, b])
  }
}

// Whatever crosses onto one of our tiles crosses onto its twin too.
proof fn our_crossings_are_theirs(pair: Pair, tile: Tile, side: SideNumber) {
  spec twin = pair.motion.image(tile)
  spec crossing = pair.ours.flow_onto(tile, side)

  require pair.is_in_step() and is_floor(tile)

  claim if not crossing.is_empty() {
    is_floor(twin) and pair.theirs.flow_onto(twin, pair.motion.move_side(side)) == crossing
  }

  if crossing.is_empty() { return }
  (from, over) = (beside(tile, side), facing(tile, side))
  unfold pair.ours.flow_onto(tile, side)
  clean_tiles_send_nothing(pair.ours, from)
  neighbors_are_mutual(tile, side)
  our_side_is_alike_or_idle(pair, from, over)
  look_at(pair, from)
  neighbors_stay_neighbors(pair.motion, from, over)
  neighbors_stay_neighbors(pair.motion, tile, side)
  outflows_agree(pair, from)
}

proof fn inflows_agree(pair: Pair, tile: Tile) {
  spec twin = pair.motion.image(tile)

  require pair.is_in_step() and is_floor(tile) and is_floor(twin)

  claim pair.theirs.inflow_of(twin) == pair.ours.inflow_of(tile)

  moves_back(pair.motion, pair.back, tile)
  prove every side in 0..4 {
    pair.theirs.flow_onto(twin, pair.motion.move_side(side)) == pair.ours.flow_onto(tile, side)
  } by {
    our_crossings_are_theirs(pair, tile, side)
    our_crossings_are_theirs(pair.swapped(), twin, pair.motion.move_side(side))
  }

  unfold pair.ours.inflow_of(tile)
}

// Whatever is on one of our tiles after the frame is on its twin too.
proof fn our_next_stuff_is_theirs(pair: Pair, tile: Tile) {
  spec twin = pair.motion.image(tile)

  require pair.is_in_step()

  claim pair.ours.next().on(tile).is_clean()
    or pair.theirs.next().on(twin) == pair.ours.next().on(tile)

  if pair.ours.next().on(tile).is_clean() { return }
  look_at(pair, tile)
  if pair.ours.on(tile).is_clean() { history.only_a_crossing_marks_a_tile(pair.ours, tile) }
  prove every side in 0..4 { pair.ours.flow_onto(tile, side).is_empty() or is_floor(twin) } by {
    our_crossings_are_theirs(pair, tile, side)
  }

  outflows_agree(pair, tile)
  inflows_agree(pair, tile)
}

proof fn next_frames_agree(pair: Pair) {
  require pair.is_in_step()
  claim is_echoed(pair.ours.next(), pair.theirs.next(), pair.motion)

  prove every tile: Tile {
    if tile.corner.is_in_reach() {
      pair.theirs.next().on(pair.motion.image(tile)) == pair.ours.next().on(tile)
    }
  } by {
    twin = pair.motion.image(tile)
    our_next_stuff_is_theirs(pair, tile)
    our_next_stuff_is_theirs(pair.swapped(), twin)
    if twin.corner.is_in_reach() { moves_back(pair.motion, pair.back, tile) }
  }
}
