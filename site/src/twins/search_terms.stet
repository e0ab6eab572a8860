// The words that the search's claims are written in. None of this runs.
part of search

// Each tile in either loop is laid in the other place too.
pub spec fn holds_the_same_tiles(elastic: Elastic, twin: Motion) -> Bool {
  opaque

  (if elastic.tiles() returns ours { are_laid_after(twin, ours) })
    and if tiles_at_twin(elastic, twin) returns theirs { are_laid_after(twin.reversed(), theirs) }
}

spec fn are_laid_after(motion: Motion, tiles: [Tile]) -> Bool {
  every tile in tiles {
    if motion.move_tile(tile) returns moved { has_tile(moved) }
  }
}

// No two loops overlap. So home is never its own twin, and no place is offered twice.
spec fn are_apart(twins: [Motion], elastic: Elastic) -> Bool {
  every count, twin in twins { has_room(twin, twins[..count], elastic) }
}

spec fn has_room(twin: Motion, others: [Motion], elastic: Elastic) -> Bool {
  is_clear_of(elastic.center(), twin, elastic)
    and every other in others { is_clear_of(other.move(elastic.center()), twin, elastic) }
}

// A twin's loop doesn't overlap the one that's round `center`.
spec fn is_clear_of(center: Vector, twin: Motion, elastic: Elastic) -> Bool {
  center.distance_to(twin.move(elastic.center())) >= 2.0 * elastic.radius()
}

spec fn are_in_order(twins: [Motion], elastic: Elastic) -> Bool {
  every i in 1..twins.size { not is_nearer(twins[i], twins[i - 1], elastic) }
}

spec fn is_nearer(a: Motion, b: Motion, elastic: Elastic) -> Bool {
  distance_to_twin(elastic, a) < distance_to_twin(elastic, b)
}

spec fn are_best_of(copies: [Motion], twins: [Motion], elastic: Elastic) -> Bool {
  (every twin in twins { copies.has(twin) })
    and every motion in copies { is_fairly_treated(motion, twins, elastic) }
}

// A copy is only passed over if its loop would overlap home's or that of a twin that's as near, or
// if three others are as near.
spec fn is_fairly_treated(motion: Motion, twins: [Motion], elastic: Elastic) -> Bool {
  twins.has(motion)
    or not is_clear_of(elastic.center(), motion, elastic)
    or (any twin in twins {
      not is_nearer(motion, twin, elastic)
        and not is_clear_of(twin.move(elastic.center()), motion, elastic)
    })
    or (twins.size == twin_count and every twin in twins { not is_nearer(motion, twin, elastic) })
}

// A search for copies of a patch, out to `reach`.
data Sweep { patch: [Tile], center: Vector, reach: F64, middle: Tile }

// Every copy that lays the middle tile on one of these has been found.
spec fn Sweep.has_tried(self, others: [Tile], found: [Motion]) -> Bool {
  every other in others {
    every tenths in 0..10 { @has_tried_turn(other, tenths, found) }
  }
}

spec fn Sweep.has_tried_turn(self, other: Tile, tenths: Tenths, found: [Motion]) -> Bool {
  if @copy_onto(other, tenths) is some(motion) { found.has(motion) }
}

fn Sweep.copy_onto(self, other: Tile, tenths: Tenths) -> Motion? {
  motion = Motion.taking(@middle, other, tenths)
  fits = motion.move_tile(@middle) == other and @patch.all(tile => motion.matches(tile))
  if fits and motion.move(@center).distance_to(@center) <= @reach { motion } else { none }
}
