// Finds the nearest places that have exactly the arrangement of tiles that's inside the elastic.
import ../tiling/floor { has_tile }
import ../tiling/survey { tile_at, tiles_within }
import ../tiling/tile { Tile }
import ../vector { Vector }
import ./elastic { Elastic }
import ./motion { Motion, Tenths }

part search_terms

pub const twin_count = 3

// Every patch of a Penrose tiling comes round again within a few times its own width. So a search
// shouldn't get this far, but it mustn't hang the page if it does.
const farthest_search = 500.0

// The motions that take the loop to its twins, nearest first. None of the loops overlap.
pub fn find_twins(elastic: Elastic) -> List<Motion> {
  claim every motion in result { holds_the_same_tiles(elastic, motion) }
  claim result.size <= twin_count and are_apart(result, elastic) and are_in_order(result, elastic)

  // They're the best that a search found, and there are three unless that went to its limit.
  claim any reach: F64 {
    are_best_of(exact_copies_within(elastic, reach), result, elastic)
      and (result.size == twin_count or reach > farthest_search)
  }

  var reach = elastic.radius() * 4.0
  loop {
    twins = nearest_apart(exact_copies_within(elastic, reach), elastic)
    if twins.size == twin_count or reach > farthest_search { return twins }
    reach *= 1.5
  }
}

pub fn distance_to_twin(elastic: Elastic, motion: Motion) -> F64 {
  motion.move(elastic.center()).distance_to(elastic.center())
}

// The tiles that a twin's loop holds. Each is measured as if it lay at home, so that rounding can't
// put a tile that's right on the rim inside one loop and outside the other.
pub fn tiles_at_twin(elastic: Elastic, motion: Motion) -> List<Tile> {
  back = motion.reversed()
  nearby = tiles_within(motion.move(elastic.center()), elastic.radius() + 0.1)
  nearby.filter(tile => elastic.holds(back.move_tile(tile)))
}

// A place can have every tile of the loop, and also one that differs just inside its rim.
fn exact_copies_within(elastic: Elastic, reach: F64) -> List<Motion> {
  claim every motion in result { holds_the_same_tiles(elastic, motion) }
  claim every motion in copies_within(elastic.tiles(), elastic.center(), reach) {
    if holds_the_same_tiles(elastic, motion) { result.has(motion) }
  }

  copies_within(elastic.tiles(), elastic.center(), reach).filter(motion => {
    back = motion.reversed()
    tiles_at_twin(elastic, motion).all(tile => back.matches(tile))
  })
}

// Tries laying the patch's middle tile on each tile of the same shape, both ways round.
fn copies_within(patch: [Tile], center: Vector, reach: F64) -> List<Motion> {
  spec sweep = Sweep { patch, center, reach, middle: tile_at(center) }
  claim every motion in result {
    every tile in patch { has_tile(motion.move_tile(tile)) }
  }

  claim sweep.has_tried(tiles_within(center, reach + 1.0), result)

  middle = tile_at(center)
  nearby = tiles_within(center, reach + 1.0)
  var copies = List<Motion>()
  for count, other in nearby {
    invariant sweep.has_tried(nearby[..count], copies)

    if other.shape != middle.shape { continue }
    for tenths in 0..10 {
      invariant sweep.has_tried(nearby[..count], copies)
      invariant every turn in 0..tenths { sweep.has_tried_turn(other, turn, copies) }

      if (Motion { tenths }).move_direction(middle.first) != other.first { continue }
      motion = Motion.taking(middle, other, tenths)
      if patch.all(tile => motion.matches(tile))
          and motion.move(center).distance_to(center) <= reach {
        copies.push(motion)
      }
    }
  }

  copies
}

fn nearest_apart(copies: [Motion], elastic: Elastic) -> List<Motion> {
  claim result.size <= twin_count and are_apart(result, elastic) and are_in_order(result, elastic)
  claim are_best_of(copies, result, elastic)

  var twins = List<Motion>()
  var taken: List<Vector> = [elastic.center()]
  queue = copies.sorted_by(motion => distance_to_twin(elastic, motion))
  for count, motion in queue {
    invariant taken.size == twins.size + 1 and identical(taken[0], elastic.center())
    invariant every i, twin in twins { identical(taken[i + 1], twin.move(elastic.center())) }
    invariant twins.size <= twin_count
      and are_apart(twins, elastic)
      and are_in_order(twins, elastic)
    invariant every i in 0..count { is_fairly_treated(queue[i], twins, elastic) }
    invariant every twin in twins {
      every i in count..queue.size { not is_nearer(queue[i], twin, elastic) }
    }

    center = motion.move(elastic.center())
    is_apart = taken.all(other => other.distance_to(center) >= 2.0 * elastic.radius())
    if is_apart and twins.size < twin_count {
      twins.push(motion)
      taken.push(center)
    }
  }

  twins
}
