// The brief's central rule, for any mess, any turn and slide, and any number of frames.
// None of this runs.
import ../spills/flow { Flow, Spot }
import ../spills/history {
  History, before_landing, clean_tiles_send_nothing, is_surrounded, landed, played,
}
import ../spills/mess { Pour }
import ../tiling/floor { beside, facing, has_tile, is_floor, neighbors_are_mutual }
import ../tiling/tile { SideNumber, Tile }
import ./motion { Motion, moves_back, neighbors_stay_neighbors, undoing_is_mutual }

part agreement_proofs

// Each tile of one floor has just what its image has on the other.
pub spec fn is_echoed(ours: History, theirs: History, motion: Motion) -> Bool {
  every tile: Tile {
    if tile.corner.is_in_reach() { theirs.on(motion.image(tile)) == ours.on(tile) }
  }
}

// Nothing is on a tile that the other place hasn't got.
pub spec fn keeps_to_matches(ours: History, motion: Motion) -> Bool {
  opaque

  every tile: Tile { ours.on(tile).is_clean() or has_tile(motion.image(tile)) }
}

// The same things are poured in the same order and the same frames, on matching tiles.
pub spec fn is_copied(ours: [Pour], theirs: [Pour], motion: Motion) -> Bool {
  ours.size == theirs.size and every i, pour in ours {
    is_floor(pour.tile)
      and is_floor(theirs[i].tile)
      and theirs[i].tile == motion.image(pour.tile)
      and theirs[i].item == pour.item
      and theirs[i].frame == pour.frame
  }
}

// A mess and its copy agree on every tile, until something gets onto a tile that differs.
pub proof fn copies_agree(ours: [Pour], theirs: [Pour], motion: Motion, back: Motion, frame: Int) {
  require back.undoes(motion) and is_copied(ours, theirs, motion) and frame >= 0
  require every earlier in 0..frame {
    played(ours, earlier).is_in_reach() and played(theirs, earlier).is_in_reach()
  }

  require every reached in 1..=frame {
    keeps_to_matches(played(ours, reached), motion)
      and keeps_to_matches(played(theirs, reached), back)
  }

  claim is_echoed(played(ours, frame), played(theirs, frame), motion)
  claim is_echoed(played(theirs, frame), played(ours, frame), back)
  decreases frame

  undoing_is_mutual(motion, back)
  prove every i, pour in ours { back.image(theirs[i].tile) == pour.tile } by {
    moves_back(motion, back, pour.tile)
  }

  // First the floors move alike.
  if frame > 0 {
    copies_agree(ours, theirs, motion, back, frame - 1)
    pair = Pair { ours: played(ours, frame - 1), theirs: played(theirs, frame - 1), motion, back }
    dollops_hide_no_stray(ours, theirs, motion, frame)
    dollops_hide_no_stray(theirs, ours, back, frame)
    prove pair.is_in_step() and pair.swapped().is_in_step()
    next_frames_agree(pair)
    next_frames_agree(pair.swapped())  // The same goes from their side.
  }

  // Then what lands matches, as seen from either floor.
  moved = Pair {
    ours: before_landing(ours, frame),
    theirs: before_landing(theirs, frame),
    motion,
    back,
  }

  copies_land_alike(moved, ours, theirs, frame)
  copies_land_alike(moved.swapped(), theirs, ours, frame)
}
