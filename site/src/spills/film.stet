// A whole spill, to be played, paused and wound back.
import ../tiling/floor { is_floor, is_laid }
import ../tiling/tile { Tile }
import ./history { History, is_over, landed, played }
import ./layout { Layout, Place, has_grown, is_touched, is_true_to_the_floor }
import ./mess { Pour }
import ./spill {
  Arrival, Spill, has_contents, is_reached, new_places_are_clean, next_frame, shows, takes_in,
}
import ./stuff { Stuff }

part film_proofs

// Keeping every frame of a large mess would take too much memory, so the rest are worked out again.
const key_frame_gap = 8

pub type Film {
  pub readonly pours: List<Pour>,
  pub readonly layout: Layout,
  pub readonly arrivals: List<Arrival>,
  pub readonly last_frame: Int,
  // It's false if the film ran out first.
  pub readonly has_come_to_rest: Bool,
  key_frames: List<List<Stuff>>,
  // How many frames were asked for.
  pub readonly length: ProofOnly<Int>,
}
  claim every pour in @pours { is_floor(pour.tile) }
  // It only ends early if every dollop has landed, and nothing more would happen.
  claim 0 <= @last_frame <= @length
  claim @last_frame == @length or is_over(@pours, @last_frame)
  claim @has_come_to_rest == (@last_frame < @length)
  claim @key_frames.size == @last_frame / key_frame_gap + 1
  claim every i, kept in @key_frames {
    is_key_frame(@layout.places, kept, played(@pours, i * key_frame_gap))
  }
  claim every frame in 0..=@last_frame { takes_in(@layout.places, played(@pours, frame)) }
  // The arrivals are real and in order, and none is missing.
  claim are_real(@arrivals, @pours, @length)
  claim every frame in 0..=@last_frame { account_for(@arrivals, @pours, frame) }

pub spec fn are_real(arrivals: [Arrival], pours: [Pour], length: Int) -> Bool {
  (every arrival in arrivals {
    1 <= arrival.frame <= length and arrival.follows(played(pours, arrival.frame - 1))
  })
    and every later in 0..arrivals.size {
      every earlier in 0..later { arrivals[earlier].frame <= arrivals[later].frame }
    }
}

// Whatever is on a tile in this frame was poured there, or else has arrived by now.
pub spec fn account_for(arrivals: [Arrival], pours: [Pour], frame: Int) -> Bool {
  opaque

  every tile: Tile {
    played(pours, frame).on(tile).is_clean()
      or (any pour in pours { pour.tile == tile })
      or any arrival in arrivals { arrival.onto == tile and arrival.frame <= frame }
  }
}

// Films from frame 0 until all is over, or to frame `max_frames`.
pub fn Film.new(pours: [Pour], max_frames: Int) -> Film {
  claim result.pours == pours and result.length == max(max_frames, 0)

  // Even a dollop that's too late for this film has to have a tile.
  if not pours.all(pour => pour.tile.corner.is_in_reach() and is_laid(pour.tile)) {
    panic("dollops land on the floor")
  }

  last_due = mess.last_due(pours)
  var spill = Spill(pours), last_frame = 0
  var key_frames: List<List<Stuff>> = [spill.contents]
  while last_frame < max_frames {
    invariant 0 <= last_frame <= max(max_frames, 0) and spill.frame == last_frame
    invariant key_frames.size == last_frame / key_frame_gap + 1
    invariant is_filming(spill, pours, key_frames)  // The film is true so far.

    spec earlier = spill
    if not spill.advance(may_rest: last_frame >= last_due) { break }
    spec moved = spill
    spill.land(pours)
    proof filming_goes_on(earlier, moved, spill, pours, key_frames)
    last_frame += 1
    if last_frame % key_frame_gap == 0 {
      proof key_frame_is_kept(spill)
      key_frames.push(spill.contents)
    }
  }

  Film {
    pours,
    layout: spill.layout,
    arrivals: spill.arrivals,
    last_frame,
    has_come_to_rest: last_frame < max_frames,
    key_frames,
    length: proof_only(max(max_frames, 0)),
  }
}

// The history that a frame stands for.
pub spec fn Film.at(self, frame: Int) -> History { played(@pours, max(min(frame, @length), 0)) }

// What's on each place. The first and last frames are held.
pub fn Film.contents_at(self, frame: Int) -> List<Stuff> {
  claim shows(@layout.places, result, @at(frame))

  wanted = frame.clamp(0, @last_frame)
  var contents = @key_frames[wanted / key_frame_gap]
  contents.grow_to(@layout.places.size, Stuff {})
  for reached in wanted - wanted % key_frame_gap..wanted {
    // Each pass takes the contents on by one frame of the history.
    invariant has_contents(@layout.places, contents, played(@pours, reached))

    spec past = played(@pours, reached)
    contents = next_frame(@layout.places, contents, reached + 1, proof_only(past)).0
    @land_again(edit contents, reached + 1, proof_only(past.next()))
  }

  proof last_frame_is_held(self, frame)
  contents
}

// One frame, as a spill that more can be poured on.
pub fn Film.spill_at(self, frame: Int) -> Spill {
  claim result.past == @at(frame)

  Spill.resumed(@layout, @contents_at(frame), frame, proof_only(@at(frame)))
}

fn Film.land_again(self, edit contents: List<Stuff>, frame: Int, past: ProofOnly<History>) {
  proved require has_contents(@layout.places, contents, past)
  claim has_contents(@layout.places, contents, landed(past, @pours, frame))

  for count, pour in @pours {
    invariant has_contents(@layout.places, contents, landed(past, @pours[..count], frame))

    if pour.frame != frame { continue }
    number = @layout.find(pour.tile)
    contents[number] = mess.with_item(contents[number], pour.item)
    proof history.pouring_changes_one_tile(landed(past, @pours[..count], frame), pour)
  }
}

// What a frame has on any tile of the floor, read off the lists that the page paints from.
pub spec fn Film.shown_on(self, tile: Tile, frame: Int) -> Stuff {
  number = @layout.places.find_where(place => place.tile == tile) else return Stuff {}
  @contents_at(frame).get(number) else Stuff {}
}

pub proof fn shows_its_history(film: Film, tile: Tile, frame: Int) {
  require film.contents_at(frame) returns _
  claim film.shown_on(tile, frame) == film.at(frame).on(tile)
}

// What's claimed of the frames that were filmed is true of those after an early end too.
pub proof fn covers_its_whole_length(film: Film, frame: Int) {
  spec past = played(film.pours, frame)

  require 0 <= frame <= film.length

  claim past.is_in_reach() and account_for(film.arrivals, film.pours, frame)

  held = min(frame, film.last_frame)
  last_frame_is_held(film, frame)
  touched_tiles_are_surrounded(film.layout.places, past)
  unfold account_for(film.arrivals, film.pours, held)
}
