// The lemmas behind a Film's claims. None of this runs.
part of film

// A key frame leaves out the places that were added after it, which were clean then.
spec fn is_key_frame(places: [Place], kept: [Stuff], past: History) -> Bool {
  opaque

  kept.size <= places.size
    and takes_in(places, past)
    and every number, place in places { past.on(place.tile) == (kept.get(number) else Stuff {}) }
}

// A Film's claims hold of the frames so far.
spec fn is_filming(spill: Spill, pours: [Pour], key_frames: [List<Stuff>]) -> Bool {
  places = spill.layout.places
  spill.frame >= 0
    and spill.past == played(pours, spill.frame)
    and (every i, kept in key_frames {
      is_key_frame(places, kept, played(pours, i * key_frame_gap))
    })
    and (every frame in 0..=spill.frame { takes_in(places, played(pours, frame)) })
    and (every frame in 0..=spill.frame { account_for(spill.arrivals, pours, frame) })
    and are_real(spill.arrivals, pours, spill.frame)
    and touches_are_explained(spill, pours)
}

spec fn touches_are_explained(spill: Spill, pours: [Pour]) -> Bool {
  every tile: Tile {
    if is_touched(spill.layout.places, tile) {
      (any pour in pours { pour.tile == tile }) or is_reached(spill.arrivals, tile)
    }
  }
}

proof fn key_frame_is_kept(spill: Spill) {
  claim is_key_frame(spill.layout.places, spill.contents, spill.past)
}

proof fn key_frames_last(before: [Place], after: [Place], kept: [Stuff], past: History) {
  require has_grown(before, after) and is_true_to_the_floor(after)
  require is_key_frame(before, kept, past)
  claim is_key_frame(after, kept, past)
}

proof fn filming_goes_on(
  earlier: Spill,
  moved: Spill,
  later: Spill,
  pours: [Pour],
  key_frames: [List<Stuff>],
) {
  require is_filming(earlier, pours, key_frames) and moved.is_a_frame_after(earlier)
  require later.has_landed(moved, pours)
  claim is_filming(later, pours, key_frames)

  (before, after) = (earlier.layout.places, later.layout.places)
  prove every i, kept in key_frames {
    is_key_frame(after, kept, played(pours, i * key_frame_gap))
  } by {
    key_frames_last(before, after, kept, played(pours, i * key_frame_gap))
  }

  prove touches_are_explained(later, pours)
  prove every frame in 0..later.frame { account_for(later.arrivals, pours, frame) }

  prove account_for(later.arrivals, pours, later.frame)
}

// A film that ends early would have looked the same in each later frame.
pub proof fn last_frame_is_held(film: Film, frame: Int) {
  claim film.at(frame).looks_like(played(film.pours, max(min(frame, film.last_frame), 0)))

  if film.last_frame < min(frame, film.length) {
    history.stays_still(film.pours, film.last_frame, min(frame, film.length))
  }
}

proof fn touched_tiles_are_surrounded(places: [Place], past: History) {
  require is_true_to_the_floor(places) and takes_in(places, past)
  claim past.is_in_reach()
}
