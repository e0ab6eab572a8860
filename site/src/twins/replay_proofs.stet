// The lemmas that tie a replay's films and pins to `copies_agree`. None of this runs.
part of replay

pub spec fn Twin.is_twin_of(self, home: Film) -> Bool {
  opaque

  is_copied(home.pours, @film.pours, @motion)
    and home.length == @film.length
    and is_the_parting(@parting, home, @film, @motion)
}

spec fn matches_before(film: Film, to_other: Motion, end: Int) -> Bool {
  every frame in 1..end { keeps_to_matches(played(film.pours, frame), to_other) }
}

// In this frame, this flow is among the first onto a tile that the other place hasn't got.
spec fn strays_onto(film: Film, to_other: Motion, tile: Tile, frame: Int, crossing: Flow) -> Bool {
  opaque

  claim if result { 1 <= frame <= film.length }

  1 <= frame <= film.length
    and is_floor(tile)
    and not has_tile(to_other.image(tile))
    and film.at(frame - 1).on(tile).is_clean()
    and not film.at(frame).on(tile).is_clean()
    and not crossing.is_empty()
    and any side in 0..4 { film.at(frame - 1).flow_onto(tile, side) == crossing }
}

spec fn Parting.is_seen_in(self, film: Film, to_other: Motion) -> Bool {
  strays_onto(film, to_other, @crossed_tile(), @frame, @flow)
}

proof fn pours_match(ours: [Pour], theirs: [Pour], motion: Motion) {
  spec back = motion.reversed()

  require is_copied(ours, theirs, motion)

  claim every pour in ours { has_tile(motion.image(pour.tile)) }
  claim every i, pour in theirs { has_tile(back.image(pour.tile)) } by {
    moves_back(motion, back, ours[i].tile)
  }
}

proof fn arrival_may_stray(film: Film, to_other: Motion, number: Int) {
  spec arrival = film.arrivals[number]

  require 0 <= number < film.arrivals.size
  require every pour in film.pours { has_tile(to_other.image(pour.tile)) }

  claim to_other.image(arrival.onto) == to_other.move_tile(arrival.onto)
  claim has_tile(to_other.image(arrival.onto))
    or strays_onto(film, to_other, arrival.onto, arrival.frame, arrival.flow)

  before = played(film.pours, arrival.frame - 1)
  prove arrival.follows(before)
  image_is_moved_tile(to_other, arrival.onto)
  history.only_a_crossing_marks_a_tile(before, arrival.onto)
  prove film.at(arrival.frame) == landed(before.next(), film.pours, arrival.frame)
}

proof fn matching_arrivals_are_enough(film: Film, to_other: Motion, end: Int) {
  require end <= film.length + 1
  require every pour in film.pours { has_tile(to_other.image(pour.tile)) }
  require every arrival in film.arrivals {
    arrival.frame >= end or has_tile(to_other.image(arrival.onto))
  }

  claim matches_before(film, to_other, end)

  prove every frame in 1..end { keeps_to_matches(played(film.pours, frame), to_other) } by {
    covers_its_whole_length(film, frame)
  }
}

proof fn histories_agree(home: Film, twin: Twin, frame: Int) {
  spec back = twin.motion.reversed()

  require twin.is_twin_of(home) and 0 <= frame <= home.length
  require if twin.parting is some(parting) { frame == 0 or frame < parting.frame }

  claim home.length == twin.film.length
  claim is_echoed(played(home.pours, frame), played(twin.film.pours, frame), twin.motion)
  claim is_echoed(played(twin.film.pours, frame), played(home.pours, frame), back)

  prove every earlier in 0..frame {
    played(home.pours, earlier).is_in_reach() and played(twin.film.pours, earlier).is_in_reach()
  } by {
    covers_its_whole_length(home, earlier)
  }

  agreement.copies_agree(home.pours, twin.film.pours, twin.motion, back, frame)
}

// If a short replay has no pin, a longer one of the same mess has none that early.
pub proof fn short_replays_miss_no_pin(short: Replay, long: Replay) {
  require short.home.pours == long.home.pours and short.first_parting() is none
  require short.twins.map(twin => twin.motion) == long.twins.map(twin => twin.motion)
  claim every number, twin in long.twins { twin.parting_by(short.home.length) is none } by {
    other = short.twins[number]
    if twin.parting is some(parting) {
      strays_show(short.home, long.home, twin.motion, parting)
      strays_show(other.film, twin.film, twin.motion.reversed(), parting)
    }
  }
}

proof fn strays_show(short: Film, long: Film, to_other: Motion, parting: Parting) {
  require short.pours == long.pours and matches_before(short, to_other, short.length + 1)
  claim if parting.is_seen_in(long, to_other) { parting.frame > short.length }
}
