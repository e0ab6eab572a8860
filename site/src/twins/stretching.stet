// A slightly wider loop often has the same twins, or new ones that happen to part sooner. So the
// elastic is stretched a notch at a time, until it makes the difference that was asked for.
import ../spills/mess { Mess }
import ./elastic { Elastic, Stretch }
import ./replay { Replay, max_frames }
import ./search

// The next wider loop whose twins all agree for longer than these did, or else the widest.
pub fn wider(shown: Replay, made: Mess) -> Elastic {
  claim result == Elastic { ..shown.elastic, stretch: result.stretch }
  claim result.stretch > shown.elastic.stretch or not can_widen(result)
  claim if can_widen(result)
      and shown.first_parting() is some(before)
      and Replay(made, result) returns next {
    every twin in next.twins { twin.parting_by(before) is none }
  }

  claim if result != shown.elastic and can_widen(result) and Replay(made, result) returns next {
    total_distance(next) > total_distance(shown)
  }

  // No pin comes sooner than the first one did, or comes at all if none did. Only the widest loop
  // is let off, and only if it has more of the mess to play.
  claim if result != shown.elastic
      and (can_widen(result) or result.held_part(made) == shown.elastic.held_part(made))
      and Replay(made, result) returns next {
    every twin in next.twins {
      twin.parting_by((shown.first_parting() else max_frames + 1) - 1) is none
    }
  }

  var tried = shown.elastic.widened()
  to_beat = shown.first_parting() else return tried
  while can_widen(tried) and Replay(made, tried, to_beat).first_parting() is not none {
    tried = tried.widened()
  }

  proof if can_widen(tried) and Replay(made, tried) returns _ {
    replay.short_replays_miss_no_pin(Replay(made, tried, to_beat), Replay(made, tried))
  }

  tried
}

fn total_distance(shown: Replay) -> F64 {
  shown.twins.map(twin => twin.motion).sum(motion => search.distance_to_twin(shown.elastic, motion))
}

// The next tighter loop that has a twin who parts sooner, or else the tightest.
pub fn tighter(shown: Replay, made: Mess) -> Elastic {
  claim result == Elastic { ..shown.elastic, stretch: result.stretch }
  claim result.held_part(made) == shown.elastic.held_part(made)
  claim if can_tighten(shown.elastic, made) { result.stretch < shown.elastic.stretch }

  to_beat = (shown.first_parting() else max_frames + 1) - 1
  var tried = shown.elastic
  while can_tighten(tried, made) {
    tried = tried.tightened()
    if Replay(made, tried, to_beat).first_parting() is not none { break }
  }

  tried
}

pub fn can_widen(placed: Elastic) -> Bool {
  claim result == (Stretch.of(placed.stretch + 1) is not none)

  placed.widened() != placed
}

// The elastic never lets go of anything that it holds.
pub fn can_tighten(placed: Elastic, made: Mess) -> Bool {
  next = placed.tightened()
  next != placed and next.held_part(made) == placed.held_part(made)
}
