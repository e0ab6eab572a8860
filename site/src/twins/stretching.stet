// A slightly wider loop often has the same twins, or new ones that happen to part sooner. So the
// elastic is stretched a notch at a time, until it makes the difference that was asked for.
import ../spills/mess { Mess }
import ./elastic { Elastic, Stretch, widest }
import ./replay { Replay, max_frames, run_on, short_replays_miss_no_pin }
import ./search

// The next wider loop whose twins lie farther away and all agree for longer than these did, or else
// the widest. If even that would play the same mess with a sooner pin, the loop stays as it is.
pub fn wider(shown: Replay, made: Mess) -> Elastic {
  claim result == Elastic { ..shown.elastic, stretch: result.stretch }
  claim result.stretch >= shown.elastic.stretch
  claim if result == shown.elastic and can_widen(result) {
    Replay(made, Elastic { ..result, stretch: widest }, last_in_step(shown)).first_parting()
      is not none
  }

  // Short of the widest, the twins are farther off, and every pin is later than the first one was.
  // If there was no pin, there's still none.
  claim if result != shown.elastic and can_widen(result) and Replay(made, result) returns next {
    total_distance(next) > total_distance(shown)
      and has_no_pin_by(next, shown.first_parting() else max_frames)
  }

  // Even the widest brings no pin sooner, unless it has more of the mess to play.
  claim if result != shown.elastic
      and not can_widen(result)
      and result.held_part(made) == shown.elastic.held_part(made)
      and Replay(made, result) returns next {
    has_no_pin_by(next, (shown.first_parting() else max_frames + 1) - 1)
  }

  var tried = shown.elastic.widened()
  while can_widen(tried) {
    if outdoes(tried, shown, made, shown.first_parting()) { return tried }
    tried = tried.widened()
  }

  if tried.held_part(made) != shown.elastic.held_part(made) { return tried }
  trial = Replay(made, tried, last_in_step(shown))
  if trial.first_parting() is not none { return shown.elastic }
  proof if Replay(made, tried) returns _ { short_replays_miss_no_pin(trial, Replay(made, tried)) }
  tried
}

// Whether a loop's twins lie farther away than those that are shown, and have no pin by `frame`, or
// with none given, no pin at all.
fn outdoes(tried: Elastic, shown: Replay, made: Mess, frame: Int?) -> Bool {
  claim if result and Replay(made, tried) returns next {
    total_distance(next) > total_distance(shown) and has_no_pin_by(next, frame else max_frames)
  }

  // A large mess is slow to film but parts early, so its opening is tried first.
  top = shown.top()
  opening = Replay(made, tried, top + ((frame else top + run_on) - top) / 6)
  is_farther = total_distance(opening) > total_distance(shown)
  if not is_farther or opening.first_parting() is not none { return false }
  trial = opening.with_mess(made, frame)
  if trial.first_parting() is not none { return false }
  proof if Replay(made, tried) returns _ { short_replays_miss_no_pin(trial, Replay(made, tried)) }
  true
}

spec fn has_no_pin_by(shown: Replay, frame: Int) -> Bool {
  every twin in shown.twins { twin.parting_by(frame) is none }
}

// The last frame in which every twin agrees with home. It's none if they agree throughout.
fn last_in_step(shown: Replay) -> Int? { shown.first_parting().map(frame => frame - 1) }

fn total_distance(shown: Replay) -> F64 {
  shown.twins.map(twin => twin.motion).sum(motion => search.distance_to_twin(shown.elastic, motion))
}

// The next tighter loop that has a twin who parts sooner, or else the tightest.
pub fn tighter(shown: Replay, made: Mess) -> Elastic {
  claim result == Elastic { ..shown.elastic, stretch: result.stretch }
  claim result.held_part(made) == shown.elastic.held_part(made)
  claim if can_tighten(shown.elastic, made) { result.stretch < shown.elastic.stretch }

  to_beat = last_in_step(shown)
  var tried = shown.elastic
  while can_tighten(tried, made) {
    tried = tried.tightened()
    if Replay(made, tried, to_beat).first_parting() is not none { break }
  }

  tried
}

pub fn can_widen(placed: Elastic) -> Bool {
  claim result == (Stretch.of(placed.stretch + 1) is not none)

  placed.widened() != placed
}

// The elastic never lets go of anything that it holds.
pub fn can_tighten(placed: Elastic, made: Mess) -> Bool {
  next = placed.tightened()
  next != placed and next.held_part(made) == placed.held_part(made)
}
