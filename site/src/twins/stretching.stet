// A slightly wider loop often has the same twins, or new ones that happen to part sooner. So the
// elastic is stretched a notch at a time, until it makes the difference that was asked for.
import ../spills/mess { Mess }
import ./elastic { Elastic }
import ./replay { Replay, max_frames }

// The next wider loop whose twins all agree for longer than these did, or else the widest.
pub fn wider(shown: Replay, made: Mess) -> Elastic {
  var tried = shown.elastic.widened()
  to_beat = shown.first_parting() else return tried
  while can_widen(tried) and Replay(made, tried, to_beat).first_parting() is not none {
    tried = tried.widened()
  }

  tried
}

// The next tighter loop that has a twin who parts sooner, or else the tightest.
pub fn tighter(shown: Replay, made: Mess) -> Elastic {
  to_beat = (shown.first_parting() else max_frames + 1) - 1
  var tried = shown.elastic
  while can_tighten(tried, made) {
    tried = tried.tightened()
    if Replay(made, tried, to_beat).first_parting() is not none { break }
  }

  tried
}

pub fn can_widen(placed: Elastic) -> Bool { placed.widened() != placed }

// The elastic never lets go of anything that it holds.
pub fn can_tighten(placed: Elastic, made: Mess) -> Bool {
  next = placed.tightened()
  next != placed and next.held_part(made) == placed.held_part(made)
}
