// A mess that's added to while it runs, as it is on the floor without the elastic.
import ../tiling/tile { Tile }
import ./film { Film, shows_its_history }
import ./history { History, before_landing, played }
import ./mess { Frame, Mess, Pour, Timing, last_landing }
import ./spill { Spill, shows }
import ./stuff { Stuff }

pub type LiveSpill {
  pub readonly mess: Mess,
  pub readonly spill: Spill,
  // What was on each place when the floor had moved, but this frame's dollops hadn't landed.
  unlanded: List<Stuff>,
}
  claim @spill.frame >= 0
  claim if @spill.frame <= last_landing {
    @spill.past == played(@mess.pours, @spill.frame)
      and shows(@spill.layout.places, @unlanded, before_landing(@mess.pours, @spill.frame))
  }

// Plays a mess up to a frame.
pub fn LiveSpill.new(mess: Mess, frame: Frame) -> LiveSpill {
  claim result.mess == mess and result.spill.frame == if mess.is_empty() { 0 } else { frame }

  var spill = Spill([])
  unlanded = land(edit spill, mess.pours)
  var running = LiveSpill { mess, spill, unlanded }
  while not mess.is_empty() and running.spill.frame < frame { running.step(may_rest: false) }
  running
}

// The count stands still while nothing changes and no dollop is still to come.
pub fn LiveSpill.advance(edit self) {
  spec frame = old @spill.frame
  spec is_done = (old @spill.past).is_still()
    and every pour in old @mess.pours { pour.frame <= frame }

  claim @mess == old @mess and @spill.frame == if is_done { frame } else { frame + 1 }

  @step(may_rest: @mess.pours.all(pour => pour.frame <= @spill.frame))
}

fn LiveSpill.step(edit self, may_rest: Bool) {
  if @spill.advance(may_rest: may_rest) { @unlanded = land(edit @spill, @mess.pours) }
}

// The dollop has the frame that's showing, or else the last that it can have.
pub fn LiveSpill.add(edit self, pour: Pour) {
  require pour.frame == min(@spill.frame, last_landing)
  claim @spill.frame == old @spill.frame

  // After frame 360, pouring never takes a dollop out of the mess.
  claim if @spill.frame > last_landing { (old @mess.pours).is_prefix_of(@mess.pours) }
  claim if @spill.frame > last_landing and @mess != old @mess {
    @spill.past == History.poured(old @spill.past, pour)
  }

  is_late = Timing(@spill.frame).is_late
  if @mess.add(pour, is_late: is_late) != :poured { return }
  if is_late { return @spill.pour(pour) }

  // It may have displaced toothpaste, which then never cleared its tile. So they all land afresh.
  proof history.later_dollops_change_nothing(old @mess.pours, @mess.pours, @spill.frame)
  @spill.go_back_to(@unlanded, proof_only(before_landing(@mess.pours, @spill.frame)))
  @unlanded = land(edit @spill, @mess.pours)
}

// Returns what was on each place before.
fn land(edit spill: Spill, pours: [Pour]) -> List<Stuff> {
  claim spill.has_landed(old spill, pours) and shows(spill.layout.places, result, old spill.past)

  var before = spill.contents
  spill.land(pours)
  before.grow_to(spill.layout.places.size, Stuff {})
  before
}

// What it has on any tile of the floor, read off the lists that the page paints from.
spec fn LiveSpill.shown_on(self, tile: Tile) -> Stuff {
  number = @spill.layout.places.find_where(place => place.tile == tile) else return Stuff {}
  @spill.contents.get(number) else Stuff {}
}

// Up to frame 360, it shows just what a film of its mess does, whenever the dollops were added.
pub proof fn live_floor_matches_its_replay(running: LiveSpill, film: Film, tile: Tile) {
  spec frame = running.spill.frame

  require film.pours == running.mess.pours and frame <= min(last_landing, film.length)
  require film.contents_at(frame) returns _

  claim running.shown_on(tile) == film.shown_on(tile, frame)

  shows_its_history(film, tile, frame)
}
