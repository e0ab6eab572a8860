// Every frame of a spill, to be played, paused and wound back.
import ./mess { Pour }
import ./spill { Arrival, Place, Spill }
import ./stuff { Stuff }

pub type Film {
  pub readonly places: List<Place>,
  pub readonly arrivals: List<Arrival>,
  // False if the film ran out while things were still moving.
  pub readonly has_settled: Bool,
  frames: List<List<Stuff>>,
}

// Pours everything at once, and films it until it's still, or until `last_frame`.
pub fn Film.new(pours: [Pour], last_frame: Int) -> Film {
  var spill = Spill(pours), has_settled = false
  var frames: List<List<Stuff>> = [spill.contents]
  while spill.frame < last_frame and not has_settled {
    spill.advance()
    has_settled = frames.last() == spill.contents
    if not has_settled { frames.push(spill.contents) }
  }

  Film { places: spill.places, arrivals: spill.arrivals, has_settled, frames }
}

pub fn Film.last_frame(self) -> Int { @frames.size - 1 }

// What's on each place that the spill has reached by then. The first and last frames are held.
pub fn Film.contents_at(self, frame: Int) -> [Stuff] { @frames[frame.clamp(0, @last_frame())] }
