// A whole spill, to be played, paused and wound back.
import ./mess { Pour }
import ./layout { Place }
import ./spill { Arrival, Spill, next_frame }
import ./stuff { Stuff }

// Keeping every frame of a large mess would take too much memory, so the rest are worked out again.
const key_frame_gap = 8

pub type Film {
  pub readonly places: List<Place>,
  pub readonly arrivals: List<Arrival>,
  pub readonly last_frame: Int,
  key_frames: List<List<Stuff>>,
}

// Pours everything at once, and films it until it's still, or for `max_frames`.
pub fn Film.new(pours: [Pour], max_frames: Int) -> Film {
  var spill = Spill(pours), last_frame = 0
  var key_frames: List<List<Stuff>> = [spill.contents]
  while last_frame < max_frames {
    before = copy spill.contents
    spill.advance()
    if spill.contents == before { break }
    last_frame += 1
    if last_frame % key_frame_gap == 0 { key_frames.push(spill.contents) }
  }

  Film { places: spill.layout.places, arrivals: spill.arrivals, last_frame, key_frames }
}

// What's on each place. The first and last frames are held.
pub fn Film.contents_at(self, frame: Int) -> List<Stuff> {
  wanted = frame.clamp(0, @last_frame)
  var contents = @key_frames[wanted / key_frame_gap]
  contents.grow_to(@places.size, Stuff {})
  for reached in wanted - wanted % key_frame_gap..wanted {
    contents = next_frame(@places, contents, reached + 1).0
  }

  contents
}
