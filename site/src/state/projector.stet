// Plays the mess and its twins side by side, while the elastic is on.
import ../spills/film { Film }
import ../spills/mess { Mess, Pour }
import ../spills/spill { Spill }
import ../spills/stuff { Stuff }
import ../twins/elastic { Elastic }
import ../twins/motion { Motion }
import ../twins/replay { Replay }
import ./work

pub var showing: Replay? = none

// In frames. Between two, the picture eases from the earlier to the later.
pub var playhead = 0.0
pub var is_playing = false

// It has been paused or scrubbed. A replay that has only run to its end isn't paused.
pub var is_paused = false

// Filming takes a moment, so until a stroke ends it's poured on one held frame of each pane.
pub var sketches: List<Spill> = []
pub live is_sketching = not @sketches.is_empty()

// A stroke that has stretched the elastic, or wiped something, is only filmed as far as its frame.
// Until it ends that's in the panes, while the timeline and the table keep to what was showing.
var draft: Replay? = none

// A stroke has changed what's in the panes, so how it all ends isn't known yet.
pub live is_provisional = @is_sketching or @draft is not none

// The replay that's in the panes.
pub live pictured = if @draft is none { @showing } else { @draft }

pub live frame = @playhead.ceil().to_int_clamped(0, replay.max_frames)
pub live top = @showing?.top() else 0
pub live last_frame = @showing?.last_frame() else 0
pub live can_play = min(@playhead, F64(@top)) < F64(@last_frame)

// What's on each place in this frame and in the one before, at home and then at each twin.
pub data Still { before: List<Stuff>, now: List<Stuff> }

pub live stills = if @is_sketching {
  @sketches.map(held => Still { before: held.contents, now: held.contents })
} else {
  stills_at(@frame)
}

fn stills_at(wanted: Int) -> List<Still> {
  // Each pane gets its own film, and all get the same frame.
  claim if @pictured is some(loaded) {
    result.size == loaded.twins.size + 1
      and result[0].now == loaded.home.contents_at(wanted)
      and every number, twin in loaded.twins {
        result[number + 1].now == twin.film.contents_at(wanted)
      }
  }

  shown = @pictured else return []
  [still_of(shown.home, wanted)] + shown.twins.map(twin => still_of(twin.film, wanted))
}

fn still_of(filmed: Film, wanted: Int) -> Still {
  Still { before: filmed.contents_at(wanted - 1), now: filmed.contents_at(wanted) }
}

// The first frame is held for this long, while the eye finds its way round the panes.
const lead_in = 8.0
var lead_in_left = 0.0

// How far the picture has got from the frame before to this one.
pub fn blend() -> F64 { @playhead - F64(@frame - 1) }

pub fn motion_to(twin: Int?) -> Motion { @pictured?.twin(twin)?.motion else Motion {} }

pub fn load(take loaded: Replay?) {
  // The timeline, the counter and the captions take its last frame for the end of the story.
  proved require if loaded is some(shown) { shown.is_whole() }

  @showing = loaded
  stop_at(@top)
}

// Shows some dollops of one frame, which have just been added to `made` and lie inside `placed`.
pub fn sketch(dollops: [Pour], made: Mess, placed: Elastic) {
  moment = dollops.first()?.frame else return
  if @pictured?.elastic != placed {
    await work.announce(made)
    @draft = Replay(made, placed, moment)
    return hold(moment)
  }

  if not @is_sketching { hold(moment) }
  for pour in dollops {
    @sketches[0].pour(pour)
    for number in 0..@sketches.size - 1 {
      @sketches[number + 1].pour(Pour { ..pour, tile: motion_to(number).move_tile(pour.tile) })
    }
  }
}

// Shows what the sponge has left of the mess.
pub fn draft_wiped(made: Mess) { @draft = @showing?.with_mess(made, @frame) }

fn hold(wanted: Int) {
  shown = @pictured else return
  @playhead = F64(wanted)
  @sketches = [shown.home.spill_at(wanted)] + shown.twins.map(twin => twin.film.spill_at(wanted))
}

pub fn start_at(wanted: Int, paused: Bool = false) {
  @is_paused = paused
  carry_on_from(wanted)
  if @is_playing { @lead_in_left = lead_in }
}

// If it's paused, it waits there for Play.
pub fn carry_on_from(wanted: Int) {
  stop_at(wanted)
  @is_playing = not @is_paused and @frame < @last_frame
}

pub fn pause_at(wanted: Int) { start_at(wanted, paused: true) }

pub fn play() {
  @is_paused = false
  if @playhead >= F64(@last_frame) { @playhead = F64(@top) }
  @is_playing = @can_play
}

pub fn stop_at(wanted: Int) {
  @playhead = F64(wanted.clamp(0, @last_frame))
  @sketches = []
  @draft = none
  @lead_in_left = 0.0
  @is_playing = false
}

pub fn pass_time(frames: F64) {
  if not @is_playing or @is_sketching { return }
  held = min(frames, @lead_in_left)
  @lead_in_left -= held
  @playhead += frames - held
  if @playhead >= F64(@last_frame) { stop_at(@last_frame) }
}
