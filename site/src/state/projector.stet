// Plays the mess and its twins side by side, while the elastic is on.
import ../spills/film { Film }
import ../spills/layout { Place }
import ../spills/mess { Mess, Pour }
import ../spills/spill { Spill }
import ../spills/stuff { Stuff }
import ../twins/elastic { Elastic }
import ../twins/motion { Motion }
import ../twins/replay { Replay }
import ./work

// The whole replay. The timeline, the counter and the table keep to this, even in mid-stroke.
pub var on_timeline: Replay? = none

// Filming takes a moment, so until a stroke ends, the panes have only a preview of what it has
// done. A replay in here is filmed just as far as the stroke's frame.
type Preview =
  // Dollops are poured on one held frame of each pane, which is of another replay if they've
  // stretched the elastic.
  | poured(held: List<Spill>, stretched: Replay?)
  | wiped(Replay)

var preview: Preview? = none

// While there's a preview, how it all ends isn't known.
pub live is_previewing = @preview is not none

// The replay that's in the panes.
pub live in_panes: Replay? = match @preview {
  some(:poured(_, some(previewed))) | some(:wiped(previewed)) => previewed
  else => @on_timeline
}

// In frames. Between two, the picture eases from the earlier to the later.
pub var playhead = 0.0
pub var is_playing = false

// It has been paused or scrubbed. A replay that has only run to its end isn't paused.
pub var is_paused = false

pub live frame = @playhead.ceil().to_int_clamped(0, replay.max_frames)
pub live top = @on_timeline?.top() else 0
pub live last_frame = @on_timeline?.last_frame() else 0
pub live can_play = min(@playhead, F64(@top)) < F64(@last_frame)

// What's on each place in this frame and in the one before, at home and then at each twin.
pub data Still { before: List<Stuff>, now: List<Stuff> }

pub live stills = if @preview is some(:poured(held, _)) {
  held.map(spill => Still { before: spill.contents, now: spill.contents })
} else {
  stills_at(@frame)
}

fn stills_at(wanted: Int) -> List<Still> {
  // Each pane gets its own film, and all get the same frame.
  claim if @in_panes is some(loaded) {
    result.size == loaded.twins.size + 1
      and result[0].now == loaded.home.contents_at(wanted)
      and every number, twin in loaded.twins {
        result[number + 1].now == twin.film.contents_at(wanted)
      }
  }

  shown = @in_panes else return []
  [still_of(shown.home, wanted)] + shown.twins.map(twin => still_of(twin.film, wanted))
}

fn still_of(filmed: Film, wanted: Int) -> Still {
  Still { before: filmed.contents_at(wanted - 1), now: filmed.contents_at(wanted) }
}

// Where a twin's still comes in `stills`, or with none, home's.
pub fn pane_of(twin: Int?) -> Int { twin.map(number => number + 1) else 0 }

// The places that a pane's still is of.
pub fn places_in(twin: Int?) -> List<Place> {
  if @preview is some(:poured(held, _)) { return held[pane_of(twin)].layout.places }
  shown = @in_panes else return []
  shown.film_of(twin).layout.places
}

// The first frame is held for this long, while the eye finds its way round the panes.
const lead_in = 8.0
var lead_in_left = 0.0

// How far the picture has got from the frame before to this one.
pub fn blend() -> F64 { @playhead - F64(@frame - 1) }

pub fn motion_to(twin: Int?) -> Motion { @in_panes?.twin(twin)?.motion else Motion {} }

pub fn load(take loaded: Replay?) {
  // The timeline, the counter and the captions take its last frame for the end of the story.
  proved require if loaded is some(shown) { shown.is_whole() }

  @on_timeline = loaded
  cut_to(@top, then: :stand_by)
}

// What a replay does once it has been cut to a frame.
pub type Cue =
  // It plays after the lead-in, even if it was paused.
  | start
  // It waits for Play.
  | pause
  // It plays at once, unless it's paused.
  | carry_on
  // It stands still, and is paused only if it was already.
  | stand_by

// Goes to a frame of the whole replay, and throws away any preview.
pub fn cut_to(wanted: Int, then: Cue) {
  @preview = none
  @playhead = F64(wanted.clamp(0, @last_frame))
  if then is :start | :pause { @is_paused = then == :pause }
  @is_playing = then != :stand_by and not @is_paused and @frame < @last_frame
  @lead_in_left = if then == :start and @is_playing { lead_in } else { 0.0 }
}

pub fn play() {
  @is_paused = false
  if @playhead >= F64(@last_frame) { @playhead = F64(@top) }
  @is_playing = @can_play
}

pub fn pass_time(frames: F64) {
  if not @is_playing or @is_previewing { return }
  held = min(frames, @lead_in_left)
  @lead_in_left -= held
  @playhead += frames - held
  if @playhead >= F64(@last_frame) { cut_to(@last_frame, then: :stand_by) }
}

// Shows some dollops of one frame, which have just been added to `made` and lie inside `placed`.
pub fn preview_poured(dollops: [Pour], made: Mess, placed: Elastic) {
  moment = dollops.first()?.frame else return
  if @in_panes?.elastic != placed {
    await work.announce(made)
    return hold(moment, Replay(made, placed, moment))
  }

  if not @is_previewing { hold(moment, none) }
  motions = @in_panes?.twins.map(twin => twin.motion) else []
  if edit @preview is some(:poured(held, _)) {
    for pour in dollops {
      held[0].pour(pour)
      for number, motion in motions {
        held[number + 1].pour(Pour { ..pour, tile: motion.move_tile(pour.tile) })
      }
    }
  }
}

fn hold(wanted: Int, take stretched: Replay?) {
  shown = (if stretched is none { @on_timeline } else { stretched }) else return
  held = [shown.home.spill_at(wanted)] + shown.twins.map(twin => twin.film.spill_at(wanted))
  @playhead = F64(wanted)
  @preview = :poured(held, stretched)
}

// Shows what the sponge has left of the mess.
pub fn preview_wiped(made: Mess) {
  if @on_timeline is some(shown) { @preview = :wiped(shown.with_mess(made, @frame)) }
}

// Goes back to how things stood when a stroke began, if that has changed the panes.
pub fn take_back_preview(began_at: Int) {
  match @preview {
    some(:poured(_, _)) => cut_to(began_at, then: :carry_on)
    some(:wiped(_)) => cut_to(@top, then: :stand_by)
    none => {}
  }
}
