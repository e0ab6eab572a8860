// Plays the mess and its twins side by side, while the elastic is on.
import ../twins/motion { Motion }
import ../twins/replay { Replay }

pub var showing: Replay? = none

// In frames. Between two, the picture eases from the earlier to the later.
pub var playhead = 0.0
pub var is_playing = false

pub live frame = @playhead.ceil().to_int_clamped(0, replay.max_frames)
pub live last_frame = @showing?.last_frame() else 0

// The first frame is held for this long, while the eye finds its way round the panes.
const lead_in = 8.0

// How far the picture has got from the frame before to this one.
pub fn blend() -> F64 { max(@playhead, 0.0) - F64(@frame - 1) }

pub fn motion_to(twin: Int?) -> Motion { @showing?.twin(twin)?.motion else Motion {} }

pub fn load(take loaded: Replay?) {
  @showing = loaded
  @playhead = -lead_in
  @is_playing = @last_frame > 0
}

pub fn play() {
  if @playhead >= F64(@last_frame) { @playhead = 0.0 }
  @is_playing = @last_frame > 0
}

pub fn stop_at(wanted: Int) {
  @playhead = F64(wanted.clamp(0, @last_frame))
  @is_playing = false
}

pub fn pass_time(frames: F64) {
  if not @is_playing { return }
  @playhead += frames
  if @playhead >= F64(@last_frame) { stop_at(@last_frame) }
}
