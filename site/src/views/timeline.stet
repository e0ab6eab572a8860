import ../state/commands
import ../state/live_floor
import ../state/projector
import ../twins/replay { Replay }

// Each twin has a lane, which changes color at its pin. A slider lies over them all.
pub view Timeline(shown: Replay) {
  <div class="timeline">
    for number, twin in shown.twins key number {
      <div class="lane" aria-hidden="true">
        if twin.parting is some(parting) {
          share = F64(parting.frame) / F64(max(projector.last_frame, 1))
          <div class="parted" style.left="{share * 100.0}%"><b>{number + 1}</b></div>
        }
      </div>
    }
    <input
      type="range"
      aria-label="Frame"
      min="0"
      max={projector.last_frame}
      value={projector.frame}
      on.input={commands.go_to_frame(value)}
    />
  </div>
  <p class="counter">"Frame {projector.frame} of {projector.last_frame}"</p>
}

// The floor without the elastic has no timeline, and no last frame.
pub view LiveCounter() {
  <p class="counter live">"Frame {live_floor.frame}"</p>
}
