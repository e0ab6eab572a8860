import browser
import widgets/floating
import widgets/menus
import ../landings { Mark, marks_for }
import ../state/inputs
import ../state/live_floor
import ../state/projector
import ../twins/replay { Replay }
import ./shelf { Figurine, model_of }

// The widest mark has this many figurines, and with a little room it's this many pixels wide.
const most_figurines = 3
const mark_pixels = 60.0

// Each twin has a lane, which changes color at its pin. A slider lies over them all, and the
// dollops' marks stand above it.
pub view Timeline(shown: Replay) {
  <div class="timeline">
    <Marks shown={shown}/>
    for number, twin in shown.twins key number {
      <div class="lane" aria-hidden="true">
        if twin.parting is some(parting) {
          <div class="parted" style.left="{percent_at(parting.frame)}%"><b>{number + 1}</b></div>
        }
      </div>
    }
    <input
      type="range"
      aria-label="Frame"
      min="0"
      max={projector.last_frame}
      value={projector.frame}
      on.input={inputs.handle(:go_to_frame(value))}
    />
  </div>
  <p class="counter">"Frame {projector.frame} of {projector.last_frame}"</p>
}

fn percent_at(frame: Int) -> F64 { 100.0 * F64(frame) / F64(max(projector.last_frame, 1)) }

view Marks(shown: Replay) {
  var width = 300.0
  live gap = (F64(projector.last_frame) * mark_pixels / max(@width - mark_pixels, 1.0)).ceil()

  fn measure(row: HTMLElement) {
    ResizeObserver(_ => @width = row.get_bounding_client_rect().width).observe(row)
  }

  <div class="marks" role="group" aria-label="When dollops land" on.mount={measure(element)}>
    for mark in marks_for(shown.home.pours, @gap.to_int_clamped(1, replay.max_frames))
        key mark.first_frame() {
      frames = marks_for(mark.pours, 1)
      for landing in frames key landing.first_frame() {
        <div class="tick" style.left="{percent_at(landing.first_frame())}%"></div>
      }

      // It slides back by the same share of its own width, so it stays on the timeline at both
      // ends.
      percent = percent_at(mark.first_frame())
      <div class="spot" style.left="{percent}%" style.translate="{-percent}%">
        if mark.is_group() {
          <menus.Menu
            class="plain mark"
            aria-label={mark.label()}
            data-tip={mark.label()}
            placement={floating.Placement { side: :top }}
          >
            view label() { <Figurines mark={mark}/> }
            for landing in frames key landing.first_frame() {
              <menus.MenuItem on.click={inputs.handle(:go_to_frame(landing.first_frame()))}>
                {landing.label()}
              </menus.MenuItem>
            }
          </menus.Menu>
        } else {
          <button
            class="plain mark"
            aria-label={mark.label()}
            data-tip={mark.label()}
            on.click={inputs.handle(:go_to_frame(mark.first_frame()))}
          >
            <Figurines mark={mark}/>
          </button>
        }
      </div>
    }
  </div>
}

view Figurines(mark: Mark) {
  items = mark.items()
  shown = if items.size > most_figurines { most_figurines - 1 } else { items.size }

  for item in items[..shown] key item.name { <Figurine model={model_of(:pour(item))}/> }
  if shown < items.size { <small>"+{items.size - shown}"</small> }
}

// The floor without the elastic has no timeline, and no last frame.
pub view LiveCounter() {
  <p class="counter live">"Frame {live_floor.frame}"</p>
}
