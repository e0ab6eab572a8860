import browser
import extra/gestures
import ../camera { Viewport }
import ../paint/clay
import ../paint/easel
import ../paint/props
import ../paint/shot
import ../paint/tiles
import ../state/bathroom
import ../state/clock
import ../state/hand
import ../state/live_floor
import ../state/lookout

pub view Pane() {
  var pointers = gestures.Pointers()

  <canvas
    class="floor"
    aria-label="Your floor"
    on.mount={await keep_painting(element)}
    on.pointerdown={@pointers.press(event)}
    on.pointermove={
      if @pointers.move(event) is some(motion) { lookout.follow(motion, event.width, event.height) }
    }
    on.pointerup={if @pointers.lift(event) { pour_at(event) }}
    on.pointercancel={@pointers.cancel(event)}
    on.wheel.prevent={lookout.follow(
      gestures.wheel(event, always_zooms: true),
      event.width,
      event.height,
    )}
  ></canvas>
}

fn pour_at(event: PointerEvent) {
  :pour(item) = hand.held else return
  view = Viewport { camera: lookout.home_camera, width: event.width, height: event.height }
  bathroom.pour(item, view.under(event.x, event.y))
}

// The tiles are kept on a backdrop, which is only painted again when the view of them changes.
fn keep_painting(canvas: HTMLCanvasElement) {
  (pen, backdrop) = (clay.pen_of(canvas), clay.pen_of(document.create_element("canvas")))
  var painted: Viewport? = none
  loop {
    _ = await Window.next_frame()
    view = easel.viewport_of(canvas, lookout.home_camera)
    if painted != view {
      painted = view
      easel.set_up(backdrop, view)
      tiles.paint_floor(backdrop, view, _ => false)
    }

    easel.set_up(pen, view)
    easel.cover(pen, view, backdrop)
    paint_live(pen, view)
  }
}

fn paint_live(pen: clay.Pen, view: Viewport) {
  spill = live_floor.running
  cells = shot.lay_out(view, spill.places, live_floor.previous, spill.contents)
  props.paint_spill(pen, shot.Shot { cells, blend: live_floor.blend, seconds: clock.seconds })
}
