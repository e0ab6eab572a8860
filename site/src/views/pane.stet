import browser
import extra/gestures
import ../camera { Viewport }
import ../paint/clay
import ../paint/easel
import ../paint/tiles
import ../state/lookout

pub view Pane() {
  var pointers = gestures.Pointers()

  <canvas
    class="floor"
    aria-label="Your floor"
    on.mount={await keep_painting(element)}
    on.pointerdown={@pointers.press(event)}
    on.pointermove={
      if @pointers.move(event) is some(motion) { lookout.follow(motion, event.width, event.height) }
    }
    on.pointerup={@pointers.lift(event)}
    on.pointercancel={@pointers.cancel(event)}
    on.wheel.prevent={lookout.follow(
      gestures.wheel(event, always_zooms: true),
      event.width,
      event.height,
    )}
  ></canvas>
}

fn keep_painting(canvas: HTMLCanvasElement) {
  pen = clay.pen_of(canvas)
  var painted: Viewport? = none
  loop {
    _ = await Window.next_frame()
    view = easel.viewport_of(canvas, lookout.home_camera)
    if painted == view { continue }
    painted = view
    easel.set_up(pen, view)
    tiles.paint_floor(pen, view, _ => false)
  }
}
