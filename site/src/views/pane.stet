import browser
import extra/gestures
import ../camera { Viewport }
import ../paint/clay
import ../paint/easel
import ../paint/props
import ../paint/shot
import ../paint/tiles
import ../state/clock
import ../state/hand
import ../state/live_floor
import ../state/lookout
import ../vector { Vector }

pub view Pane() {
  var pointers = gestures.Pointers()

  fn under(event: PointerEvent) -> Vector {
    Viewport { camera: lookout.home_camera, width: event.width, height: event.height }.under(
      event.x, event.y,
    )
  }

  // A second finger means a pinch, so it takes back whatever the first one has poured.
  fn press(event: PointerEvent) {
    @pointers.press(event)
    hand.cancel()
    if @pointers.count() == 1 and event.button == 0 and not event.shift {
      hand.press(event.id, under(event))
    }
  }

  fn move(event: PointerEvent) {
    motion = @pointers.move(event) else return
    if hand.is_using(event.id) {
      hand.drag(under(event))
    } else {
      lookout.follow(motion, event.width, event.height)
    }
  }

  <canvas
    class="floor"
    aria-label="Your floor"
    on.mount={await keep_painting(element)}
    on.pointerdown={press(event)}
    on.pointermove={move(event)}
    on.pointerup={
      @pointers.lift(event)
      if hand.is_using(event.id) { hand.release() }
    }
    on.pointercancel={
      @pointers.cancel(event)
      hand.cancel()
    }
    on.contextmenu={event.prevent_default()}
    on.wheel.prevent={lookout.follow(
      gestures.wheel(event, always_zooms: true),
      event.width,
      event.height,
    )}
  ></canvas>
}

// The tiles are kept on a backdrop, which is only painted again when the view of them changes.
fn keep_painting(canvas: HTMLCanvasElement) {
  (pen, backdrop) = (clay.pen_of(canvas), clay.pen_of(document.create_element("canvas")))
  var painted: Viewport? = none
  loop {
    _ = await Window.next_frame()
    view = easel.viewport_of(canvas, lookout.home_camera)
    if painted != view {
      painted = view
      easel.set_up(backdrop, view)
      tiles.paint_floor(backdrop, view, _ => false)
    }

    easel.set_up(pen, view)
    easel.cover(pen, view, backdrop)
    paint_live(pen, view)
  }
}

fn paint_live(pen: clay.Pen, view: Viewport) {
  spill = live_floor.running
  cells = shot.lay_out(view, spill.places, live_floor.previous, spill.contents)
  props.paint_spill(pen, shot.Shot { cells, blend: live_floor.blend, seconds: clock.seconds })
}
