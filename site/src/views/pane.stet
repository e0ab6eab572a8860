import browser
import extra/gestures
import ../camera { Viewport }
import ../paint/picture
import ../state/hand
import ../state/lookout
import ../vector { Vector }

// A window on the floor, at home or at a twin. What's done in any pane is done in them all.
pub view Pane(twin: Int?, label: Str) {
  var pointers = gestures.Pointers()

  fn view_at(event: PointerEvent) -> Viewport {
    lookout.view_from_home(twin, event.width, event.height)
  }

  fn under(event: PointerEvent) -> Vector { view_at(event).under(event.x, event.y) }

  // A second finger means a pinch, so it takes back whatever the first one has poured.
  fn press(event: PointerEvent) {
    @pointers.press(event)
    hand.cancel()
    if @pointers.count() == 1 and event.button == 0 and not event.shift {
      hand.press(event.id, under(event))
    }
  }

  fn move(event: PointerEvent) {
    motion = @pointers.move(event) else return
    if hand.is_using(event.id) {
      hand.drag(under(event))
    } else {
      lookout.follow(motion, view_at(event))
    }
  }

  <canvas
    class="floor"
    class.movable={hand.held is :hand}
    aria-label={label}
    on.mount={await picture.keep_painting(element, twin)}
    on.pointerdown={press(event)}
    on.pointermove={move(event)}
    on.pointerup={
      @pointers.lift(event)
      if hand.is_using(event.id) { hand.release() }
    }
    on.pointercancel={
      @pointers.cancel(event)
      hand.cancel()
    }
    on.contextmenu={event.prevent_default()}
    on.wheel.prevent={lookout.follow(gestures.wheel(event, always_zooms: true), view_at(event))}
  ></canvas>
}
