import browser
import extra/gestures
import extra/zoomable/buttons
import ../camera { Viewport }
import ../paint/picture
import ../state/hand
import ../state/inputs
import ../state/lookout
import ../vector { Vector }

// An arrow key moves by a tenth of this many tile sides, which is too little to skip a thin tile.
const key_span = 4.0

// A window on the floor, at home or at a twin. What's done in any pane is done in them all.
pub view Pane(twin: Int?, label: Str) {
  var pointers = gestures.Pointers()

  fn view_at(event: PointerEvent) -> Viewport {
    lookout.view_from_home(twin, event.width, event.height)
  }

  fn under(event: PointerEvent) -> Vector { view_at(event).under(event.x, event.y) }

  fn press(event: PointerEvent) {
    @pointers.press(event)
    may_use = @pointers.count() == 1 and event.button == 0 and not event.shift
    inputs.handle(:press(event.id, under(event), may_use))
  }

  fn move(event: PointerEvent) {
    motion = @pointers.move(event)
    inputs.handle(:move(event.id, under(event), motion, view_at(event)))
  }

  // The arrows slide the floor under a sight in the middle of the pane, and Enter pours there.
  // Holding Space drags with the sight.
  fn hear(key: KeyEvent) {
    if key.key == "Enter" and not key.repeat {
      inputs.handle(:enter(lookout.home_camera.center))
    } else if key.key == " " {
      key.prevent_default()
      if not key.repeat { inputs.handle(:space(lookout.home_camera.center)) }
    } else if gestures.key(key, key_span, key_span) is some(motion) {
      key.prevent_default()
      lookout.nudge(Vector { x: motion.dx, y: motion.dy }, motion.scale, twin)
      inputs.handle(:aim(lookout.home_camera.center))
    }
  }

  <div class="pane">
    <canvas
      tabindex="0"
      role="application"
      class="floor"
      class.movable={hand.held is :hand}
      aria-label={label}
      on.mount={await picture.keep_painting(element, twin)}
      on.pointerdown={press(event)}
      on.pointermove={move(event)}
      on.pointerup={
        @pointers.lift(event)
        inputs.handle(:lift(event.id))
      }
      on.pointercancel={
        @pointers.cancel(event)
        inputs.handle(:interrupt)
      }
      on.contextmenu={event.prevent_default()}
      on.wheel.prevent={lookout.follow(gestures.wheel(event, always_zooms: true), view_at(event))}
      on.keydown={hear(event)}
      on.keyup={if event.key == " " { inputs.handle(:lift(hand.keyboard)) }}
      on.blur={inputs.handle(:lift(hand.keyboard))}
    ></canvas>
    if twin is none {
      <div class="zoom">
        <buttons.Buttons
          can_zoom_in={lookout.home_camera.reach > camera.nearest}
          can_zoom_out={true}
          on.zoom={
            if value == 0.0 {
              lookout.look_at_mess()
            } else {
              lookout.nudge(Vector {}, value, none)
            }
          }
        />
      </div>
    }
  </div>
}
