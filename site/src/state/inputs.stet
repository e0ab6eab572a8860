// All that a person can do to the mess or its replay comes through here.
import extra/gestures
import ../camera { Viewport }
import ../samples { Sample }
import ../scene { Scene }
import ../tool { Tool }
import ../twins/replay { Parting }
import ../vector { Vector }
import ./commands { Command }
import ./hand
import ./lookout
import ./steps
import ./stroke
import ./work

// Positions are at home, whichever pane they were in.
pub type Input =
  | link(Scene, is_first: Bool)
  | sample(Sample)
  | command(Command)
  | key(KeyEvent)
  | pick_up(Tool)
  | go_to_frame(Int)
  | inspect(Parting)
  | press(pointer: Int, position: Vector, may_use: Bool)
  | move(pointer: Int, position: Vector, motion: gestures.Motion?, view: Viewport)
  | lift(pointer: Int)
  | interrupt
  | enter(position: Vector)
  | space(position: Vector)
  | aim(position: Vector)

// What comes while the sign is going up waits its turn.
pub action handle(input: Input) {
  queue if running

  on_exit(() => work.finish())
  match input {
    :link(linked, is_first) => {
      await hand.pick_up(if linked.elastic is none { :pour(:water) } else { :hand })
      await steps.open(linked, is_first: is_first)
    }
    :sample(sample) => await commands.open_sample(sample)
    :command(command) => if commands.is_possible(command) { await commands.run(command) }
    :key(key) => await commands.hear(key)
    :pick_up(thing) => await hand.pick_up(thing)
    :go_to_frame(frame) => await commands.go_to_frame(frame)
    :inspect(parting) => await commands.inspect(parting)
    :press(pointer, position, may_use) => await press(pointer, position, may_use)
    :move(pointer, position, motion, view) => await move(pointer, position, motion, view)
    :lift(pointer) => await hand.lift(pointer)
    :interrupt => await hand.interrupt()
    :enter(position) => await hand.use_once(position)
    :space(position) => if not stroke.is_under_way() { await hand.press(hand.keyboard, position) }
    :aim(position) => if stroke.is_by(hand.keyboard) { await hand.drag(position) }
  }
}

// A second finger ends the first one's stroke, even from another pane, and pours nothing itself.
fn press(pointer: Int, position: Vector, may_use: Bool) {
  await hand.lift(hand.keyboard)
  if stroke.is_under_way() {
    await hand.interrupt()
  } else if may_use {
    await hand.press(pointer, position)
  }
}

fn move(pointer: Int, position: Vector, motion: gestures.Motion?, view: Viewport) {
  if stroke.is_by(pointer) {
    stroke.track(position)
    if motion is not none { await hand.drag(position) }
  } else if motion is some(slide) {
    lookout.follow(slide, view)
  }
}
