// Everything that a button or a key can ask for. Both go through here, so they can't disagree.
import icons
import widgets/shortcuts
import widgets/toasts
import ../samples { Sample }
import ../scene { Scene }
import ../twins/elastic { Elastic }
import ../twins/replay { Parting }
import ../twins/stretching
import ./address
import ./bathroom
import ./hand
import ./lookout
import ./playback
import ./projector
import ./steps
import ./stroke
import ./work

pub table Command | label: Str             | keys: Str     | icon: icons.Drawing {
  play            | "Play"                 | "p"           | icons.play
  pause           | "Pause"                | "p"           | icons.pause
  restart         | "From the top"         | "r"           | icons.rotate_ccw
  all_at_once     | "All at once"          | "a"           | icons.timer_off
  undo            | "Undo"                 | "mod+z"       | icons.undo_2
  redo            | "Redo"                 | "mod+shift+z" | icons.redo_2
  mop_up          | "Mop up"               | ""            | icons.brush_cleaning
  find_twins      | "Find its twins"       | "f"           | icons.lasso
  take_off        | "Take the elastic off" | "f"           | icons.arrow_left
  widen           | "Widen"                | "w"           | icons.expand
  tighten         | "Tighten"              | "t"           | icons.shrink
  share           | "Copy link"            | ""            | icons.link
  help            | "How it works"         | "?"           | icons.circle_question_mark
}

pub live is_playing = playback.is_playing and not hand.held.stops_time()

pub var shows_help = false
var listener = shortcuts.Listener()

pub fn close_help() { @shows_help = false }

pub fn is_possible(command: Command) -> Bool {
  has_mess = not bathroom.made.mess.is_empty()
  match command {
    :play => not @is_playing and playback.can_play
    :pause => @is_playing
    :undo => steps.history.can_undo()
    :redo => steps.history.can_redo()
    :restart | :share => has_mess
    :all_at_once => bathroom.made.mess.pours.any(pour => pour.frame > 0)
    :mop_up => has_mess or playback.is_looped
    :find_twins => has_mess and not playback.is_looped
    :take_off => playback.is_looped
    :help => true
    :widen => bathroom.made.elastic is some(placed) and stretching.can_widen(placed)
    :tighten =>
      bathroom.made.elastic is some(placed) and stretching.can_tighten(placed, bathroom.made.mess)
  }
}

pub fn run(command: Command) {
  // A key may be pressed in the middle of a stroke, which ends it.
  await hand.release()
  match command {
    :play => play()
    :pause => playback.pause()
    :restart => {
      playback.wind_back()
      lookout.look_at_mess()
      play()
    }
    :all_at_once =>
      await steps.change_to(Scene { ..bathroom.made, mess: bathroom.made.mess.all_at_once() })
    :undo => await steps.undo_one()
    :redo => await steps.redo_one()
    :mop_up => await mop_up()
    :find_twins => await hand.throw_elastic([lookout.home_camera.center])
    :take_off => await steps.set_elastic(none)
    :widen => await widen()
    :tighten => await tighten()
    :share => address.copy_link()
    :help => @shows_help = true
  }

  // There's only one elastic, and Undo may have put it back on the floor.
  if playback.is_looped and hand.held is :elastic { await hand.pick_up(:hand) }

  // The sponge and the elastic only work at the top, and Undo may have gone to a later frame.
  if hand.held.stops_time() and playback.is_past_the_top() {
    playback.pause()
    hand.let_time_pass()
  }
}

pub fn open_sample(sample: Sample) {
  await hand.pick_up(:hand)
  await steps.open(Scene { mess: sample.poured(), elastic: sample.elastic() })
}

pub fn go_to_frame(frame: Int) {
  await hand.release()
  hand.let_time_pass()
  projector.cut_to(frame, then: :pause)
}

pub fn inspect(parting: Parting) {
  await go_to_frame(parting.frame)
  lookout.watch(:pin(parting.pin))
}

fn play() {
  lookout.leave_pin()
  hand.let_time_pass()
  playback.play()
}

// These two film the mess in each loop that they try.
fn widen() {
  await work.announce(bathroom.made.mess)
  shown = projector.on_timeline else return
  wider = stretching.wider(shown, bathroom.made.mess)
  if wider == shown.elastic {
    return toasts.show("These twins agree for longer than the widest loop's would.")
  }

  await steps.set_elastic(wider)
}

fn tighten() {
  await work.announce(bathroom.made.mess)
  shown = projector.on_timeline else return
  await steps.set_elastic(stretching.tighter(shown, bathroom.made.mess))
}

fn mop_up() {
  await steps.change_to(Scene {})
  if hand.held is not :pour(_) { await hand.pick_up(:pour(:water)) }
}

pub fn as_shortcuts(commands: [Command]) -> List<shortcuts.Command<Command>> {
  commands.map(id => shortcuts.Command { id, label: id.label, keys: id.keys })
}

pub fn hear(key: KeyEvent) {
  if key.key == "Escape" { stroke.take_back() }
  if @listener.press(key, as_shortcuts(Command.all.filter(is_possible))) is some(command) {
    await run(command)
  }
}
