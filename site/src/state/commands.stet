// Everything that a button or a key can ask for. Both go through here, so they can't disagree.
import icons
import widgets/shortcuts
import ./bathroom
import ./hand
import ./live_floor

pub table Command | label: Str     | keys: Str     | icon: icons.Drawing {
  play            | "Play"         | "p"           | icons.play
  pause           | "Pause"        | "p"           | icons.pause
  restart         | "From the top" | "r"           | icons.rotate_ccw
  undo            | "Undo"         | "mod+z"       | icons.undo_2
  redo            | "Redo"         | "mod+shift+z" | icons.redo_2
  mop_up          | "Mop up"       | ""            | icons.brush_cleaning
}

pub live is_playing = not live_floor.is_paused and not hand.held.stops_time()

var listener = shortcuts.Listener()

pub fn is_possible(command: Command) -> Bool {
  match command {
    :play => not @is_playing
    :pause => @is_playing
    :undo => bathroom.history.can_undo()
    :redo => bathroom.history.can_redo()
    :restart | :mop_up => not bathroom.made.is_empty()
  }
}

pub fn run(command: Command) {
  // A key may be pressed in the middle of a stroke, which ends it.
  hand.release()
  match command {
    :play => play()
    :pause => live_floor.set_paused(true)
    :restart => {
      bathroom.start_over()
      play()
    }
    :undo => bathroom.undo_step()
    :redo => bathroom.redo_step()
    :mop_up => bathroom.mop_up()
  }
}

fn play() {
  if hand.held.stops_time() { hand.pick_up(:hand) }
  live_floor.set_paused(false)
}

pub fn as_shortcuts(commands: [Command]) -> List<shortcuts.Command<Command>> {
  commands.map(id => shortcuts.Command { id, label: id.label, keys: id.keys })
}

pub fn hear(key: KeyEvent) {
  if key.key == "Escape" { hand.cancel() }
  if @listener.press(key, as_shortcuts(Command.all.filter(is_possible))) is some(command) {
    run(command)
  }
}
