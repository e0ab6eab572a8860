import widgets/toasts
import widgets/tooltips
import ./state/commands
import ./state/hand
import ./state/projector
import ./tool
import ./views/buttons { IconButton, TextButton }
import ./views/shelf { Shelf }
import ./views/stage { Stage }
import ./views/timeline { Timeline }

view Page() {
  <main class="bathroom light" on.keydown={commands.hear(event)}>
    <header>
      <h1>"Same Spill, " <em>"Different Floor"</em></h1>
      <IconButton command={:undo}/>
      <IconButton command={:redo}/>
      <TextButton command={:mop_up}/>
    </header>
    <Shelf/>
    <Stage/>
    <footer>
      <IconButton command={if commands.is_playing { :pause } else { :play }}/>
      <IconButton command={:restart}/>
      if projector.showing is some(shown) {
        <Timeline shown={shown}/>
      } else {
        <p class="advice"><b>"{hand.held.label()}. "</b>{tool.advice(hand.held)}</p>
      }
      <TextButton
        command={if commands.is_looped { :take_off } else { :find_twins }}
        is_main={not commands.is_looped}
      />
    </footer>
    <toasts.ToastList/>
    <tooltips.Tooltips/>
  </main>
}
