import widgets/dialog
import widgets/shortcuts
import ../state/commands { Command }

pub view Help() {
  <dialog.Dialog class="help slab" aria-label="How it works" on.close={commands.close_help()}>
    <h2 tabindex="-1" autofocus>"How it works"</h2>
    <p>
      "The floor is a Penrose tiling. Slide it any way you like and it never lines up with itself, "
      "yet every patch of it turns up again and again. The elastic picks a patch, and the floor "
      "finds three of its nearest copies."
    </p>
    <p>
      "Your mess is then played in all four places. In each frame, a tile looks only at "
      "its four neighbors, and nothing is random. So twins match drop for drop, until something "
      "crosses onto a tile that one has and the other hasn't. That's where the pin goes."
    </p>
    <p>
      "You can go on pouring, in any pane. If you pour outside the elastic, it stretches just enough "
      "to hold that tile, up to 12 tile sides from its center, and the floor finds twins to match."
    </p>
    <h3>"Timing"</h3>
    <p>
      "Every dollop keeps the frame in which you poured it, up to frame 360, and lands then in every "
      "twin. Until then it's a faint ghost, and a mark on the timeline takes you to its frame. So you "
      "can let the ducks drift apart, and then light the oil: scrub to the moment, and pour. What you "
      "pour later is recorded at frame 360, unless it would take another dollop's place there."
    </p>
    <p>
      "A replay begins with the first dollop, and runs for up to 240 frames after the last. The sponge "
      "clears a tile of ghosts too, and All at once pours the whole mess again at frame 0."
    </p>
    <h3>"Getting about"</h3>
    <p>
      "Scroll or pinch to zoom. To slide the floor, pick up Move, hold Shift, or use the right button "
      "or two fingers. With the keyboard, tab to the floor, aim with the arrows and pour with Enter. "
      "Hold Space as you aim, to lay a trail or draw a loop."
    </p>
    <shortcuts.Sheet commands={commands.as_shortcuts(Command.all)}/>
    <button class="clay main" on.click={commands.close_help()}>"Back to the mess"</button>
  </dialog.Dialog>
}
