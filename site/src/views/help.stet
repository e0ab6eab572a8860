import widgets/dialog
import widgets/shortcuts
import ../state/commands { Command }

pub view Help() {
  <dialog.Dialog class="help slab" aria-label="How it works" on.close={commands.close_help()}>
    <h2 tabindex="-1" autofocus>"How it works"</h2>
    <p>
      "The floor is a Penrose tiling. Slide it any way you like and it never lines up with itself, "
      "yet every patch of it turns up again and again. The elastic picks a patch, and the floor "
      "finds three of its nearest copies."
    </p>
    <p>
      "Your mess is then poured in all four places, all at once. In each frame, a tile looks only at "
      "its four neighbors, and nothing is random. So twins match drop for drop, until something "
      "crosses onto a tile that one has and the other hasn't. That's where the pin goes."
    </p>
    <h3>"Getting about"</h3>
    <p>
      "Scroll or pinch to zoom. To slide the floor, pick up Move, hold Shift, or use the right button "
      "or two fingers. With the keyboard, tab to the floor, aim with the arrows and pour with Enter. "
      "Hold Space as you aim, to lay a trail or draw a loop."
    </p>
    <shortcuts.Sheet commands={commands.as_shortcuts(Command.all)}/>
    <button class="clay main" on.click={commands.close_help()}>"Back to the mess"</button>
  </dialog.Dialog>
}
