import icons { Icon }
import widgets/menus
import widgets/toasts
import widgets/tooltips
import ./samples { Sample }
import ./state/address
import ./state/commands
import ./state/filming
import ./state/hand
import ./state/inputs
import ./state/playback
import ./state/projector
import ./state/work
import ./tool
import ./twins/replay { Replay }
import ./views/buttons { IconButton, TextButton }
import ./views/help { Help }
import ./views/shelf { Shelf }
import ./views/sidebar { Sidebar }
import ./views/stage { Stage }
import ./views/timeline { LiveCounter, Timeline }
import ./views/welcome { Welcome }
import ./views/working { Working }

// No link, button, key or stroke looks for twins, or films a whole replay, without first giving
// the sign its chance.
claim before Replay.new { work.announce returned _ }
claim before filming.film { work.announce returned _ }

view Page() {
  <main class="bathroom light" on.keydown={inputs.handle(:key(event))}>
    <header>
      <h1>"Same Spill, " <em>"Different Floor"</em></h1>
      <IconButton command={:undo}/>
      <IconButton command={:redo}/>
      <TextButton command={:mop_up}/>
      <menus.Menu class="clay" aria-label="Ready-made messes">
        view label() {
          <Icon name={icons.sparkles}/><span>"Ready-made messes"</span>
        }
        for sample in Sample.all {
          <menus.MenuItem on.click={inputs.handle(:sample(sample))}>{sample.title}</menus.MenuItem>
        }
      </menus.Menu>
      <TextButton command={:share}/>
      <IconButton command={:help}/>
    </header>
    <Shelf/>
    <Stage/>
    if address.is_untouched { <Welcome/> }
    if projector.in_panes is some(shown) { <Sidebar shown={shown}/> }
    <footer>
      <IconButton command={if commands.is_playing { :pause } else { :play }}/>
      <IconButton command={:restart}/>
      <TextButton command={:all_at_once}/>
      if projector.on_timeline is some(shown) {
        <Timeline shown={shown}/>
      } else {
        <LiveCounter/>
        <p class="advice"><b>"{hand.held.label()}. "</b>{tool.advice(hand.held)}</p>
      }
      <TextButton
        command={if playback.is_looped { :take_off } else { :find_twins }}
        is_main={not playback.is_looped}
      />
    </footer>
    if commands.shows_help { <Help/> }
    <Working/>
    <toasts.ToastList/>
    <tooltips.Tooltips/>
  </main>
}
