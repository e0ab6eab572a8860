// Keeps the scene in the address, so that it outlasts a reload and can be sent to someone.
import browser
import router
import widgets/toasts
import ../link
import ../samples { Sample }
import ../scene { Scene }
import ./bathroom
import ./inputs
import ./steps

const first_scene = Scene { mess: Sample.running_tap.poured() }

pub live is_untouched =
  bathroom.made == first_scene and not steps.history.can_undo() and not steps.history.can_redo()

// The fragment that was last read or written, which needn't be opened again.
var known: Text? = none

task follow_address {
  restart on router.url

  fragment = router.fragment()
  if @known == fragment { return }
  is_first = @known is none
  @known = fragment
  linked = link.parse(fragment)
  if linked is none and not fragment.is_empty() {
    toasts.show("That link is damaged, so here's another mess.", kind: :warning)
  }

  inputs.handle(:link(linked else first_scene, is_first))
}

// Safari lets the address change 100 times in 30 seconds, which a key that's held down could
// exceed.
const most_spare_writes = 20
const time_to_earn_a_write = 400ms

var spare_writes = most_spare_writes

task keep_address {
  run while @spare_writes > 0
  restart on bathroom.finished

  fragment = link.write(bathroom.finished)
  if @is_untouched or @known == fragment { return }
  @known = fragment
  router.replace("#{fragment}")
  @spare_writes -= 1
}

task earn_writes {
  run while @spare_writes < most_spare_writes

  loop {
    await sleep(time_to_earn_a_write)
    @spare_writes += 1
  }
}

pub action copy_link() {
  skip if running

  page_address = window.location.origin + window.location.pathname
  if await Clipboard.write("{page_address}#{link.write(bathroom.made)}") {
    toasts.show("Copied a link to this mess.", kind: :success)
  } else {
    toasts.show("This browser wouldn't copy it, but the address bar has the same link.")
  }
}
