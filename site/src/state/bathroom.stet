// The scene that the person is making, and its history. A stroke is one step of that.
import extra/undo
import widgets/toasts
import ../scene { Scene }
import ../spills/mess { Item, Mess, Pour, Timing, farthest_pour, last_landing, max_pours }
import ../tiling/tile { Tile }
import ../twins/elastic { Elastic }
import ./filming
import ./lookout
import ./playback
import ./work

// A stroke gives each kind of notice once.
type Notice = refusal | overreach | lateness | displacement

// It remembers how things stood when it began, so that it can be taken back.
data Stroke {
  scene_before: Scene,
  began: playback.Bookmark,
  visited: Set<Tile> = Set(),
  given: Set<Notice> = Set(),
  has_poured: Bool = false,
}

pub var made = Scene {}
pub var history = undo.History<Scene>.new(100)
var stroke: Stroke? = none

// The scene without any stroke that could still be canceled.
pub live finished = @stroke?.scene_before else @made

// Shows a scene that comes from elsewhere. The page's first scene isn't a step to undo.
pub fn open(opened: Scene, is_first: Bool = false) {
  if is_first { @made = opened }
  await change_to(opened)
  playback.forget_pause()
  lookout.look_at_mess()
}

pub fn change_to(next: Scene) {
  await filming.load(next)
  if next != @made { @history.record(@made) }
  @made = next
  playback.start_from_the_top()
}

pub fn set_elastic(placed: Elastic?) { await change_to(Scene { ..@made, elastic: placed }) }

// These work on copies, so that nothing changes until any sign is up.
pub fn undo_step() {
  var earlier = @made, steps = copy @history
  if steps.undo(edit earlier) { await bring_back(earlier, steps) }
}

pub fn redo_step() {
  var later = @made, steps = copy @history
  if steps.redo(edit later) { await bring_back(later, steps) }
}

fn bring_back(take brought: Scene, take steps: undo.History<Scene>) {
  // Even without the elastic, the mess is played as far as the frame that changes.
  await work.announce(brought.mess)
  (was_paused, first_change) = (playback.is_paused, brought.mess.first_change_from(@made.mess))
  await filming.load(brought)
  @made = brought
  @history = steps
  playback.start_from_the_top()
  if first_change is some(frame) { playback.start_at(frame, paused: was_paused) }
  lookout.keep_mess_in_sight()
}

pub fn begin_stroke() {
  @stroke = Stroke { scene_before: @made, began: playback.bookmark() }
}

// The panes get the dollops together, since each stretch of the elastic has twins to find.
pub fn pour(item: Item, tiles: [Tile]) {
  var dollops = List<Pour>()
  for tile in tiles {
    if pour_on(tile, item) is some(dollop) { dollops.push(dollop) }
  }

  await playback.show_poured(dollops)
}

// Returns what was poured. A stroke pours on each tile once, however often it passes over.
fn pour_on(tile: Tile, item: Item) -> Pour? {
  edit current = try @stroke
  if not current.visited.add(tile) { return none }
  Timing { frame, is_late } = Timing(playback.pouring_frame(current.began))
  dollop = Pour { tile, item, frame }
  match @made.pour(dollop, is_late: is_late) {
    // Toothpaste that can't be seen sheds a liquid without a word, even in a full mess.
    some(:shed | :too_many) if @made.leaves_out(tile) and @made.mess.sheds(dollop) => {}
    some(:poured | :shed) => {
      current.has_poured = true
      if is_late {
        say(
          :lateness,
          "That's recorded at frame {last_landing}, the latest that a dollop can land.",
        )
      }

      return dollop
    }
    some(:skipped) => {}
    some(:too_many) =>
      say(:refusal, "A mess can have {max_pours} dollops. Sponge some up to pour more.")
    some(:too_far) => say(
      :refusal,
      "That's too far out. A mess can reach {farthest_pour.with_commas()} tiles each way.",
    )
    some(:would_displace) => say(
      :displacement,
      "After frame {last_landing}, nothing can take another dollop's place. Try another tile, or sponge that one.",
    )
    none => say(:overreach, "The elastic won't stretch that far.")
  }

  none
}

fn say(notice: Notice, message: Str) {
  edit current = @stroke else return
  if current.given.add(notice) { toasts.show(message) }
}

pub fn wipe(tiles: [Tile]) {
  // What's outside the elastic isn't shown, so it mustn't be wiped by accident.
  seen = tiles.filter(tile => not @made.leaves_out(tile))
  if not @made.mess.pours.any(poured => seen.has(poured.tile)) { return }
  @made.mess.wipe(seen)
  playback.show_wiped()
}

pub fn end_stroke() {
  ended = @stroke else return
  if ended.scene_before != @made {
    await filming.load(@made)
    @history.record(ended.scene_before)
  }

  @stroke = none
  if ended.has_poured { playback.carry_on_after_pouring(ended.began) }
}

pub fn cancel_stroke() {
  canceled = @stroke.take() else return
  @made = canceled.scene_before
  playback.go_back_to(canceled.began)
}
