// One press, drag and lift, of a pointer or the keys. Positions are at home.
import widgets/toasts
import ../spills/mess { Item, Pour, Timing, farthest_pour, last_landing, max_pours }
import ../tiling/tile { Tile }
import ../vector { Vector }
import ./bathroom
import ./playback { Bookmark }
import ./steps

// A stroke that has never been farther than this from where it began may be the start of a pinch.
const pinch_slack = 1.0

// A stroke gives each kind of notice once.
type Notice = refusal | overreach | lateness | displacement

data Stroke {
  pointer: Int,
  path: List<Vector>,
  began: Bookmark,
  has_gone_far: Bool = false,
  has_poured: Bool = false,
  visited: Set<Tile> = Set(),
  given: Set<Notice> = Set(),
}

var current: Stroke? = none

pub fn is_under_way() -> Bool { @current is not none }
pub fn is_by(pointer: Int) -> Bool { @current?.pointer == pointer }
pub fn has_gone_far() -> Bool { @current?.has_gone_far == true }
pub fn path() -> List<Vector> { @current?.path else [] }

pub fn begin(pointer: Int, position: Vector) {
  @current = Stroke { pointer, path: [position], began: playback.bookmark() }
}

// This hears even the moves that are too few pixels to count as a drag, since from far off those
// can span a tile.
pub fn track(position: Vector) {
  edit going = @current else return
  if position.distance_to(going.path[0]) > pinch_slack { going.has_gone_far = true }
}

// Adds to its path, and returns where that ended before.
pub fn extend_to(position: Vector) -> Vector? {
  edit going = try @current
  from = going.path[going.path.size - 1]
  going.path.push(position)
  from
}

// Ends it, and keeps what it did as one step for Undo. Returns its path, if one was under way.
pub fn keep() -> List<Vector>? {
  ended = try @current.take()
  await steps.keep_unfinished()
  if ended.has_poured { playback.carry_on_after_pouring(ended.began) }
  ended.path
}

pub fn take_back() {
  canceled = @current.take() else return
  bathroom.drop_unfinished()
  playback.go_back_to(canceled.began)
}

pub fn wipe(tiles: [Tile]) {
  // What's outside the elastic isn't shown, so it mustn't be wiped by accident.
  seen = tiles.filter(tile => not bathroom.made.leaves_out(tile))
  if not bathroom.made.mess.pours.any(poured => seen.has(poured.tile)) { return }
  bathroom.wipe(seen)
  playback.show_wiped()
}

// The panes get the dollops together, since each stretch of the elastic has twins to find.
pub fn pour(item: Item, tiles: [Tile]) {
  var dollops = List<Pour>()
  for tile in tiles {
    if pour_on(tile, item) is some(dollop) { dollops.push(dollop) }
  }

  await playback.show_poured(dollops)
}

// Returns the dollop, if it's to be shown landing. A stroke pours on each tile once, however often
// it passes over.
fn pour_on(tile: Tile, item: Item) -> Pour? {
  edit going = try @current
  if not going.visited.add(tile) { return none }
  Timing { frame, is_late } = Timing(playback.pouring_frame(going.began))
  dollop = Pour { tile, item, frame }
  match bathroom.pour(dollop, is_late) {
    // Toothpaste that can't be seen sheds a liquid without a word, even in a full mess.
    some(:shed | :too_many) if is_shed_unseen(dollop) => {}
    some(:poured | :shed) => {
      going.has_poured = true
      if is_late { say(:lateness, recorded_late) }
      return dollop
    }
    some(:skipped) => {}
    some(:too_many) => say(:refusal, mess_is_full)
    some(:too_far) => say(:refusal, too_far_out)
    some(:would_displace) => say(:displacement, place_is_taken)
    none => say(:overreach, out_of_reach)
  }

  none
}

fn is_shed_unseen(dollop: Pour) -> Bool {
  bathroom.made.leaves_out(dollop.tile) and bathroom.made.mess.sheds(dollop)
}

const recorded_late = "That's recorded at frame {last_landing}, the latest that a dollop can land."
const mess_is_full = "A mess can have {max_pours} dollops. Sponge some up to pour more."

const too_far_out =
  "That's too far out. A mess can reach {farthest_pour.with_commas()} tiles each way."

const place_is_taken = "After frame {last_landing}, nothing can take another dollop's place. Try another tile, or sponge that one."
const out_of_reach = "The elastic won't stretch that far."

fn say(notice: Notice, message: Str) {
  edit going = @current else return
  if going.given.add(notice) { toasts.show(message) }
}
