// The mess that the person is making, and its history. A stroke is one step of that.
import extra/undo
import widgets/toasts
import ../spills/mess { Item, Mess, Pour, max_pours }
import ../spills/spill { Spill }
import ../tiling/tile { Tile }
import ./live_floor

// It remembers how things stood when it began, so that it can be taken back.
data Stroke {
  mess_before: Mess,
  spill_before: Spill,
  visited: Set<Tile> = Set(),
  has_complained: Bool = false,
}

pub var made = Mess()
pub var history = undo.History<Mess>.new(100)
var stroke: Stroke? = none

pub fn begin_stroke() {
  @stroke = Stroke { mess_before: @made, spill_before: live_floor.running }
}

// A stroke pours on each tile once, however often it passes over.
pub fn pour(item: Item, tile: Tile) {
  edit current = @stroke else return
  if not current.visited.add(tile) { return }
  if @made.add(Pour { tile, item }) {
    live_floor.add(Pour { tile, item })
  } else {
    complain("A mess can have {max_pours} dollops. Sponge some up to pour more.")
  }
}

fn complain(message: Str) {
  edit current = @stroke else return
  if current.has_complained { return }
  current.has_complained = true
  toasts.show(message)
}

pub fn wipe(tiles: [Tile]) {
  @made.wipe(tiles)
  start_over()
}

pub fn end_stroke() {
  ended = @stroke.take() else return
  if ended.mess_before != @made { @history.record(ended.mess_before) }
}

pub fn cancel_stroke() {
  canceled = @stroke.take() else return
  @made = canceled.mess_before
  live_floor.go_on_from(canceled.spill_before)
}

pub fn mop_up() {
  @history.change(edit @made, it => it = Mess())
  start_over()
}

pub fn undo_step() {
  if @history.undo(edit @made) { start_over() }
}

pub fn redo_step() {
  if @history.redo(edit @made) { start_over() }
}

pub fn start_over() { live_floor.start_over(@made) }
