// What the person is holding, and what they're doing with it. Positions are on their own floor.
import widgets/toasts
import ../tiling/survey
import ../tool { Tool }
import ../twins/elastic { Elastic }
import ../vector { Vector }
import ./bathroom
import ./playback

// A lasso that stays this close to where it began counts as a click.
const click_slack = 0.6

// A stroke that has never been farther than this from where it began may be the start of a pinch.
const pinch_slack = 1.0

// The keys count as a pointer, with an id that no real one has.
pub const keyboard = -1

data Gesture { pointer: Int, path: List<Vector>, has_gone_far: Bool = false }

pub var held = Tool.pour(:water)
var gesture: Gesture? = none

pub live lasso: List<Vector> = if @held is :elastic { @gesture?.path else [] } else { [] }

pub fn pick_up(chosen: Tool) {
  await interrupt()
  @held = chosen
  if chosen is :elastic { await bathroom.set_elastic(none) }
  if chosen.stops_time() { playback.wind_back() }
}

// Puts down anything that would keep the mess from playing.
pub fn let_time_pass() {
  if @held.stops_time() { @held = :hand }
}

pub fn is_busy() -> Bool { @gesture is not none }
pub fn is_using(pointer: Int) -> Bool { @gesture?.pointer == pointer }

pub fn press(pointer: Int, position: Vector) {
  if @held is :hand { return }
  @gesture = Gesture { pointer, path: [position] }
  bathroom.begin_stroke()
  await sweep(position, position)
}

// This hears even the moves that are too few pixels to count as a drag, since from far off those
// can span a tile.
pub fn track(position: Vector) {
  edit current = @gesture else return
  if position.distance_to(current.path[0]) > pinch_slack { current.has_gone_far = true }
}

pub fn drag(position: Vector) {
  edit current = @gesture else return
  from = current.path[current.path.size - 1]
  current.path.push(position)
  if @held.leaves_a_trail() { await sweep(from, position) }
}

pub fn release() {
  ended = @gesture.take() else return
  await bathroom.end_stroke()
  if @held is :sponge { playback.wind_back() }
  if @held is :elastic { await throw_elastic(ended.path) }
}

pub fn lift(pointer: Int) {
  if is_using(pointer) { await release() }
}

pub fn use_once(position: Vector) {
  await release()
  await press(keyboard, position)
  await release()
}

// Something has cut in before the pointer lifted. A stroke is kept if it has gone some way, but an
// unfinished loop is dropped.
pub fn interrupt() {
  if @gesture?.has_gone_far == true and @held is not :elastic { await release() } else { cancel() }
}

pub fn cancel() {
  @gesture = none
  bathroom.cancel_stroke()
}

pub fn throw_elastic(path: [Vector]) {
  mess = bathroom.made.mess
  if mess.is_empty() {
    return toasts.show("Spill something first, and then loop it.")
  }

  is_click = path.all(position => position.distance_to(path[0]) < click_slack)
  thrown = if is_click { Elastic.fitting(mess, path[0]) } else { Elastic.lassoing(mess, path) }
  if thrown is some(placed) and not placed.held_part(mess).is_empty() {
    @held = :hand
    await bathroom.set_elastic(placed)
  } else {
    toasts.show("That loop missed your mess. Draw it round what you poured.")
  }
}

fn sweep(from: Vector, to: Vector) {
  tiles = survey.tiles_along(from, to)
  match @held {
    :pour(item) => await bathroom.pour(item, tiles)
    :sponge => bathroom.wipe(tiles)
    :hand | :elastic => {}
  }
}
