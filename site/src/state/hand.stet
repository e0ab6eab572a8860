// What the person is holding, and what they're doing with it. Positions are on their own floor.
import widgets/toasts
import ../tiling/survey
import ../tool { Tool }
import ../twins/elastic { Elastic }
import ../vector { Vector }
import ./bathroom
import ./playback
import ./steps
import ./stroke

// A lasso that stays this close to where it began counts as a click.
const click_slack = 0.6

// The keys count as a pointer, with an id that no real one has.
pub const keyboard = -1

pub var held = Tool.pour(:water)

pub live lasso: List<Vector> = if @held is :elastic { stroke.path() } else { [] }

pub fn pick_up(chosen: Tool) {
  await interrupt()
  @held = chosen
  if chosen is :elastic { await steps.set_elastic(none) }
  if chosen.stops_time() { playback.wind_back() }
}

// Puts down anything that would keep the mess from playing.
pub fn let_time_pass() {
  if @held.stops_time() { @held = :hand }
}

pub fn press(pointer: Int, position: Vector) {
  if @held is :hand { return }
  stroke.begin(pointer, position)
  await sweep(position, position)
}

pub fn drag(position: Vector) {
  from = stroke.extend_to(position) else return
  if @held.leaves_a_trail() { await sweep(from, position) }
}

pub fn release() {
  path = await stroke.keep() else return
  if @held is :sponge { playback.wind_back() }
  if @held is :elastic { await throw_elastic(path) }
}

pub fn lift(pointer: Int) {
  if stroke.is_by(pointer) { await release() }
}

pub fn use_once(position: Vector) {
  await release()
  await press(keyboard, position)
  await release()
}

// Something has cut in before the pointer lifted. A stroke is kept if it has gone some way, but an
// unfinished loop is dropped.
pub fn interrupt() {
  if stroke.has_gone_far() and @held is not :elastic { await release() } else { stroke.take_back() }
}

pub fn throw_elastic(path: [Vector]) {
  mess = bathroom.made.mess
  if mess.is_empty() {
    return toasts.show("Spill something first, and then loop it.")
  }

  is_click = path.all(position => position.distance_to(path[0]) < click_slack)
  thrown = if is_click { Elastic.fitting(mess, path[0]) } else { Elastic.lassoing(mess, path) }
  if thrown is some(placed) and not placed.held_part(mess).is_empty() {
    @held = :hand
    await steps.set_elastic(placed)
  } else {
    toasts.show("That loop missed your mess. Draw it round what you poured.")
  }
}

fn sweep(from: Vector, to: Vector) {
  tiles = survey.tiles_along(from, to)
  match @held {
    :pour(item) => await stroke.pour(item, tiles)
    :sponge => stroke.wipe(tiles)
    :hand | :elastic => {}
  }
}
