// What the person is holding, and what they're doing with it. Positions are on their own floor.
import ../tiling/survey
import ../tool { Tool }
import ../vector { Vector }
import ./bathroom

data Gesture { pointer: Int, last: Vector }

pub var held = Tool.pour(:water)
var gesture: Gesture? = none

pub fn pick_up(chosen: Tool) {
  cancel()
  @held = chosen
  if chosen.stops_time() { bathroom.start_over() }
}

pub fn is_using(pointer: Int) -> Bool { @gesture?.pointer == pointer }

pub fn press(pointer: Int, position: Vector) {
  if @held is :hand { return }
  @gesture = Gesture { pointer, last: position }
  bathroom.begin_stroke()
  sweep(position, position)
}

pub fn drag(position: Vector) {
  edit current = @gesture else return
  from = replace(edit current.last, position)
  if @held.leaves_a_trail() { sweep(from, position) }
}

pub fn release() {
  @gesture = none
  bathroom.end_stroke()
}

pub fn cancel() {
  @gesture = none
  bathroom.cancel_stroke()
}

fn sweep(from: Vector, to: Vector) {
  tiles = survey.tiles_along(from, to)
  match @held {
    :pour(item) => for tile in tiles { bathroom.pour(item, tile) }
    :sponge => bathroom.wipe(tiles)
    :hand | :elastic => {}
  }
}
