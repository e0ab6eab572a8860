// The mess that the person is making.
import ../spills/mess { Item, Mess, Pour }
import ../tiling/survey
import ../vector { Vector }
import ./live_floor

pub var made = Mess()

pub fn pour(item: Item, position: Vector) {
  poured = Pour { tile: survey.tile_at(position), item }
  if @made.add(poured) { live_floor.add(poured) }
}
