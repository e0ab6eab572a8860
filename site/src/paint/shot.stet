// One moment of a spill, laid out for the painters.
import ../camera { Viewport }
import ../spills/layout { Place }
import ../spills/stuff { Stuff }
import ../tiling/point { unit_step }
import ../vector { Vector }

// A tile in the picture. `tips` lead from its middle to two corners, and the others are opposite.
pub data Cell {
  at: Vector,
  tips: (Vector, Vector),
  is_thin: Bool,
  is_seen: Bool,
  neighbors: [Size],
  before: read Stuff,
  now: read Stuff,
  // This staggers wobbles and flickers. It's the same for a tile and its twin.
  phase: F64,
}

// `blend` is how far things have got from `before` to `now`, and `seconds` drives the flickering.
pub data Shot { cells: List<Cell>, blend: F64, seconds: F64, tile_pixels: F64 }

const clean = Stuff {}

pub fn lay_out(view: Viewport, places: [Place], before: [Stuff], now: [Stuff]) -> List<Cell> {
  half_steps =
    List.filled_by(5, direction => unit_step(direction).rotated(-view.camera.angle) / 2.0)
  var laid_out = List<Cell>()
  for number, place in places {
    at = view.place(place.center)
    (first, second) = (half_steps[place.tile.first], half_steps[place.tile.second()])
    laid_out.push(Cell {
      at,
      tips: (first - second, first + second),
      is_thin: place.tile.shape == :thin,
      is_seen: view.shows(at),
      neighbors: place.neighbors,
      before: before.get(number) else clean,
      now: now.get(number) else clean,
      phase: place.center.distance_to(places[0].center) * 37.0,
    })
  }

  laid_out
}

pub fn Shot.level(self, cell: Cell, amount: fn(Stuff) -> Int) -> F64 {
  F64(amount(cell.before)) * (1.0 - @blend) + F64(amount(cell.now)) * @blend
}
