import ./spills/mess { farthest_pour }
import ./twins/motion { Motion }
import ./vector { Vector }

pub const nearest = 3.5
pub const farthest = 20.0

// The floor goes on forever, but the camera stops where pouring does, well short of the last
// `survey.Line`.
const edge = F64(farthest_pour)

// Looks down on `center`, turned by `angle`. It shows at least `reach` tile sides each way.
pub data Camera { center: Vector = Vector {}, reach: F64 = 9.0, angle: F64 = 0.0 }

// A camera whose picture has a size, in CSS pixels.
pub data Viewport { camera: Camera, width: F64, height: F64 }

// How many pixels long a tile's side is.
pub fn Viewport.scale(self) -> F64 { max(min(@width, @height), 1.0) / 2.0 / @camera.reach }

// The bottom right corner of the picture, in tile sides from its middle.
pub fn Viewport.corner(self) -> Vector { Vector { x: @width, y: @height } / 2.0 / @scale() }

// Where a position on the floor is drawn, in tile sides from the middle of the picture.
pub fn Viewport.place(self, position: Vector) -> Vector {
  (position - @camera.center).rotated(-@camera.angle)
}

// Whether anything that's drawn round this place might show.
pub fn Viewport.shows(self, place: Vector) -> Bool {
  corner = @corner()
  place.x.abs() < corner.x + 1.5 and place.y.abs() < corner.y + 1.5
}

// The position on the floor that's under a pixel.
pub fn Viewport.under(self, x: F64, y: F64) -> Vector {
  @camera.center + (Vector { x, y } / @scale() - @corner()).rotated(@camera.angle)
}

// The camera after a drag or a pinch that takes what's under one pixel to another.
pub fn Viewport.dragged(self, from: Vector, to: Vector, zoom: F64) -> Camera {
  zoomed = Viewport { ..self, camera: @camera.zoomed(zoom) }
  Vector { x, y } = @camera.center + @under(from.x, from.y) - zoomed.under(to.x, to.y)
  Camera { ..zoomed.camera, center: Vector { x: x.clamp(-edge, edge), y: y.clamp(-edge, edge) } }
}

// Takes in all the positions, with a margin, as far as it can zoom out.
pub fn Camera.framing(positions: [Vector]) -> Camera {
  (low, high) = vector.bounds(positions) else return Camera {}
  reach = max(high.x - low.x, high.y - low.y) / 2.0 + 1.0
  Camera { center: low.part_way_to(high, 0.5), reach: reach.clamp(5.5, farthest) }
}

// It snaps the last little way, since the floor has to be painted afresh for as long as it moves.
pub fn Camera.part_way_to(self, goal: Camera, share: F64) -> Camera {
  if share >= 1.0 or @center.distance_to(goal.center) + (@reach - goal.reach).abs() < 0.02 {
    return goal
  }

  Camera {
    center: @center.part_way_to(goal.center, share),
    reach: @reach + (goal.reach - @reach) * share,
  }
}

pub fn Camera.moved(self, motion: Motion) -> Camera {
  Camera { ..self, center: motion.move(@center), angle: @angle + motion.angle() }
}

pub fn Camera.zoomed(self, zoom: F64) -> Camera {
  Camera { ..self, reach: (@reach / zoom).clamp(nearest, farthest) }
}

test "what's under a finger stays under it, through a drag and a pinch" {
  view = Viewport {
    camera: Camera { center: Vector { x: 5.0, y: -2.0 }, reach: 7.5, angle: 1.0 },
    width: 800.0,
    height: 600.0,
  }

  camera = view.dragged(Vector { x: 100.0, y: 50.0 }, Vector { x: 300.0, y: 400.0 }, 1.5)
  expect camera.reach == 5.0
  expect (Viewport { ..view, camera }).under(300.0, 400.0).distance_to(view.under(100.0, 50.0))
    < 1e-9
  expect view.place(view.under(440.0, 220.0)).distance_to(Vector { x: 1.0, y: -2.0 }) < 1e-9
}
