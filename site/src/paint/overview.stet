// A map of the floor, which shows where the twins lie and how they're turned.
import browser
import ../camera { Camera, Viewport }
import ../tiling/survey
import ../twins/elastic { Elastic }
import ../twins/motion { Motion }
import ../vector
import ./clay { Pen }
import ./easel
import ./overlay

const map_size = 240.0

// Beyond this reach a tile is smaller than a pixel, and there are too many to be worth drawing.
const farthest_with_tiles = 110.0

pub fn paint_map(pen: Pen, placed: Elastic, motions: [Motion]) {
  view = Viewport { camera: map_camera(placed, motions), width: map_size, height: map_size }
  easel.set_up(pen, view)
  paint_pattern(pen, view)
  paint_loop(pen, view, placed, Motion {}, "You")
  for number, to_twin in motions { paint_loop(pen, view, placed, to_twin, "{number + 1}") }
}

pub fn map_camera(placed: Elastic, motions: [Motion]) -> Camera {
  centers = [placed.center()] + motions.map(to_twin => to_twin.move(placed.center()))
  (low, high) = vector.bounds(centers) else panic("home is always there")
  reach = max(high.x - low.x, high.y - low.y) / 2.0 + placed.radius()
  Camera { center: low.part_way_to(high, 0.5), reach: reach * 1.15 }
}

fn paint_pattern(pen: Pen, view: Viewport) {
  reach = view.camera.reach
  pen.fill_style = "#f0dbb9"
  pen.fill_rect(-reach, -reach, 2.0 * reach, 2.0 * reach)
  if reach > farthest_with_tiles { return }
  for tile in survey.tiles_within(view.camera.center, view.corner().length() + 1.0) {
    if tile.shape == :thin and view.shows(view.place(tile.center())) {
      clay.fill(pen, overlay.path_through(view, tile.outline()), "#e09f86")
    }
  }
}

fn paint_loop(pen: Pen, view: Viewport, placed: Elastic, moved: Motion, label: Str) {
  (at, pixel) = (view.place(moved.move(placed.center())), 1.0 / view.scale())
  radius = max(placed.radius(), 14.0 * pixel)
  disc = clay.circle(at, radius)
  clay.fill(
    pen,
    disc,
    if moved == (Motion {}) { "rgb(34 97 102 / 0.8)" } else { "rgb(200 30 100 / 0.75)" },
  )
  clay.stroke(pen, disc, "white", 2.0 * pixel)
  overlay.write(pen, label, at, 13.0 * pixel)
  bobble = clay.circle(at + overlay.to_bobbles.rotated(moved.angle()) * radius, 5.0 * pixel)
  clay.fill(pen, bobble, "#ffd226")
  clay.stroke(pen, bobble, "#3a2622", pixel)
}
