// Paints the clay floor.
import browser
import math { tau }
import ../camera { Viewport }
import ../tiling/point { Point }
import ../tiling/survey
import ../tiling/tile { Shape, Tile }
import ../vector { Vector }
import ./clay { Lump, Pen }

const grout = "#a3836b"
const tenth_of_a_turn = tau / 10.0

// How many tile sides wide a baked tile's picture is.
const baked_width = 2.2

// `heading` is in tenths of a turn. Each batch of clay has its own shade and thumbprint.
data Look { shape: Shape, heading: Int, batch: Int, is_faded: Bool }

var baked = Map<Look, HTMLCanvasElement>()

pub fn paint_floor(pen: Pen, view: Viewport, is_faded: fn(Tile) -> Bool) {
  corner = view.corner()
  pen.fill_style = grout
  pen.fill_rect(-corner.x, -corner.y, 2.0 * corner.x, 2.0 * corner.y)

  // Whole tenths of the camera's turn are made by choosing other pictures, so the light stays put.
  tenths = (view.camera.angle / tenth_of_a_turn).round()
  leftover = view.camera.angle - tenths * tenth_of_a_turn
  pen.rotate(-leftover)
  for tile in survey.tiles_within(view.camera.center, corner.length() + 1.0) {
    place = view.place(tile.center())
    if not view.shows(place) { continue }
    heading = (2 * tile.first - tenths.to_int_clamped(-10, 10)).floor_mod(5)
    look = Look { shape: tile.shape, heading, batch: batch_of(tile), is_faded: is_faded(tile) }
    clay.stamp(pen, picture_of(look), place.rotated(leftover), baked_width)
  }

  pen.rotate(leftover)
}

fn batch_of(tile: Tile) -> Int {
  Point { a, b, c, d, e } = tile.corner
  (a * 17 + b * 29 + c * 43 + d * 71 + e * 5 + tile.first * 13).floor_mod(101) % 3
}

fn picture_of(look: Look) -> HTMLCanvasElement {
  if @baked.get(look) is some(picture) { return picture }
  picture = clay.bake(lumps_of(look))
  @baked[look] = picture
  picture
}

// Hue, saturation and lightness.
table glaze(shape: Shape, is_faded: Bool) -> (Int, Int, Int) {
  :fat  | false => (36, 66, 83)
  :thin | false => (16, 60, 68)
  :fat  | true  => (150, 9, 60)
  :thin | true  => (165, 11, 47)
}

fn lumps_of(look: Look) -> List<Lump> {
  tile = Tile { corner: Point {}, first: 0, shape: look.shape }
  angle = F64(look.heading) * tenth_of_a_turn
  size = 100.0 / baked_width * (if look.shape == :fat { 0.955 } else { 0.93 })
  corners = tile.outline().map(corner => (corner - tile.center()).rotated(angle) * size)
  (hue, saturation, lightness) = glaze(look.shape, look.is_faded)
  color = "hsl({hue + look.batch} {saturation}% {lightness + 2 * look.batch}%)"
  thumb = thumbprint(corners[look.batch] * 0.15, F64(look.heading + 2 * look.batch))
  [clay.slab(color, rounded(corners)), clay.scratch("rgb(90 40 20 / 0.06)", 0.8, thumb)]
}

fn rounded(corners: [Vector]) -> Text {
  var path = ""
  for i, corner in corners {
    from = corner.part_way_to(corners[(i + 3) % 4], 0.17)
    to = corner.part_way_to(corners[(i + 1) % 4], 0.17)
    path.add(if i == 0 { "M" } else { "L" })
    path.add("{from.x} {from.y} Q{corner.x} {corner.y} {to.x} {to.y}")
  }

  path + "Z"
}

fn thumbprint(center: Vector, angle: F64) -> Text {
  var path = ""
  for radius in [2.5, 5.0, 7.5, 10.0] {
    from = center + Vector.toward(angle + radius / 12.0) * radius
    to = center + Vector.toward(angle + 3.0) * radius
    path.add("M{from.x} {from.y} A{radius} {radius} 0 0 1 {to.x} {to.y}")
  }

  path
}
