// Paints each dollop that's still to come, faintly, in a dotted ring on its tile.
import browser
import ../camera { Viewport }
import ../spills/mess { Item, Pour }
import ../vector { Vector }
import ./clay { Pen }
import ./models { Model }
import ./props

const opacity = 0.42

pub fn paint(pen: Pen, view: Viewport, pours: [Pour], frame: Int) {
  // A heap of the same thing is one ghost, or it wouldn't be faint.
  to_come = Set.of(pours.filter(pour => pour.frame > frame).map(pour => (pour.tile, pour.item)))
  pen.save()
  pen.global_alpha = opacity
  pen.set_line_dash([0.0, 0.13])
  for (tile, item) in to_come {
    at = view.place(tile.center())
    if not view.shows(at) { continue }
    (model, size, lift) = look_of(item)
    clay.stroke(pen, clay.circle(at, 0.46), "#2d2024", 0.07)
    props.put(pen, model, at - Vector { y: lift }, size)
  }

  pen.restore()
}

// The model, its size, and how far above the tile's middle it stands.
table look_of(item: Item) -> (Model, F64, F64) {
  :water      => (:puddle, 1.0, 0.0)
  :toothpaste => (:squeeze, 1.0, 0.0)
  :paper      => (:dry_paper, 1.0, 0.0)
  :oil        => (:slick, 1.0, 0.0)
  :candle     => (:candle, 1.7, 0.35)
  :duck       => (:duck, 1.9, 0.25)
  :tap        => (:tap, 1.6, 0.35)
  :bath_bomb  => (:bath_bomb, 1.3, 0.0)
}
