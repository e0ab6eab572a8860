// Ready-made messes. In each, one duck ends up afloat while its twin is on fire.
import ./spills/mess { Item, Mess, Pour }
import ./tiling/survey
import ./tiling/tile { Tile }
import ./vector { Vector }

pub table Sample | title: Str {
  running_tap    | "Someone left the tap running"
  paper_fuse     | "The paper fuse"
  foam_rescue    | "Bath bomb to the rescue"
}

pub fn Sample.poured(self) -> Mess {
  var made = Mess()
  match self {
    :running_tap => {
      trail(edit made, :oil, [(-8.0, 17.8), (-10.3, 18.4)])
      trail(edit made, :toothpaste, [(-12.1, 15.6), (-10.7, 14.5), (-8.8, 14.8)])
      trail(edit made, :candle, [(-8.6, 14.7)])
      trail(edit made, :tap, [(-10.4, 15.7)])
      trail(edit made, :duck, [(-11.9, 16.2)])
    }
    :paper_fuse => {
      trail(edit made, :oil, [(-21.4, 3.3), (-22.8, 4.2)])
      trail(edit made, :paper, [(-26.5, 3.9), (-26.3, 1.6), (-24.3, 0.3), (-22.1, 1.1)])
      trail(edit made, :candle, [(-26.5, 3.9)])
      trail(edit made, :tap, [(-23.5, 4.0)])
      trail(edit made, :duck, [(-25.0, 4.3)])
    }
    :foam_rescue => {
      trail(edit made, :oil, [(15.6, -16.8), (14.1, -16.7)])
      trail(edit made, :toothpaste, [(16.9, -20.4), (18.3, -19.2), (18.4, -17.3)])
      trail(edit made, :bath_bomb, [(18.1, -19.6)])
      trail(edit made, :candle, [(18.7, -18.4)])
      trail(edit made, :tap, [(16.1, -18.1)])
      trail(edit made, :duck, [(18.5, -17.8)])
    }
  }

  made
}

fn trail(edit made: Mess, item: Item, path: [(F64, F64)]) {
  points = path.map(((x, y)) => Vector { x, y })
  var tiles = List<Tile>()
  for i, point in points { tiles += survey.tiles_along(points[max(i - 1, 0)], point) }
  for tile in Set.of(tiles) { made.add(Pour { tile, item }) }
}
