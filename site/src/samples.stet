// Ready-made messes. In each, one duck ends up afloat while its twin is on fire.
import ./spills/mess { Frame, Item, Mess, Pour }
import ./tiling/survey
import ./tiling/tile { Tile }
import ./twins/elastic { Elastic }
import ./vector { Vector }

pub table Sample | title: Str {
  running_tap    | "Someone left the tap running"
  paper_fuse     | "The paper fuse"
  foam_rescue    | "Bath bomb to the rescue"
  wait_for_it    | "Wait for it"
}

pub fn Sample.poured(self) -> Mess {
  var made = Mess()
  match self {
    :running_tap => {
      trail(edit made, :oil, [(-26.8, 17.6), (-26.8, 18.3)])
      trail(edit made, :toothpaste, [(-29.0, 20.3), (-30.4, 19.1), (-30.4, 17.2)])
      trail(edit made, :candle, [(-31.0, 16.7)])
      trail(edit made, :tap, [(-28.3, 18.1)])
      trail(edit made, :duck, [(-28.8, 16.9)])
    }
    :paper_fuse => {
      trail(edit made, :oil, [(-30.5, -17.4), (-30.2, -19.0)])
      trail(edit made, :paper, [(-28.2, -21.6), (-26.5, -20.0), (-26.7, -17.6), (-28.6, -16.3)])
      trail(edit made, :candle, [(-28.2, -21.6)])
      trail(edit made, :tap, [(-30.4, -19.3)])
      trail(edit made, :duck, [(-27.9, -19.6)])
    }
    :foam_rescue => {
      trail(edit made, :oil, [(1.7, -23.3), (1.5, -21.8)])
      trail(edit made, :toothpaste, [(-1.4, -21.9), (-2.5, -23.3), (-2.2, -25.2)])
      trail(edit made, :bath_bomb, [(1.7, -21.9)])
      trail(edit made, :candle, [(2.2, -26.5)])
      trail(edit made, :tap, [(-1.1, -23.7)])
      trail(edit made, :duck, [(1.1, -23.8)])
    }
    :wait_for_it => {
      trail(edit made, :tap, [(-1.65, 0.48)])
      trail(edit made, :duck, [(2.18, -1.72)])
      for spot in [(0.06, 1.72), (0.71, -2.78), (1.62, -0.95)] { trail(edit made, :oil, [spot]) }
      trail(edit made, :candle, [(0.06, 1.72)], frame: 100)
    }
  }

  made
}

pub fn Sample.elastic(self) -> Elastic {
  // This one was designed as a link, loop and all, and opens as just that link. A loop that snapped
  // round it would be a little tighter.
  if self == :wait_for_it { return Elastic { x: 6, y: -6, stretch: 31 } }
  Elastic.fitting(@poured(), Vector {}) else panic("a sample isn't empty")
}

fn trail(edit made: Mess, item: Item, path: [(F64, F64)], frame: Frame = 0) {
  points = path.map(((x, y)) => Vector { x, y })
  var tiles = List<Tile>()
  for i, point in points { tiles += survey.tiles_along(points[max(i - 1, 0)], point) }
  for tile in Set.of(tiles) { made.add(Pour { tile, item, frame }) }
}
