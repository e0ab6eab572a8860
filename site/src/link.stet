// Writes a scene for the end of an address, as "mess_X.Y.STRETCH_POUR_POUR…". A pour is five
// numbers, which name its tile by two lines, and then its frame unless that's 0. Any two lines
// cross at a tile, so no link can name a false one.
import ./scene { Scene }
import ./spills/mess { Frame, Item, Pour }
import ./tiling/point { Direction }
import ./tiling/survey { Line }
import ./tiling/tile { Shape }
import ./twins/elastic { Coordinate, Elastic, Stretch }

pub fn write(made: Scene) -> Text {
  band = made.elastic.map(placed => "{placed.x}.{placed.y}.{placed.stretch}") else "off"
  "mess_{band}" + made.mess.pours.map(write_pour).join("")
}

fn write_pour(pour: Pour) -> Text {
  (corner, first, second) = (pour.tile.corner, pour.tile.first, pour.tile.second())
  lines = "{corner.seen_from(first).a}.{corner.seen_from(second).a}"
  moment = if pour.frame == 0 { "" } else { ".{pour.frame}" }
  "_{Int(pour.item)}.{first}.{Int(pour.tile.shape)}.{lines}{moment}"
}

pub fn parse(text: Str) -> Scene? {
  parts = text.split('_').list()
  ["mess", band, ..] = parts else return none
  var made = Scene {}
  if band != "off" { made.elastic = try parse_elastic(band) }
  for part in parts[2..] {
    if made.mess.add(try parse_pour(part)) is :too_many | :too_far { return none }
  }

  made
}

fn parse_elastic(text: Str) -> Elastic? {
  some([x, y, stretch]) = numbers_in(text) else return none
  Elastic { x: try Coordinate.of(x), y: try Coordinate.of(y), stretch: try Stretch.of(stretch) }
}

fn parse_pour(text: Str) -> Pour? {
  var numbers = try numbers_in(text)
  if numbers.size == 5 { numbers.push(0) }
  [item, first, shape, a, b, frame] = numbers else return none
  Pour {
    tile: survey.tile_on_lines(
      try Direction.of(first),
      try Shape.all.get(shape),
      try Line.of(a),
      try Line.of(b),
    ),
    item: try Item.all.get(item),
    frame: try Frame.of(frame),
  }
}

fn numbers_in(text: Str) -> List<Int>? {
  var numbers = List<Int>()
  for part in text.split('.') { numbers.push(try part.to_int()) }
  numbers
}
