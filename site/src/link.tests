test "any scene reads back from its link" (
  pours: List<(Item, Direction, Shape, Line, Line)>,
  placed: Elastic?,
) {
  var made = Scene { elastic: placed }
  for (item, first, shape, a, b) in pours {
    made.mess.add(Pour { tile: survey.tile_on_lines(first, shape, a, b), item })
  }

  expect parse(write(made)) == made
}

test "links that have been sent keep their meaning" {
  expect Item.all
    .map(item => item.name)
    .join(" ")
    .starts_with("water toothpaste paper oil candle duck tap bath_bomb")
  expect parse("mess_5.-7.30_5.0.1.2.-3") is some(made)
    and made.elastic == Elastic { x: 5, y: -7, stretch: 30 }
    and made.mess.pours == [Pour { tile: survey.tile_on_lines(0, :thin, 2, -3), item: :duck }]
}

test "a damaged link is refused" {
  expect parse(
    each(
      "",
      "mess",
      "mess_0.0.999",
      "mess_off_0.0.0.1",
      "mess_off_8.0.0.1.1",
      "mess_off_0.0.0.1.10001",
      "mess_off_0.x.0.1.1",
    )
  ) is none
  expect parse("mess_off" + "_0.0.0.1.1".repeat(250)) is not none
  expect parse("mess_off" + "_0.0.0.1.1".repeat(251)) is none
}
