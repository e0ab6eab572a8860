import ../spills/mess { Pour }
import ../tiling/survey { tile_at }
import ../vector { Vector }

test "each widening finds twins that are no nearer and agree for longer, until they always do" {
  i = each(0..6)
  tight = Elastic { x: i * 211, y: i * -89, stretch: 15 }
  var made = Mess()
  made.add(Pour { tile: tile_at(tight.center()), item: :water })
  var shown = Replay(made, tight)
  while shown.first_parting() is some(before) {
    next = Replay(made, wider(shown, made))
    expect (next.first_parting() else max_frames) > before
    expect next.twins[0].distance >= shown.twins[0].distance
    expect next.twins.sum(twin => twin.distance) > shown.twins.sum(twin => twin.distance)
    for stretch in shown.elastic.stretch + 10..next.elastic.stretch by 10 {
      skipped = Replay(made, Elastic { ..tight, stretch })
      expect skipped.first_parting() is some(no_later) and no_later <= before
    }

    back = Replay(made, tighter(next, made))
    expect back.first_parting() is some(sooner) and sooner <= before
    shown = next
  }

  expect shown.elastic != tight
}

test "the elastic stops tightening when it's snug" {
  var made = Mess()
  made.add(Pour { tile: tile_at(Vector { x: 4.0 }), item: :duck })
  snug = tighter(Replay(made, Elastic { x: 0, y: 0, stretch: 90 }), made)
  expect snug.held_part(made) == made.pours
  expect snug.tightened().held_part(made).is_empty()
}
