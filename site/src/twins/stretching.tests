import ../spills/mess { Item, Pour }
import ../tiling/survey { tile_at }
import ../vector { Vector }

test "each widening finds twins that are no nearer and agree for longer, until they always do" {
  i = each(0..6)
  tight = Elastic { x: i * 211, y: i * -89, stretch: 15 }
  var made = Mess()
  made.add(Pour { tile: tile_at(tight.center()), item: :water })
  var shown = Replay(made, tight)
  while shown.first_parting() is some(before) {
    next = Replay(made, wider(shown, made))
    expect (next.first_parting() else max_frames) > before
    expect next.twins[0].distance >= shown.twins[0].distance
    expect next.twins.sum(twin => twin.distance) > shown.twins.sum(twin => twin.distance)
    for stretch in shown.elastic.stretch + 10..next.elastic.stretch by 10 {
      skipped = Replay(made, Elastic { ..tight, stretch })
      expect skipped.first_parting() is some(no_later) and no_later <= before
    }

    back = Replay(made, tighter(next, made))
    expect back.first_parting() is some(sooner) and sooner <= before
    shown = next
  }

  expect shown.elastic != tight
}

fn one_pour(item: Item, at: Vector) -> Mess {
  var made = Mess()
  made.add(Pour { tile: tile_at(at), item })
  made
}

test "twins that never part aren't traded for ones that do" {
  made = one_pour(:tap, Vector { x: 14.0 })
  shown = Replay(made, Elastic { x: 137, y: 5, stretch: 75 })
  expect shown.first_parting() is none
  expect Replay(made, shown.elastic.widened()).first_parting() == 95
  expect Replay(made, wider(shown, made)).first_parting() is none
}

test "twins that never part are still traded for farther ones" {
  made = one_pour(:duck, Vector {})
  var shown = Replay(made, Elastic { x: 0, y: 0, stretch: 15 })
  loop {
    next = Replay(made, wider(shown, made))
    if not can_widen(next.elastic) { break }
    expect next.twins.sum(twin => twin.distance) > shown.twins.sum(twin => twin.distance)
    shown = next
  }
}

test "the last notch doesn't bring the pin forward" {
  made = one_pour(:tap, Vector { x: 108.0 })
  shown = Replay(made, Elastic { x: 990, y: 0, stretch: 110 })
  expect Replay(made, shown.elastic.widened()).first_parting() == 49
  expect shown.first_parting() == 116
  expect Replay(made, wider(shown, made)).first_parting() == 116
}

test "the elastic stops tightening when it's snug" {
  var made = Mess()
  made.add(Pour { tile: tile_at(Vector { x: 4.0 }), item: :duck })
  snug = tighter(Replay(made, Elastic { x: 0, y: 0, stretch: 90 }), made)
  expect snug.held_part(made) == made.pours
  expect snug.tightened().held_part(made).is_empty()
}

test "a mess that lands later is widened and tightened just as if it had landed at once" {
  i = each(0..3)
  tight = Elastic { x: i * 211, y: i * -89, stretch: 15 }
  at_once = one_pour(:tap, tight.center())
  var late = Mess()
  late.add(Pour { ..at_once.pours[0], frame: 300 })
  for placed in [tight, Elastic { ..tight, stretch: 75 }] {
    expect wider(Replay(late, placed), late) == wider(Replay(at_once, placed), at_once)
    expect tighter(Replay(late, placed), late) == tighter(Replay(at_once, placed), at_once)
  }
}

test "a wider loop that takes in a late dollop is judged by its own, longer replay" {
  var made = one_pour(:duck, Vector {})
  made.add(Pour { tile: tile_at(Vector { x: 2.0 }), item: :tap, frame: 360 })
  shown = Replay(made, Elastic { x: 0, y: 0, stretch: 15 })
  expect shown.last_frame() == 0
    and Replay(made, shown.elastic.widened()).first_parting() is some(pin)
    and pin > 360
  next = wider(shown, made)
  expect Replay(made, next).first_parting() is none or not can_widen(next)
}
