fn a_frame_after(take stuff: Stuff, is_sparked: Bool = false) -> Stuff {
  stuff.react(is_sparked)
  stuff
}

test "paper soaks up water until it's full" {
  expect a_frame_after(Stuff { fixture: :paper(0), water: 500 }) == Stuff { fixture: :paper(500) }
  expect a_frame_after(Stuff { fixture: :paper(2900), water: 500 })
    == Stuff { fixture: :paper(3000), water: 400 }
}

test "dry paper burns away, and damp paper doesn't" {
  expect a_frame_after(Stuff { fixture: :paper(0) }, true) == Stuff { flame: 6, is_sooty: true }
  expect a_frame_after(Stuff { fixture: :paper(1) }, true) == Stuff { fixture: :paper(1) }
}

test "oil burns on top of water, and lights the duck that's in it" {
  burning = a_frame_after(Stuff { water: 900, oil: 240, ducks: 1 }, true)
  expect burning == Stuff { water: 900, oil: 210, flame: 6, is_sooty: true, burning_ducks: 1 }
}

test "deep water puts a candle out" {
  expect a_frame_after(Stuff { fixture: :candle, water: 399 }).fixture == :candle
  expect a_frame_after(Stuff { fixture: :candle, water: 400 }).fixture == :snuffed_candle
}

test "a tap runs until it's empty" {
  expect a_frame_after(Stuff { fixture: :tap(2000) }) == Stuff { fixture: :tap(500), water: 1500 }
  expect a_frame_after(Stuff { fixture: :tap(0) }) == Stuff { fixture: :tap(0) }
}

test "a bath bomb waits for water, and then fizzes away" {
  expect a_frame_after(Stuff { fixture: :bath_bomb(1) }) == Stuff { fixture: :bath_bomb(1) }
  expect a_frame_after(Stuff { fixture: :bath_bomb(1), water: 10 })
    == Stuff { water: 10, foam: 1595 }
}

test "foam puts out oil, candles and ducks" {
  blaze = Stuff { fixture: :candle, oil: 500, flame: 6, burning_ducks: 2, foam: 100 }
  expect a_frame_after(blaze, true)
    == Stuff { fixture: :snuffed_candle, oil: 500, ducks: 2, foam: 95 }
}

test "oil that's alight burns to the last drop, and then its flame dies down" {
  burned_out = a_frame_after(Stuff { oil: 7, flame: 1 })
  expect burned_out == Stuff { flame: 6, is_sooty: true }
  expect a_frame_after(burned_out) == Stuff { flame: 5, is_sooty: true }
}

test "a duck burns on, however deep the water, until there's enough foam" {
  expect a_frame_after(Stuff { water: 9000, burning_ducks: 1, foam: 29 }).burning_ducks == 1
  expect a_frame_after(Stuff { water: 9000, burning_ducks: 1, foam: 30 }).ducks == 1
}

test "a wake fades a frame at a time" {
  expect a_frame_after(Stuff { wake: 50 }) == Stuff { wake: 49 }
}
