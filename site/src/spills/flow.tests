fn fat(stuff: Stuff = Stuff {}) -> Spot { Spot { shape: :fat, stuff } }
fn thin(stuff: Stuff = Stuff {}) -> Spot { Spot { shape: :thin, stuff } }

test "water runs downhill, half as fast again onto a thin tile, and not into toothpaste" {
  around = [fat(), thin(), fat(Stuff { fixture: :toothpaste }), thin(Stuff { water: 5000 })]
  out = outflow(fat(Stuff { water: 3000 }), around)
  expect out.sent.map(flow => flow.water) == [360, 540, 0, 0]
  expect out.kept.water == 2100
}

test "oil creeps over dry tiles of either shape, and slides over water" {
  out = outflow(fat(Stuff { oil: 3600, water: 50 }), [
    fat(),
    thin(),
    fat(Stuff { water: 50 }),
    fat(),
  ])
  expect out.sent.map(flow => flow.oil) == [100, 100, 360, 100]
}

test "a candle lights oil and dry paper beside it" {
  around = [
    fat(Stuff { oil: 40 }),
    fat(Stuff { fixture: :paper(0) }),
    fat(Stuff { fixture: :paper(9) }),
    fat(),
  ]
  expect outflow(fat(Stuff { fixture: :candle }), around).sent.map(flow => flow.sparks)
    == [1, 1, 0, 0]
}

test "a duck follows the strongest current, and stays put in a tie" {
  here = fat(Stuff { water: 3000, ducks: 1, tug: 100 })
  expect outflow(here, [fat(), fat(), thin(), fat()]).sent.map(flow => flow.ducks) == [0, 0, 1, 0]
  expect outflow(here, [thin(), fat(), thin(), fat()]).kept.ducks == 1
}

test "a duck swims round a candle" {
  here = fat(Stuff { water: 3000, ducks: 1, tug: 100 })
  around = [
    thin(Stuff { fixture: :candle }),
    fat(),
    fat(Stuff { water: 900 }),
    fat(Stuff { water: 900 }),
  ]
  expect outflow(here, around).sent.map(flow => flow.ducks) == [0, 1, 0, 0]
}
