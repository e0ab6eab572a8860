fn fat(stuff: Stuff = Stuff {}) -> Spot { Spot { shape: :fat, stuff } }
fn thin(stuff: Stuff = Stuff {}) -> Spot { Spot { shape: :thin, stuff } }

test "water runs downhill, half as fast again onto a thin tile, and not into toothpaste" {
  around = [fat(), thin(), fat(Stuff { fixture: :toothpaste }), thin(Stuff { water: 5000 })]
  out = outflow(fat(Stuff { water: 3000 }), around)
  expect out.sent.map(flow => flow.water) == [360, 540, 0, 0]
  expect out.kept.water == 2100
}

test "oil creeps over dry tiles of either shape, and slides over water" {
  out = outflow(fat(Stuff { oil: 3600, water: 50 }), [
    fat(),
    thin(),
    fat(Stuff { water: 50 }),
    fat(),
  ])
  expect out.sent.map(flow => flow.oil) == [100, 100, 360, 100]
}

test "a candle lights oil and dry paper beside it" {
  around = [
    fat(Stuff { oil: 40 }),
    fat(Stuff { fixture: :paper(0) }),
    fat(Stuff { fixture: :paper(9) }),
    fat(),
  ]
  expect outflow(fat(Stuff { fixture: :candle }), around).sent.map(flow => flow.sparks)
    == [1, 1, 0, 0]
}

const swimmer = Spot { shape: :fat, stuff: Stuff { water: 300, ducks: 1, paddling: 3 } }

fn pool(water: Amount, wake: Amount = 0) -> Spot { fat(Stuff { water, wake }) }

fn way_out(around: [Spot; 4]) -> Int? {
  outflow(swimmer, around).sent.find_where(flow => flow.ducks == 1)
}

test "a duck swims downstream, and stays put in a tie" {
  expect way_out([pool(300), pool(290), pool(289), pool(300)]) == 2
  expect way_out([pool(300), pool(290), pool(290), pool(300)]) is none
}

test "a duck avoids its wake, the shallows and a candle" {
  candle = fat(Stuff { fixture: :candle, water: 250 })
  expect way_out([pool(250, wake: 40), pool(119), candle, pool(310)]) == 3
}

test "oil only creeps from dry clay onto water" {
  expect outflow(fat(Stuff { oil: 3600 }), [pool(50); 4]).sent[0].oil == 100
}

test "foam spreads over either shape, toward where there's less" {
  around = [fat(), thin(), fat(Stuff { foam: 350 }), fat(Stuff { foam: 900 })]
  expect outflow(fat(Stuff { foam: 700 }), around).sent.map(flow => flow.foam) == [100, 100, 50, 0]
}

test "a burning duck lights the oil beside it" {
  out = outflow(fat(Stuff { burning_ducks: 1 }), [fat(Stuff { oil: 40 }), fat(), fat(), fat()])
  expect out.sent.map(flow => flow.sparks) == [1, 0, 0, 0]
}

test "a duck swims over paper" {
  paper = fat(Stuff { fixture: :paper(3000), water: 290 })
  expect way_out([pool(300), paper, pool(300), pool(300)]) == 1
}

test "a duck takes four frames to cross a tile, alight or not, and leaves a wake" {
  (ducks, burning_ducks) = each((1, 0), (0, 1))
  around = [pool(300), pool(290), pool(300), pool(300)]
  var here = Stuff { water: 300, ducks, burning_ducks }
  for _ in 0..3 { here = outflow(fat(here), around).kept }
  out = outflow(fat(here), around)
  expect out.sent[1] == Flow { ducks, burning_ducks }
  expect out.kept == Stuff { water: 300, wake: 50 }
}

test "a duck that's aground stays there" {
  aground = Stuff { ..swimmer.stuff, water: 119 }
  expect outflow(fat(aground), [pool(130), fat(), fat(), fat()]).kept.ducks == 1
}
