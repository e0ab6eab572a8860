// What crosses a tile's four sides in a frame. The rule sees only the shapes and the contents of
// the tile and its neighbors. It isn't told where they are, or which way they face.
import ../tiling/tile { Shape }
import ./stuff { Amount, Stuff, all_water }

// A smaller flow than this is held back by surface tension, so every puddle comes to rest.
const least_trickle = 10

// A duck takes this many frames to cross a tile, and its wake lasts for this many.
pub const crossing_takes = 4
pub const wake_lasts = 50

pub data Spot { shape: Shape, stuff: Stuff }

pub data Flow {
  water: Amount = 0,
  oil: Amount = 0,
  foam: Amount = 0,
  sparks: Amount = 0,
  ducks: Amount = 0,
  burning_ducks: Amount = 0,
}

pub fn Flow.is_empty(self) -> Bool { self == Flow {} }

pub spec fn Flow.leaves_a_mark(self) -> Bool { max(@water, max(@oil, @foam)) >= least_trickle }

pub fn Flow.plus(self, other: Flow) -> Flow {
  Flow {
    water: @water + other.water,
    oil: @oil + other.oil,
    foam: @foam + other.foam,
    sparks: @sparks + other.sparks,
    ducks: @ducks + other.ducks,
    burning_ducks: @burning_ducks + other.burning_ducks,
  }
}

// What a tile sends over each side, and what it has left.
pub data Outflow { sent: [Flow; 4], kept: Stuff }

pub fn outflow(here: Spot, around: [Spot; 4]) -> Outflow {
  spec sent_in_all = result.sent[0].plus(result.sent[1]).plus(result.sent[2]).plus(result.sent[3])

  // Every drop and every duck either stays or goes to a neighbor.
  claim here.stuff.water == result.kept.water + sent_in_all.water
  claim here.stuff.oil == result.kept.oil + sent_in_all.oil
  claim here.stuff.foam == result.kept.foam + sent_in_all.foam
  claim here.stuff.ducks == result.kept.ducks + sent_in_all.ducks
  claim here.stuff.burning_ducks == result.kept.burning_ducks + sent_in_all.burning_ducks
  claim here.stuff.fixture == result.kept.fixture

  // Sparks only leap from what's alight, and they reach all the fuel beside it.
  claim every side, there in around {
    (result.sent[side].sparks > 0)
      == (here.stuff.is_alight()
        and there.stuff.has_fuel()
        and there.stuff.fixture is not :toothpaste)
  }

  // Nothing gets into a dam.
  claim every side in 0..4 {
    if around[side].stuff.fixture is :toothpaste { result.sent[side].is_empty() }
  }

  // Only water, oil or foam can be the first onto a clean tile, and nothing comes off one.
  claim every side in 0..4 {
    if around[side].stuff.is_clean() {
      result.sent[side].is_empty() or result.sent[side].leaves_a_mark()
    }
  }

  claim if here.stuff.is_clean() { result == Outflow { sent: [Flow {}; 4], kept: Stuff {} } }
  claim never panics

  var sent = [
    seep(here, around[0]),
    seep(here, around[1]),
    seep(here, around[2]),
    seep(here, around[3]),
  ]
  var left = here.stuff
  left.water -= sent[0].water + sent[1].water + sent[2].water + sent[3].water
  left.oil -= sent[0].oil + sent[1].oil + sent[2].oil + sent[3].oil
  left.foam -= sent[0].foam + sent[1].foam + sent[2].foam + sent[3].foam
  if left.all_ducks() > 0 and left.can_float_a_duck() { paddle(edit left, edit sent, around) }
  Outflow { sent, kept: left }
}

// Turning a tile's surroundings turns what it sends, and changes nothing else.
pub proof fn turning_changes_nothing(here: Spot, a: Spot, b: Spot, c: Spot, d: Spot) {
  spec plain = outflow(here, [a, b, c, d])
  spec turned = outflow(here, [b, c, d, a])
  claim turned.kept == plain.kept
  claim every side in 0..4 { turned.sent[side] == plain.sent[(side + 1) % 4] }
}

// The shapes of clean tiles make no difference to their neighbor until something crosses onto one,
// however many of them differ.
pub proof fn untouched_tiles_change_nothing(here: Spot, ours: [Spot; 4], theirs: [Spot; 4]) {
  spec by_ours = outflow(here, ours)
  spec by_theirs = outflow(here, theirs)

  require every side in 0..4 {
    ours[side] == theirs[side]
      or (ours[side].stuff.is_clean()
        and by_ours.sent[side].is_empty()
        and theirs[side].stuff.is_clean()
        and by_theirs.sent[side].is_empty())
  }

  claim by_ours == by_theirs
}

pub proof fn water_is_quickest_across_thin_tiles(here: Spot, stuff: Stuff) {
  spec to_fat = seep(here, Spot { shape: :fat, stuff }).water
  spec to_thin = seep(here, Spot { shape: :thin, stuff }).water
  claim to_thin > to_fat or to_thin == to_fat == 0
}

// Two tiles add theirs up, to give the fiftieths of their difference in depth that flow in a frame.
table slipperiness(shape: Shape) -> Int {
  :fat  => 3
  :thin => 6
}

fn seep(from: Spot, to: Spot) -> Flow {
  (here, there) = (from.stuff, to.stuff)
  if there.fixture is :toothpaste { return Flow {} }

  // Oil creeps over dry clay, and slides over water.
  is_afloat = here.water > 0 and there.water > 0
  oil_gap = here.oil - there.oil
  Flow {
    water: trickle(
      (here.water - there.water) * (slipperiness(from.shape) + slipperiness(to.shape)) / 50
    ),
    oil: trickle(if is_afloat { oil_gap / 10 } else { oil_gap / 36 }),
    foam: trickle((here.foam - there.foam) / 7),
    sparks: if here.is_alight() and there.has_fuel() { 1 } else { 0 },
  }
}

fn trickle(drops: Int) -> Amount {
  if drops < least_trickle { 0 } else { drops }
}

fn paddle(edit stuff: Stuff, edit sent: [Flow; 4], around: [Spot; 4]) {
  stuff.paddling = min(stuff.paddling + 1, crossing_takes)
  if stuff.paddling < crossing_takes { return }
  [a, b, c, d] = around
  side = strongest(
    pull(stuff, a.stuff),
    pull(stuff, b.stuff),
    pull(stuff, c.stuff),
    pull(stuff, d.stuff),
  ) else return
  (sent[side].ducks, sent[side].burning_ducks) = (stuff.ducks, stuff.burning_ducks)
  stuff = Stuff { ..stuff, ducks: 0, burning_ducks: 0, paddling: 0, wake: wake_lasts }
}

// A duck is drawn downstream, and away from its own wake. It swims over paper, but not through
// anything that stands up. A single drop can sway it, so ducks make small differences large.
fn pull(here: Stuff, there: Stuff) -> Int {
  if not there.can_float_a_duck() or there.fixture is not (:bare | :paper(_)) { return 0 }
  max(here.water - there.water + 10 * (2 * wake_lasts - there.wake), 0)
}

// In a tie there's none, since any way of breaking it would favor a direction.
fn strongest(a: Int, b: Int, c: Int, d: Int) -> Int? {
  if a > max(b, max(c, d)) { return 0 }
  if b > max(c, max(d, a)) { return 1 }
  if c > max(d, max(a, b)) { return 2 }
  if d > max(a, max(b, c)) { return 3 }
  none
}

// Ends a tile's frame, given the sum of what its neighbors sent it.
pub fn receive(edit stuff: Stuff, inflow: Flow) {
  claim all_water(stuff) == all_water(old stuff) + inflow.water
  claim stuff.ducks + stuff.burning_ducks
    == old stuff.ducks + old stuff.burning_ducks + inflow.ducks + inflow.burning_ducks

  // Oil is only lost to fire, only a bath bomb makes foam, and fire comes by a spark or on a duck.
  claim stuff.oil == old stuff.oil + inflow.oil
    or (stuff.flame > 0 and stuff.oil < old stuff.oil + inflow.oil)
  claim stuff.foam <= old stuff.foam + inflow.foam or old stuff.fixture is :bath_bomb(_)
  claim if stuff.is_alight() {
    inflow.sparks + inflow.burning_ducks > 0 or (old stuff).is_alight()
  }

  stuff.water += inflow.water
  stuff.oil += inflow.oil
  stuff.foam += inflow.foam
  stuff.ducks += inflow.ducks
  stuff.burning_ducks += inflow.burning_ducks
  stuff.react(inflow.sparks > 0)
}

// A claim can't call a function that edits, so it calls this one.
pub fn received(take stuff: Stuff, inflow: Flow) -> Stuff {
  receive(edit stuff, inflow)
  stuff
}
