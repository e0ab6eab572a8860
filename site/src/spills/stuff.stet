// What can be on one tile, and what happens there in a frame. flow.stet moves it between tiles.
// It's all whole numbers, so the order in which a tile's neighbors are added up can't matter.

// Amounts are in drops. A Size leaves room for the sums that move them, which then can't overflow.
pub type Amount = Size

pub const paper_holds = 3000
const tap_runs = 1500
const floats_a_duck = 120
const drowns_a_candle = 400
const least_burned = 10
const fizz_makes = 1600
const foam_pops = 5
const smothers = 30

// A flame outlasts its fuel by this many frames.
pub const flame_lasts = 6

pub type Fixture =
  | bare
  | toothpaste
  | paper(soaked: Amount)
  | candle
  | snuffed_candle
  | tap(water_left: Amount)
  | bath_bomb(fizzes_left: Amount)

pub data Stuff {
  fixture: Fixture = :bare,
  water: Amount = 0,
  oil: Amount = 0,
  foam: Amount = 0,
  flame: Amount = 0,
  is_sooty: Bool = false,
  ducks: Amount = 0,
  burning_ducks: Amount = 0,
  // How many frames the ducks have spent paddling across this tile.
  paddling: Amount = 0,
  // A duck leaves ripples behind it, which last for this many more frames.
  wake: Amount = 0,
}

pub fn Stuff.is_clean(self) -> Bool { self == Stuff {} }
pub fn Stuff.all_ducks(self) -> Int { @ducks + @burning_ducks }
pub fn Stuff.can_float_a_duck(self) -> Bool { @water >= floats_a_duck }
pub fn Stuff.is_alight(self) -> Bool { @flame > 0 or @fixture is :candle or @burning_ducks > 0 }

// Oil floats, so it burns even on water. Paper only burns while it's dry.
pub fn Stuff.has_fuel(self) -> Bool { @oil > 0 or @fixture is :paper(0) }

// This counts the water that paper has soaked up, and what a tap has yet to run.
pub spec fn all_water(stuff: Stuff) -> Int {
  match stuff.fixture {
    :paper(held) | :tap(held) => stuff.water + held
    else => stuff.water
  }
}

// Lets a frame pass on this tile. It `is_sparked` if a flame has leapt to it from a neighbor.
pub fn Stuff.react(edit self, is_sparked: Bool) {
  // No water and no duck is ever made or lost, and nothing wears toothpaste away.
  claim all_water(self) == all_water(old self)
  claim @ducks + @burning_ducks == old @ducks + old @burning_ducks
  claim (@fixture is :toothpaste) == (old @fixture is :toothpaste)

  // Nothing catches fire by itself, and nothing happens to a clean tile.
  claim if @is_alight() { is_sparked or (old self).is_alight() }
  claim if (old self).is_clean() { @is_clean() }

  @work_fixture()
  if @foam >= smothers { @smother() } else { @burn(is_sparked or @is_alight()) }
  @foam = max(@foam - foam_pops, 0)
  @wake = max(@wake - 1, 0)
}

fn Stuff.work_fixture(edit self) {
  match @fixture {
    :tap(left) => {
      run = min(left, tap_runs)
      @water += run
      @fixture = :tap(left - run)
    }
    :paper(soaked) if soaked < paper_holds => {
      sip = min(@water, paper_holds - soaked)
      @water -= sip
      @fixture = :paper(soaked + sip)
    }
    :bath_bomb(fizzes) if @water > 0 => {
      @foam += fizz_makes
      @fixture = if fizzes > 1 { :bath_bomb(fizzes - 1) } else { :bare }
    }
    :candle if @water >= drowns_a_candle => @fixture = :snuffed_candle
    else => {}
  }
}

fn Stuff.smother(edit self) {
  @flame = 0
  @ducks += @burning_ducks
  @burning_ducks = 0
  if @fixture is :candle { @fixture = :snuffed_candle }
}

fn Stuff.burn(edit self, is_lit: Bool) {
  if is_lit and @has_fuel() {
    @flame = flame_lasts
    @oil = max(@oil - least_burned - @oil / 12, 0)
    @is_sooty = true
    if @fixture is :paper(0) { @fixture = :bare }
  } else {
    @flame = max(@flame - 1, 0)
  }

  if @flame > 0 {
    @burning_ducks += @ducks
    @ducks = 0
  }
}
