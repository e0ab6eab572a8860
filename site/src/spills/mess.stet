// A mess is what someone has poured, and where and when each dollop lands.
import ../tiling/tile { Tile }
import ./stuff { Fixture, Stuff }

// This keeps a link short enough to send. It bounds a replay's work too, but that can still take a
// minute.
pub const max_pours = 250

// No dollop's tile has its center more tile sides from the origin than this, along either axis.
pub const farthest_pour = 9000

// No dollop lands later than this.
pub const last_landing = 360

pub type Frame = Int where 0 <= it <= last_landing

// A dollop gets the frame in which it's poured. After the last landing it's late, and gets that.
pub data Timing { frame: Frame, is_late: Bool }

pub fn Timing.new(poured_in: Int) -> Timing {
  Timing { frame: min(poured_in, last_landing), is_late: poured_in > last_landing }
}

const splash_of_water = 12_000
const glug_of_oil = 5000
const tapful = 120_000
const fizzes = 14

// Links name these by their positions, so add new ones at the end.
pub table Item | label: Str   | is_liquid: Bool {
  water        | "Water"      | true
  toothpaste   | "Toothpaste" | false
  paper        | "Paper"      | false
  oil          | "Bath oil"   | true
  candle       | "Candle"     | false
  duck         | "Duck"       | false
  tap          | "Tap"        | false
  bath_bomb    | "Bath bomb"  | false
}

pub data Pour { tile: Tile, item: Item, frame: Frame = 0 }

// The dollops that land in a frame, in the order that they do.
pub fn due_in(pours: [Pour], frame: Int) -> List<Pour> { pours.filter(pour => pour.frame == frame) }

// The frames in which the first and the last of these land. Both are 0 if there are none.
pub fn first_due(pours: [Pour]) -> Frame {
  claim every pour in pours { result <= pour.frame }
  claim if pours.is_empty() {
    result == 0
  } else {
    any pour in pours { pour.frame == result }
  }

  pours.map(pour => pour.frame).min() else 0
}

pub fn last_due(pours: [Pour]) -> Frame {
  claim every pour in pours { pour.frame <= result }
  claim if pours.is_empty() {
    result == 0
  } else {
    any pour in pours { pour.frame == result }
  }

  pours.map(pour => pour.frame).max() else 0
}

// A liquid adds to what's there, unless that's toothpaste. Paper leaves other solids alone, and
// slides under a duck. Any other solid takes another's place.
pub fn with_item(stuff: Stuff, item: Item) -> Stuff {
  // Paper takes nothing off a tile but other paper, not even a duck that's only paddling by.
  claim if item == :paper {
    result == stuff
      or (stuff.fixture is :bare | :paper(_) and result == Stuff { ..stuff, fixture: :paper(0) })
  }

  if item.is_liquid and stuff.fixture is :toothpaste { return stuff }
  match item {
    :water => Stuff { ..stuff, water: stuff.water + splash_of_water }
    :oil => Stuff { ..stuff, oil: stuff.oil + glug_of_oil }
    :toothpaste => Stuff { fixture: :toothpaste }
    :paper if stuff.fixture is :bare | :paper(_) => Stuff { ..stuff, fixture: :paper(0) }
    :paper => stuff
    :candle => with_fixture(stuff, :candle)
    :tap => with_fixture(stuff, :tap(tapful))
    :bath_bomb => with_fixture(stuff, :bath_bomb(fizzes))
    :duck => Stuff { ..with_fixture(stuff, :bare), ducks: 1 }
  }
}

fn with_fixture(stuff: Stuff, fixture: Fixture) -> Stuff {
  Stuff { ..stuff, fixture, ducks: 0, burning_ducks: 0, paddling: 0 }
}

// Its dollops are in the order that they were poured, whatever their frames.
pub type Mess { pub readonly pours: List<Pour> }
  claim @pours.size <= max_pours
  claim every pour in @pours { is_in_bounds(pour.tile) }

fn is_in_bounds(tile: Tile) -> Bool {
  center = tile.center()
  center.x.abs() <= F64(farthest_pour) and center.y.abs() <= F64(farthest_pour)
}

pub fn Mess.new() -> Mess { Mess { pours: [] } }

pub fn Mess.is_empty(self) -> Bool { @pours.is_empty() }

// Only a dollop that's `poured` changes the mess. Paper is `skipped` where another solid stands,
// and a liquid is `shed` by toothpaste of its own frame. The other three are refusals.
pub type Outcome = poured | skipped | shed | too_many | too_far | would_displace

// Late dollops all share one frame, however far apart they were poured. So one that `is_late` may
// not take another's place.
pub fn Mess.add(edit self, pour: Pour, is_late: Bool = false) -> ignorable Outcome {
  spec has_obstacle = any earlier in old @pours {
    earlier.tile == pour.tile and earlier.item is :toothpaste | :candle | :duck | :tap | :bath_bomb
  }

  // Paper skips an obstacle even in a mess that's full, since it needs no dollop for that.
  claim (result == :skipped) == (pour.item == :paper and has_obstacle)
  claim (result == :too_far) == not is_in_bounds(pour.tile)
  claim result is :skipped | :too_far or (result == :too_many) == (old @pours.size == max_pours)
  claim result is :too_many | :too_far
    or (result == :shed)
      == (pour.item.is_liquid and (old @pours).has(Pour { ..pour, item: :toothpaste }))
  claim if result == :poured { @pours.last() == pour } else { identical(self, old self) }

  // A late dollop takes nothing away. It's only refused for that if it shares its tile and frame
  // with another, and is toothpaste or both are solid.
  claim if is_late { (old @pours).is_prefix_of(@pours) }
  claim if result == :would_displace {
    is_late and any earlier in old @pours {
      earlier.tile == pour.tile
        and earlier.frame == pour.frame
        and (pour.item == :toothpaste or not (pour.item.is_liquid or earlier.item.is_liquid))
    }
  }

  // Laying paper takes nothing away but other paper.
  claim if pour.item == :paper {
    every earlier in old @pours {
      earlier.item == :paper or @pours.count_of(earlier) == (old @pours).count_of(earlier)
    }
  }

  // It changes no other frame and no other tile.
  claim every frame: Int {
    frame == pour.frame or due_in(@pours, frame) == due_in(old @pours, frame)
  }

  claim every other: Pour {
    other.tile == pour.tile or @pours.count_of(other) == (old @pours).count_of(other)
  }

  if not is_in_bounds(pour.tile) { return :too_far }
  if pour.item == :paper
      and @pours.any(earlier => earlier.item != :paper and replaces(pour, earlier)) {
    return :skipped
  }

  if @pours.size == max_pours { return :too_many }
  if @sheds(pour) { return :shed }
  if is_late and @pours.any(earlier => earlier.frame == pour.frame and replaces(pour, earlier)) {
    return :would_displace
  }

  @pours.retain(earlier => earlier.frame != pour.frame or not replaces(pour, earlier))
  @pours.push(pour)
  prove every frame: Int {
    frame == pour.frame or due_in(@pours, frame) == due_in(old @pours, frame)
  } by {
    other_frames_are_spared(old @pours, pour, frame)
  }

  :poured
}

// A liquid leaves no trace on toothpaste of its own frame.
pub fn Mess.sheds(self, pour: Pour) -> Bool {
  pour.item.is_liquid and @pours.has(Pour { ..pour, item: :toothpaste })
}

proof fn other_frames_are_spared(pours: [Pour], pour: Pour, frame: Int) {
  spec kept = pours.filter(earlier => earlier.frame != pour.frame or not replaces(pour, earlier))

  claim frame == pour.frame
    or kept.filter(other => other.frame == frame) == pours.filter(other => other.frame == frame)

  decreases pours.size

  if pours.size > 0 {
    other_frames_are_spared(pours[..pours.size - 1], pour, frame)
  }
}

fn replaces(later: Pour, earlier: Pour) -> Bool {
  are_solid = not later.item.is_liquid and not earlier.item.is_liquid
  later.tile == earlier.tile and (are_solid or later.item == :toothpaste)
}

pub fn Mess.wipe(edit self, tiles: [Tile]) {
  claim @pours == (old @pours).filter(pour => not tiles.has(pour.tile))

  @pours.retain(pour => not tiles.has(pour.tile))
}

// The earliest frame in which the two messes have different dollops, if there is one.
pub fn Mess.first_change_from(self, other: Mess) -> Frame? {
  claim every frame in 0..(result else last_landing + 1) {
    due_in(@pours, frame) == due_in(other.pours, frame)
  }

  claim if result is some(frame) { due_in(@pours, frame) != due_in(other.pours, frame) }

  for frame in 0..=last_landing {
    if due_in(@pours, frame) != due_in(other.pours, frame) { return frame }
  }

  none
}

// The mess that comes of pouring these dollops again at frame 0, in the order that they land.
pub fn Mess.all_at_once(self) -> Mess {
  claim every pour in result.pours { pour.frame == 0 }

  var hurried = Mess()
  for pour in @pours.sorted_by(pour => pour.frame) { hurried.add(Pour { ..pour, frame: 0 }) }
  hurried
}
