import ./spills/mess { Mess, Outcome, Pour }
import ./tiling/tile { Tile }
import ./twins/elastic { Elastic, widest }

// All that a person has made. Everything else on the page can be worked out from it.
pub data Scene { mess: Mess = Mess(), elastic: Elastic? = none }

// What's on a tile beyond the elastic isn't played, and so can't be seen.
pub fn Scene.leaves_out(self, tile: Tile) -> Bool { @elastic?.holds(tile) == false }

// Adds a dollop to the mess, and stretches the elastic to hold it. It's none if that can't reach.
pub fn Scene.pour(edit self, dollop: Pour, is_late: Bool = false) -> Outcome? {
  // Pouring late never takes a dollop out of the mess.
  claim if is_late { (old @mess.pours).is_prefix_of(@mess.pours) }

  claim (result is none)
    == (old @elastic is some(before)
      and not Elastic { ..before, stretch: widest }.holds(dollop.tile))
  claim if old @elastic is none { @elastic is none }

  // Whatever pours nothing stretches nothing.
  claim if result != :poured { identical(self, old self) }

  // What's poured is played, and the elastic gives no more than that takes.
  claim if result == :poured and old @elastic is some(before) {
    @elastic is some(after)
      and after.is_just_enough_for(dollop.tile, before)
      and after.held_part(@mess).has(dollop)
  }

  // The elastic never lets go of a tile that it held.
  claim if old @elastic is some(before) {
    @elastic is some(after) and every tile: Tile {
      if before.holds(tile) returns true { after.holds(tile) }
    }
  }

  // Within reach, it fares just as it would with no elastic.
  claim if result is some(outcome) { (outcome, @mess) == added_to(old @mess, dollop, is_late) }

  placed = @elastic else return @mess.add(dollop, is_late: is_late)
  stretched = try placed.stretched_to(dollop.tile)
  outcome = @mess.add(dollop, is_late: is_late)
  if outcome == :poured { @elastic = stretched }
  outcome
}

spec fn added_to(before: Mess, dollop: Pour, is_late: Bool) -> (Outcome, Mess) {
  var after = before
  outcome = after.add(dollop, is_late: is_late)
  (outcome, after)
}
