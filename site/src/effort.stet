// Guesses whether filming a mess will hold the page up.
import ./spills/mess { Item, Mess, last_due }
import ./twins/replay { run_on }

// It's mostly water that takes time, since that spreads so far.
table weight_of(item: Item) -> Int {
  :tap   => 20
  :water => 2
  _      => 1
}

// Two taps come to this, which is just more than any ready-made mess does.
const big = 2 * weight_of(:tap) * run_on

// Each dollop counts for every frame that it could be on the floor, even if it's outside the
// elastic, since Widen may take it in.
pub fn is_big(made: Mess) -> Bool {
  end = last_due(made.pours) + run_on
  made.pours.sum(pour => weight_of(pour.item) * (end - pour.frame)) >= big
}
