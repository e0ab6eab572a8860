// What the page says about a replay.
import ./spills/flow { Flow }
import ./spills/stuff { Stuff }
import ./twins/replay { Parting, Twin }

pub fn in_tiles(distance: F64) -> Text { "{distance.to_fixed(0)} tiles" }

pub fn whereabouts(twin: Twin) -> Text {
  turn = if twin.motion.tenths == 0 { "not turned" } else { "turned {twin.motion.tenths * 36}°" }
  "{in_tiles(twin.distance)} away, {turn}"
}

pub fn what_happened(parting: Parting) -> Text {
  (ours, theirs) = (parting.home_tile.shape, parting.twin_tile.shape)
  opening = "Frame {parting.frame}: {culprit(parting.flow)} crossed onto"
  if not parting.is_at_twin {
    return "{opening} your {ours.name} tile, but not this {theirs.name} one."
  }

  if ours == theirs {
    return "{opening} a {theirs.name} tile that leans the other way."
  }

  "{opening} a {theirs.name} tile, where yours is {ours.name}."
}

// For a twin that has no pin by the replay's last frame.
pub fn ending_in_step(twin: Twin) -> Str {
  if not twin.film.has_come_to_rest { return "Still in step when the replay runs out." }
  "In step to the end. Nothing reached a tile that differs."
}

// Sparks need fuel and ducks need water, so neither can be the first onto a clean tile.
fn culprit(crossed: Flow) -> Str {
  if crossed.water > 0 { "water" } else if crossed.oil > 0 { "oil" } else { "foam" }
}

pub table Fate | words: Str {
  on_fire      | "on fire"
  afloat       | "afloat"
  aground      | "aground"
}

// Such as "Duck afloat" or "2 ducks on fire". It's none if no duck has met that fate.
pub fn duck_news(contents: [Stuff], fate: Fate) -> Text? {
  match contents.sum(stuff => ducks_in(stuff, fate)) {
    0 => none
    1 => "Duck {fate.words}"
    count => "{count} ducks {fate.words}"
  }
}

fn ducks_in(stuff: Stuff, fate: Fate) -> Int {
  if fate == :on_fire { return stuff.burning_ducks }
  if stuff.can_float_a_duck() == (fate == :afloat) { stuff.ducks } else { 0 }
}
