// Messes that several tests use, and ways to read them that need no page.
import ./link
import ./scene { Scene }
import ./spills/film { Film }
import ./spills/layout { Place }
import ./spills/stuff { Stuff }
import ./tiling/tile { Tile }
import ./twins/motion { Motion }
import ./twins/replay { Replay }
import ./vector { Vector }

// One tap, in a loop of 2.8 tile sides. The last two spots need loops of 3.0 and 3.8.
pub const the_tap = "mess_49.146.28_6.2.0.2.-5"
pub const loop_center = Vector { x: 4.9, y: 14.6 }
pub const tap_spot = Vector { x: 4.55, y: 14.58 }
pub const on_the_rim = Vector { x: 7.72, y: 15.35 }
pub const just_outside = Vector { x: 8.63, y: 15.05 }

// The same loop has water, which soon lies still, and then a tap in frame 300.
pub const the_puddle = "mess_49.146.28_0.2.0.2.-5"
pub const water_then_tap = "{the_puddle}_6.2.0.2.-5.300"

// A mess that has a tap, a duck and some oil, and the candle that lights it in frame 100.
pub const unlit_mess = "mess_6.-6.31_6.4.0.0.-1_5.1.0.0.-1_3.1.0.1.0_3.0.1.0.-1_3.4.1.1.0"
pub const timed_mess = "{unlit_mess}_4.1.0.1.0.100"
pub const candle_spot = Vector { x: 0.06, y: 1.72 }

pub fn scene_of(fragment: Str) -> Scene { link.parse(fragment) else panic("it's a whole link") }

pub fn replay_of(made: Scene, last_frame: Int? = none) -> Replay {
  Replay(made.mess, made.elastic else panic("it's looped"), last_frame)
}

// Every tile that has something on it, moved by `motion`.
pub fn dirty_tiles(
  places: [Place],
  contents: [Stuff],
  motion: Motion = Motion {},
) -> Map<Tile, Stuff> {
  var tiles = Map<Tile, Stuff>()
  for number, stuff in contents {
    if not stuff.is_clean() { tiles[motion.move_tile(places[number].tile)] = stuff }
  }

  tiles
}

pub fn dirty_in_frame(film: Film, frame: Int, motion: Motion = Motion {}) -> Map<Tile, Stuff> {
  dirty_tiles(film.layout.places, film.contents_at(frame), motion)
}
