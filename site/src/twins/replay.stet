// Plays one mess in its own place and in each twin's, and finds where they stop agreeing.
// Each copy really runs on its own part of the floor, and knows nothing of the others.
import ../spills/film {
  Film, account_for, covers_its_whole_length, last_frame_is_held, shows_its_history,
}
import ../spills/flow { Flow }
import ../spills/history { History, landed, played }
import ../spills/mess { Mess, Pour, first_due, last_due, last_landing }
import ../spills/spill { Arrival }
import ../tiling/floor { has_tile, is_floor }
import ../tiling/survey { tile_at }
import ../tiling/tile { Tile }
import ../vector { Vector }
import ./agreement { is_copied, is_echoed, keeps_to_matches }
import ./elastic { Elastic }
import ./motion { Motion, image_is_moved_tile, moves_back }
import ./search

part replay_proofs

// A replay runs for at most this many frames after its last dollop.
pub const run_on = 240

pub const max_frames = last_landing + run_on

// The first time that anything crosses onto a tile that the other place hasn't got.
pub data Parting {
  frame: Int,
  flow: Flow,
  // False if it only crossed at home.
  is_at_twin: Bool,
  // A position at home, just past the side that was crossed.
  pin: Vector,
  home_tile: Tile,
  twin_tile: Tile,
}

pub data Twin { motion: Motion, distance: F64, film: Film, parting: Parting? }

// Its parting, if that has happened by this frame.
pub fn Twin.parting_by(self, frame: Int) -> Parting? {
  parting = try @parting
  if parting.frame <= frame { parting } else { none }
}

pub type Replay {
  pub readonly elastic: Elastic,
  pub readonly home: Film,
  pub readonly twins: List<Twin>,
}
  claim every twin in @twins { twin.is_twin_of(@home) }
  claim every twin in @twins { search.holds_the_same_tiles(@elastic, twin.motion) }

// Until its pin goes in, a twin shows on every tile just what home shows on the matching one.
pub proof fn twins_agree_until_the_pin(replay: Replay, number: Int, frame: Int, tile: Tile) {
  spec home = replay.home
  spec twin = replay.twins[number]

  require 0 <= number < replay.twins.size and tile.corner.is_in_reach()
  require home.contents_at(frame) returns _ and twin.film.contents_at(frame) returns _
  require twin.parting_by(frame) is none

  claim home.shown_on(tile, frame) == twin.film.shown_on(twin.motion.move_tile(tile), frame)
  claim twin.film.shown_on(tile, frame)
    == home.shown_on(twin.motion.reversed().move_tile(tile), frame)

  back = twin.motion.reversed()
  histories_agree(home, twin, max(min(frame, home.length), 0))
  image_is_moved_tile(twin.motion, tile)
  image_is_moved_tile(back, tile)  // The second claim looks the other way.

  // The histories agree, and each film shows its own.
  shows_its_history(home, tile, frame)
  shows_its_history(twin.film, tile, frame)
}

// No pin goes in early. In its very frame, something comes onto the pinned tile, which the other
// place hasn't got.
pub proof fn twins_part_at_the_pin(replay: Replay, number: Int, frame: Int, parting: Parting) {
  spec twin = replay.twins[number]
  spec film = if parting.is_at_twin { twin.film } else { replay.home }
  spec to_other = if parting.is_at_twin { twin.motion.reversed() } else { twin.motion }
  spec tile = parting.crossed_tile()

  require 0 <= number < replay.twins.size and twin.parting_by(frame) == parting

  claim 1 <= parting.frame <= min(frame, film.last_frame)
  claim has_tile(tile) and not has_tile(to_other.move_tile(tile))
  claim not parting.flow.is_empty()
  claim any side in 0..4 {
    film.at(parting.frame - 1).flow_onto(tile, side) == parting.flow
  }

  claim every near in parting.frame - 1..=parting.frame {
    if film.contents_at(near) returns _ {
      film.shown_on(tile, near).is_clean() == (near < parting.frame)
    }
  }

  prove parting.is_seen_in(film, to_other)
  image_is_moved_tile(to_other, tile)
  last_frame_is_held(film, parting.frame - 1)
  last_frame_is_held(film, parting.frame)
}

// No dollop is cut off: a whole replay goes on, in every pane, at least until the last has landed.
pub proof fn every_dollop_lands(replay: Replay) {
  require replay.is_whole()

  claim every pour in replay.home.pours { pour.frame <= replay.home.last_frame }
  claim every twin in replay.twins {
    every i, pour in replay.home.pours {
      twin.film.pours.get(i) == Pour { ..pour, tile: twin.motion.image(pour.tile) }
        and pour.frame <= twin.film.last_frame
    }
  }
}

// A pinned tile is never one that its loop holds.
pub proof fn pins_are_outside_the_loops(replay: Replay, number: Int, parting: Parting) {
  spec twin = replay.twins[number]

  require 0 <= number < replay.twins.size and twin.parting == parting

  claim if parting.is_at_twin and search.tiles_at_twin(replay.elastic, twin.motion) returns held {
    not held.has(parting.twin_tile)
  }

  claim if not parting.is_at_twin and replay.elastic.tiles() returns held {
    not held.has(parting.home_tile)
  }

  prove search.holds_the_same_tiles(replay.elastic, twin.motion)
  to_other = if parting.is_at_twin { twin.motion.reversed() } else { twin.motion }
  prove parting.is_seen_in(if parting.is_at_twin { twin.film } else { replay.home }, to_other)
  image_is_moved_tile(to_other, parting.crossed_tile())
}

pub spec fn Parting.crossed_tile(self) -> Tile {
  if @is_at_twin { @twin_tile } else { @home_tile }
}

// Only what's inside the elastic is played, even at home. It has its whole length, unless it's
// given a `last_frame`.
pub fn Replay.new(mess: Mess, elastic: Elastic, last_frame: Int? = none) -> Replay {
  claim result.plays(mess, elastic, search.find_twins(elastic), last_frame)

  filmed(mess, elastic, search.find_twins(elastic), last_frame)
}

// Plays another mess in the same places.
pub fn Replay.with_mess(self, mess: Mess, last_frame: Int? = none) -> Replay {
  claim result.plays(mess, @elastic, @twins.map(twin => twin.motion), last_frame)

  filmed(mess, @elastic, @twins.map(twin => twin.motion), last_frame)
}

// It plays what the elastic holds of this mess, in these places, for this long.
pub spec fn Replay.plays(
  self,
  mess: Mess,
  elastic: Elastic,
  motions: [Motion],
  last_frame: Int?,
) -> Bool {
  @elastic == elastic
    and @twins.map(twin => twin.motion) == motions
    and @home.pours == elastic.held_part(mess)
    and @home.length == max(last_frame else last_due(@home.pours) + run_on, 0)
}

pub spec fn Replay.is_whole(self) -> Bool { @home.length == last_due(@home.pours) + run_on }

// Wherever a twin's number is optional, none stands for home.
pub fn Replay.twin(self, number: Int?) -> read Twin? { @twins.get(try number) }

pub fn Replay.film_of(self, number: Int?) -> read Film {
  if @twin(number) is some(twin) { twin.film } else { @home }
}

// The positions at home that are worth keeping in view by a frame: the elastic, the spill and the
// pins.
pub fn Replay.sights(self, frame: Int) -> List<Vector> {
  corner = Vector { x: 1.0, y: 1.0 } * @elastic.radius()
  reached = @home.arrivals[..@home.arrivals.partition_point(arrival => arrival.frame <= frame)]
  pins = @twins.filter_map(twin => twin.parting_by(frame)?.pin)
  reached.map(arrival => arrival.onto.center())
    + pins
    + [@elastic.center() - corner, @elastic.center() + corner]
}

pub fn Replay.first_parting(self) -> Int? {
  claim every twin in @twins {
    if twin.parting is some(parting) { result is some(first) and first <= parting.frame }
  }

  claim result is none or any twin in @twins { twin.parting?.frame == result }

  @twins.filter_map(twin => twin.parting?.frame).min()
}

// Playing from the top begins with the first dollop.
pub fn Replay.top(self) -> Int { first_due(@home.pours) }

pub fn Replay.last_frame(self) -> Int {
  claim result >= @home.last_frame and every twin in @twins { result >= twin.film.last_frame }
  claim result == @home.last_frame or any twin in @twins { result == twin.film.last_frame }

  max(@home.last_frame, @twins.map(twin => twin.film.last_frame).max() else 0)
}

fn filmed(mess: Mess, elastic: Elastic, motions: [Motion], last_frame: Int?) -> Replay {
  proved require every motion in motions { search.holds_the_same_tiles(elastic, motion) }
  claim result.plays(mess, elastic, motions, last_frame)

  pours = elastic.held_part(mess)
  length = last_frame else last_due(pours) + run_on
  home = Film(pours, length)
  var twins = List<Twin>()
  for count, motion in motions {
    invariant twins.map(twin => twin.motion) == motions[..count]

    film = Film(copied(pours, motion), length)
    distance = search.distance_to_twin(elastic, motion)
    parting = find_parting(home, film, motion)
    twins.push(Twin { motion, distance, film, parting })
  }

  Replay { elastic, home, twins }
}

fn copied(pours: [Pour], motion: Motion) -> List<Pour> {
  proved require every pour in pours { is_floor(pour.tile) }
  claim result.size == pours.size
  claim every i, pour in pours { result[i] == Pour { ..pour, tile: motion.image(pour.tile) } }

  pours.map(pour => Pour { ..pour, tile: motion.move_tile(pour.tile) })
}

fn find_parting(home: Film, twin: Film, motion: Motion) -> Parting? {
  proved require is_copied(home.pours, twin.pours, motion) and home.length == twin.length
  claim is_the_parting(result, home, twin, motion)

  back = motion.reversed()
  proof pours_match(home.pours, twin.pours, motion)
  at_home = first_stray(home, motion)
  at_twin = first_stray(twin, back)
  is_at_twin = at_twin is some(there) and there.frame <= (at_home?.frame else there.frame)
  arrival = try if is_at_twin { at_twin } else { at_home }
  pin = if is_at_twin { back.move(doorstep(arrival)) } else { doorstep(arrival) }
  Parting {
    frame: arrival.frame,
    flow: arrival.flow,
    is_at_twin,
    pin,
    home_tile: if is_at_twin { tile_at(pin) } else { arrival.onto },
    twin_tile: if is_at_twin { arrival.onto } else { tile_at(motion.move(pin)) },
  }
}

// Both keep to matching tiles before its frame, or to the end if there's none. In a tie, it's said
// to be at the twin.
spec fn is_the_parting(parting: Parting?, home: Film, twin: Film, motion: Motion) -> Bool {
  back = motion.reversed()
  end = parting?.frame else home.length + 1
  matches_before(home, motion, end) and matches_before(twin, back, end) and match parting {
    none => true
    some(found) if found.is_at_twin => found.is_seen_in(twin, back)
    some(found) => found.is_seen_in(home, motion) and matches_before(twin, back, end + 1)
  }
}

// The first arrival on a tile that the other place hasn't got.
fn first_stray(film: Film, to_other: Motion) -> Arrival? {
  proved require every pour in film.pours { has_tile(to_other.image(pour.tile)) }
  claim matches_before(film, to_other, result?.frame else film.length + 1)
  claim if result is some(stray) {
    strays_onto(film, to_other, stray.onto, stray.frame, stray.flow)
  }

  for count, arrival in film.arrivals {
    invariant every i in 0..count { has_tile(to_other.image(film.arrivals[i].onto)) }

    proof arrival_may_stray(film, to_other, count)
    if not to_other.matches(arrival.onto) {
      proof matching_arrivals_are_enough(film, to_other, arrival.frame)
      return arrival
    }
  }

  none
}

// This is so near the middle of the side that it's in every diamond that could lie there.
fn doorstep(arrival: Arrival) -> Vector {
  arrival.side.middle().part_way_to(arrival.onto.center(), 0.5)
}
