// Plays one mess in its own place and in each twin's, and finds where they stop agreeing.
// Each copy really runs on its own part of the floor, and knows nothing of the others.
import ../spills/film { Film }
import ../spills/flow { Flow }
import ../spills/mess { Mess, Pour }
import ../spills/spill { Arrival }
import ../tiling/survey { tile_at }
import ../tiling/tile { Tile }
import ../vector { Vector }
import ./elastic { Elastic }
import ./motion { Motion }
import ./search

pub const max_frames = 240

// The first time that anything crosses onto a tile that the other place hasn't got.
pub data Parting {
  frame: Int,
  flow: Flow,
  // False if it only crossed at home.
  is_at_twin: Bool,
  // A position at home, just past the side that was crossed.
  pin: Vector,
  home_tile: Tile,
  twin_tile: Tile,
}

pub data Twin { motion: Motion, distance: F64, film: Film, parting: Parting? }

// Its parting, if that has happened by this frame.
pub fn Twin.parting_by(self, frame: Int) -> Parting? {
  parting = try @parting
  if parting.frame <= frame { parting } else { none }
}

pub type Replay {
  pub readonly elastic: Elastic,
  pub readonly home: Film,
  pub readonly twins: List<Twin>,
}

// Only what's inside the elastic is played, even at home.
pub fn Replay.new(mess: Mess, elastic: Elastic, last_frame: Int = max_frames) -> Replay {
  filmed(mess, elastic, search.find_twins(elastic), last_frame)
}

// Plays another mess in the same places.
pub fn Replay.with_mess(self, mess: Mess, last_frame: Int = max_frames) -> Replay {
  filmed(mess, @elastic, @twins.map(twin => twin.motion), last_frame)
}

// Wherever a twin's number is optional, none stands for home.
pub fn Replay.twin(self, number: Int?) -> read Twin? { @twins.get(try number) }

pub fn Replay.film_of(self, number: Int?) -> read Film {
  if @twin(number) is some(twin) { twin.film } else { @home }
}

// The positions at home that are worth keeping in view by a frame: the elastic, the spill and the
// pins.
pub fn Replay.sights(self, frame: Int) -> List<Vector> {
  corner = Vector { x: 1.0, y: 1.0 } * @elastic.radius()
  reached = @home.arrivals[..@home.arrivals.partition_point(arrival => arrival.frame <= frame)]
  pins = @twins.filter_map(twin => twin.parting_by(frame)?.pin)
  reached.map(arrival => arrival.onto.center())
    + pins
    + [@elastic.center() - corner, @elastic.center() + corner]
}

pub fn Replay.first_parting(self) -> Int? { @twins.filter_map(twin => twin.parting?.frame).min() }

pub fn Replay.last_frame(self) -> Int {
  max(@home.last_frame, @twins.map(twin => twin.film.last_frame).max() else 0)
}

fn filmed(mess: Mess, elastic: Elastic, motions: [Motion], last_frame: Int) -> Replay {
  pours = elastic.held_part(mess)
  home = Film(pours, last_frame)
  twins = motions.map(motion => {
    film = Film(pours.map(pour => Pour { ..pour, tile: motion.move_tile(pour.tile) }), last_frame)
    distance = search.distance_to_twin(elastic, motion)
    parting = find_parting(home, film, motion)
    Twin { motion, distance, film, parting }
  })

  Replay { elastic, home, twins }
}

fn find_parting(home: Film, twin: Film, motion: Motion) -> Parting? {
  back = motion.reversed()
  at_home = home.arrivals.first_where(arrival => not motion.matches(arrival.onto))
  at_twin = twin.arrivals.first_where(arrival => not back.matches(arrival.onto))
  is_at_twin = at_twin is some(there) and there.frame <= (at_home?.frame else there.frame)
  arrival = try if is_at_twin { at_twin } else { at_home }
  pin = if is_at_twin { back.move(doorstep(arrival)) } else { doorstep(arrival) }
  Parting {
    frame: arrival.frame,
    flow: arrival.flow,
    is_at_twin,
    pin,
    home_tile: tile_at(pin),
    twin_tile: tile_at(motion.move(pin)),
  }
}

// This is so near the middle of the side that it's in every diamond that could lie there.
fn doorstep(arrival: Arrival) -> Vector {
  arrival.side.middle().part_way_to(arrival.onto.center(), 0.5)
}
