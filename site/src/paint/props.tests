import ../camera { Camera, Viewport }
import ../messes { replay_of, scene_of }
import ../spills/mess { Mess, Pour }
import ../twins/elastic { Elastic, Inland }
import ../twins/motion { Motion }
import ../twins/replay { Replay }
import ./shot { lay_out }

// Where in its pane each duck is drawn, with the pane turned to face home's way.
fn ducks_seen(shown: Replay, twin: Int?, frame: Int) -> List<Vector> {
  camera = Camera { center: shown.elastic.center() }.moved(shown.twin(twin)?.motion else Motion {})
  film = shown.film_of(twin)
  (before, now) = (film.contents_at(frame - 1), film.contents_at(frame))
  cells = lay_out(Viewport { camera, width: 400.0, height: 400.0 }, film.layout.places, before, now)
  moment = Shot { cells, blend: 1.0, seconds: 0.0, tile_pixels: 20.0 }
  moment.cells.filter(cell => cell.now.all_ducks() > 0).map(cell => {
    (from, progress) = last_stroke(moment, cell)
    from.part_way_to(cell.at, progress)
  })
}

fn check_ducks(shown: Replay) {
  for number, twin in shown.twins {
    for frame in 0..(twin.parting?.frame else shown.last_frame()) {
      (ours, theirs) = (ducks_seen(shown, none, frame), ducks_seen(shown, number, frame))
      expect ours.size == theirs.size
      expect ours.all(at => theirs.any(other => other.distance_to(at) < 1e-6))
    }
  }
}

test "a duck that's between two equally fresh wakes is drawn alike in every pane" {
  check_ducks(replay_of(scene_of("mess_15.15.50_0.2.0.0.-1_5.1.1.1.-1_5.1.0.1.0"), 20))
}

test "any flock is drawn alike in every pane until the pin" (x: Inland, y: Inland, ducks: [u8; 5]) {
  set_time_limit(120s)
  tiles = Elastic { x, y, stretch: 20 }.tiles()
  var made = Mess()
  made.add(Pour { tile: tiles[0], item: :water })
  for n in ducks { made.add(Pour { tile: tiles[n % tiles.size], item: :duck }) }
  check_ducks(Replay(made, Elastic { x, y, stretch: 50 }, 24))
}
