import ./camera { Camera, Viewport }
import ./captions { Fate, duck_news }
import ./twins/elastic { Elastic }
import ./twins/replay { Replay }

test "in each sample the pins are in view, and one duck ends up afloat while its twin is on fire" {
  made = Sample.all[each(0..3)].poured()
  shown = Replay(made, Elastic.fitting(made, Vector {}) else panic("a sample isn't empty"))
  films = [shown.home] + shown.twins.map(twin => twin.film)
  view = Viewport { camera: Camera.framing(shown.sights(240)), width: 300.0, height: 300.0 }
  for pin in shown.twins.filter_map(twin => twin.parting?.pin) {
    expect max(view.place(pin).x.abs(), view.place(pin).y.abs()) < view.corner().x
  }

  for fate in [Fate.afloat, Fate.on_fire] {
    expect films.any(film => duck_news(film.contents_at(shown.last_frame()), fate) is not none)
  }
}

test "each sample's twins lie where they did when it was made" {
  (sample, distances) = each(
    (Sample.running_tap, "7.80 9.49 9.65"),
    (Sample.paper_fuse, "6.51 6.90 7.01"),
    (Sample.foam_rescue, "7.81 8.13 8.90"),
  )
  made = sample.poured()
  shown = Replay(made, Elastic.fitting(made, Vector {}) else panic("a sample isn't empty"), 0)
  expect shown.twins.map(twin => twin.distance.to_fixed(2)).join(" ") == distances
}
