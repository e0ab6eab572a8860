import ./camera { Camera, Viewport }
import ./captions { Fate, duck_news }
import ./twins/elastic { Elastic }
import ./twins/replay { Replay }

test "in each sample the pins are in view, and one duck ends up afloat while its twin is on fire" {
  made = Sample.all[each(0..3)].poured()
  shown = Replay(made, Elastic.fitting(made, Vector {}) else panic("a sample isn't empty"))
  films = [shown.home] + shown.twins.map(twin => twin.film)
  view = Viewport { camera: Camera.framing(shown.sights(240)), width: 300.0, height: 300.0 }
  for pin in shown.twins.filter_map(twin => twin.parting?.pin) {
    expect max(view.place(pin).x.abs(), view.place(pin).y.abs()) < view.corner().x
  }

  for fate in [Fate.afloat, Fate.on_fire] {
    expect films.any(film => duck_news(film.contents_at(shown.last_frame()), fate) is not none)
  }
}
