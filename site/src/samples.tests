import ./captions { Fate, duck_news }
import ./twins/elastic { Elastic }
import ./twins/replay { Replay }

test "in each sample, one duck ends up afloat while its twin is on fire" {
  made = Sample.all[each(0..3)].poured()
  shown = Replay(made, Elastic.fitting(made, Vector {}) else panic("a sample isn't empty"))
  films = [shown.home] + shown.twins.map(twin => twin.film)
  for fate in [Fate.afloat, Fate.on_fire] {
    expect films.any(film => duck_news(film.contents_at(shown.last_frame()), fate) is not none)
  }
}
