import ./camera { Camera, Viewport }
import ./captions { Fate, duck_news }
import ./link
import ./scene { Scene }
import ./twins/elastic { Elastic }
import ./twins/replay { Replay }

test "in each sample the pins are in view, and one duck ends up afloat while its twin is on fire" {
  sample = Sample.all[each(0..Sample.all.size)]
  shown = Replay(sample.poured(), sample.elastic())
  films = [shown.home] + shown.twins.map(twin => twin.film)
  view = Viewport {
    camera: Camera.framing(shown.sights(shown.last_frame())),
    width: 300.0,
    height: 300.0,
  }

  for pin in shown.twins.filter_map(twin => twin.parting?.pin) {
    expect max(view.place(pin).x.abs(), view.place(pin).y.abs()) < view.corner().x
  }

  for fate in [Fate.afloat, Fate.on_fire] {
    expect films.any(film => duck_news(film.contents_at(shown.last_frame()), fate) is not none)
  }
}

test "each sample that lands all at once has its twins at their own distances" {
  (sample, distances) = each(
    (Sample.running_tap, "7.80 9.49 9.65"),
    (Sample.paper_fuse, "6.51 6.90 7.01"),
    (Sample.foam_rescue, "7.81 8.13 8.90"),
  )
  made = sample.poured()
  shown = Replay(made, Elastic.fitting(made, Vector {}) else panic("a sample isn't empty"), 0)
  expect shown.twins.map(twin => twin.distance.to_fixed(2)).join(" ") == distances
}

test "each sample that lands all at once has its own link, pins and endings" {
  (sample, fragment, pins, are_on_fire) = each(
    (
      Sample.running_tap,
      "mess_-291.185.37_3.0.0.-11.4_3.1.0.4.13_3.2.1.13.-10_3.3.0.4.-10_1.4.0.-11.-12_1.0.1.-12.14"
        + "_1.1.0.4.14_1.1.1.4.5_1.2.0.14.5_1.2.1.14.-10_1.1.0.3.14_4.3.1.6.-13_6.4.0.-10.-12"
        + "_5.0.0.-12.3",
      [89, 34, 29],
      [false, false, true, true],
    ),
    (
      Sample.paper_fuse,
      "mess_-285.-188.31_3.2.1.6.3_3.2.0.6.14_3.3.0.14.4_2.2.1.4.5_2.4.1.5.-11_2.4.0.5.-11"
        + "_2.3.1.13.-11_2.2.0.4.13_2.0.1.-11.4_2.0.0.-11.-10_2.4.0.4.-11_2.4.1.4.-10_2.1.1.-10.13"
        + "_2.2.0.5.13_2.3.0.13.3_4.3.0.14.5_6.3.0.14.4_5.1.0.-11.4",
      [7, 24, 73],
      [false, true, false, false],
    ),
    (
      Sample.foam_rescue,
      "mess_-2.-242.39_3.2.0.-6.5_3.1.0.-8.-6_3.4.1.9.-8_1.0.0.-1.-8_1.0.1.-1.-5_1.2.1.-5.9"
        + "_1.3.0.6.9_1.2.0.-5.6_1.1.0.-9.-5_1.1.1.-9.6_1.3.1.6.-1_1.4.0.10.-1_7.4.1.9.-8"
        + "_4.2.1.-7.11_6.0.0.-1.-9_5.0.1.0.-6",
      [13, 13, 106],
      [false, true, true, false],
    ),
  )
  expect link.write(Scene { mess: sample.poured(), elastic: sample.elastic() }) == fragment
  shown = Replay(sample.poured(), sample.elastic())
  expect shown.twins.filter_map(twin => twin.parting?.frame) == pins and shown.last_frame() == 240
  for pane, film in [shown.home] + shown.twins.map(twin => twin.film) {
    fate = if are_on_fire[pane] { Fate.on_fire } else { Fate.afloat }
    expect duck_news(film.contents_at(240), fate) == "Duck {fate.words}"
  }
}
