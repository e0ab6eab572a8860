import test_tabs { css, wait }
import ../camera { Camera }
import ../messes { water_then_tap }
import ../paint/overview { map_camera }
import ../spills/film { Film }
import ../spills/mess { Item, Mess, Pour }
import ../tiling/survey { tile_at, tiles_within }
import ../trying {
  Screen, clean_floor, counter, home_pane, in_step, open_scene, open_slowly, panes_at, pin_frames,
  scene_in, tile_near,
}
import ../twins/elastic { Elastic }
import ../twins/replay { Replay }
import ../vector { Vector }

with test_tabs

const tap = tile_near(-1.0, 0.3)
const duck = tile_near(1.5, 0.3)

fn tap_and_duck() -> Screen {
  floor = clean_floor()
  floor.use("Tap", [tap])
  floor.use("Duck", [duck])
  floor
}

// What the rules make of that mess, with no page involved.
fn expected() -> Replay {
  var made = Mess()
  made.add(Pour { tile: tile_at(tap), item: :tap })
  made.add(Pour { tile: tile_at(duck), item: :duck })
  Replay(made, Elastic.fitting(made, tap) else panic("there's a mess"))
}

// Home's screen, and then each twin's, at frame 0.
fn looped() -> List<Screen> {
  floor = tap_and_duck()
  floor.tab.click("Find its twins")
  floor.tab.click("Pause")
  expect scene_in(floor.tab).elastic == expected().elastic
  panes_at(floor.tab, 0)
}

test "a click or a loop round the mess opens three twins, and picking up the elastic closes them" {
  set_time_limit(120s)
  floor = tap_and_duck()
  lasso = List.filled_by(7, i => Vector.toward(F64(i)) * 4.0)
  floor.use("Hair elastic", lasso[..each(1, 7)])
  expect floor.tab.count(css("canvas.floor")) == 4
  floor.tab.click("Hair elastic")
  expect floor.tab.count(css("canvas.floor")) == 1
  floor.tab.click("Undo")
  expect floor.tab.count(css("canvas.floor")) == 4
  expect floor.tab.texts(css(".shelf [aria-pressed=true]")) == ["Move"]
}

test "a loop round nothing says what to do" {
  set_time_limit(120s)
  floor = clean_floor()
  floor.use("Hair elastic", [tap])
  expect floor.tab.has_text(css(".toast"), "Spill something first")
  floor.use("Duck", [duck])
  floor.use("Hair elastic", [Vector { x: -8.0 }, Vector { x: -5.0, y: 2.0 }])
  expect floor.tab.has_text(css(".toast"), "That loop missed your mess.")
  expect floor.tab.count(css("canvas.floor")) == 1
}

test "a twin's pane has the mess, the elastic and its own tiles, faded where they differ" {
  set_time_limit(120s)
  number = each(0..3)
  (screen, shown) = (looped()[number + 1], expected())
  motion = shown.twins[number].motion
  expect screen.sees(duck) == :duck
  expect screen.sees(shown.elastic.center() + Vector { y: shown.elastic.radius() }) == :elastic
  var faded = 0
  for tile in tiles_within(motion.move(screen.camera.center), 5.3) {
    at_home = motion.reversed().move(tile.center())
    if tile.shape == :thin or at_home.distance_to(screen.camera.center) < 4.0 { continue }
    differs = motion.move_tile(tile_at(at_home)) != tile
    expect screen.sees_now(at_home) == if differs { :faded } else { :fat }
    if differs { faded += 1 }
  }

  expect faded > 0
}

test "pouring in a twin's pane pours in them all, and so does pouring outside the elastic" {
  set_time_limit(120s)
  (screens, spot) = (looped(), tile_near(0.3, 1.3))
  screens[2].use("Bath oil", [spot])
  expect screens[0].sees(spot) == :oil
  expect screens[3].sees(spot) == :oil
  screens[0].use("Toothpaste", [tile_near(0.3, 4.5)])
  expect panes_at(screens[0].tab, 0)
    .all(pane => pane.shows_beside(tile_near(0.3, 4.5), :toothpaste))
  expect screens[0].tab.count(css(".toast")) == 0
  screens[0].tab.click("Play")
  wait(2s)
  expect screens[0].tab.texts(css(".fate")) == List.filled(4, "Duck afloat")
}

test "a twin is in step until its parting's frame, when the pin goes in and the caption says why" {
  set_time_limit(120s)
  (screens, twin) = (looped(), expected().twins[1])
  (tab, parting) = (screens[0].tab, twin.parting else panic("a tapful gets out of any small loop"))
  corners = parting.twin_tile.outline()
  lowest = corners.max_by(corner => corner.y) else panic("a tile has corners")
  rim = twin.motion.reversed().move(lowest)
  tab.type("Frame", "{parting.frame - 1}")
  expect tab.texts(css(".verdict"))[1] == in_step
  expect panes_at(tab, parting.frame - 1, settling: 0s)[2].sees(rim) != :pin
  tab.press_in("Frame", "right")
  expect tab.texts(css(".verdict"))[1] == captions.what_happened(parting)
  expect panes_at(tab, parting.frame, settling: 0s)[2].sees(rim) == :pin

  // The caption leads back to that frame, with the pin's own tile in the middle of the pane.
  tab.type("Frame", "200")
  tab.click(css("figure:nth-child(3) .parted"))
  expect tab.value("Frame") == "{parting.frame}"
  close_up = Screen { ..screens[2], camera: Camera { center: parting.pin, reach: 3.5 } }
  expect close_up.sees(rim) == :pin
}

test "the replay stops at its end, and Play starts it again" {
  set_time_limit(120s)
  (tab, last) = (looped()[0].tab, expected().last_frame())
  tab.type("Frame", "{last - 5}")
  tab.click("Play")
  wait(1s)
  expect tab.texts(css(".counter")) == ["Frame {last} of {last}"]
  tab.click("Play")
  expect tab.texts(css(".counter")) == ["Frame 0 of {last}"]
}

test "a mess that never moves stays in step" {
  set_time_limit(120s)
  floor = clean_floor()
  floor.use("Duck", [duck])
  floor.tab.click("Find its twins")
  expect floor.tab.count(css(".verdict"), showing: "In step to the end.") == 3
  expect floor.tab.texts(css(".fate")) == List.filled(4, "Duck aground")
}

test "a twin that's shown as it lies still pours on the tile under the pointer" {
  set_time_limit(120s)
  (screens, to_twin) = (looped(), expected().twins[0].motion)
  expect to_twin.tenths != 0
  screens[0].tab.click("Turn twins to face my way")
  wait(1s)
  unturned = Screen {
    ..screens[1],
    camera: Camera { ..screens[1].camera, angle: -to_twin.angle() },
  }

  expect unturned.sees(duck) == :duck
  unturned.use("Bath oil", [tile_near(0.3, 1.3)])
  wait(200ms)
  expect screens[0].sees(tile_near(0.3, 1.3)) == :oil
}

test "the map and the captions put each twin where it is" {
  set_time_limit(120s)
  (tab, shown) = (looped()[0].tab, expected())
  map = Screen {
    tab,
    target: css("aside > canvas"),
    camera: map_camera(shown.elastic, shown.twins.map(twin => twin.motion)),
  }

  for number, twin in shown.twins {
    center = twin.motion.move(shown.elastic.center())
    pixel = map.pixel(center + Vector { y: 1.0 })
    color = tab.color_at(map.target, pixel.x, pixel.y)
    expect color.r > 190 and color.g < 100
    (distance, degrees) =
      (center.distance_to(shown.elastic.center()), twin.motion.angle().to_degrees())
    expect tab.texts(css("figcaption small"))[number]
      == "{distance.to_fixed(0)} tiles away, turned {degrees.to_fixed(0)}°"
  }
}

test "a stroke that's canceled among twins leaves the whole replay as it was" {
  set_time_limit(120s)
  home = looped()[0]
  home.tab.click("Sponge")
  home.begin_drag([duck])
  expect home.tab.count(css(".fate")) == 0 and home.tab.count(css(".hint")) == 0
  home.tab.press("escape")
  home.tab.pointer_up()
  expect home.tab.count(css(".fate")) == 4
  expect home.tab.texts(css(".counter")) == ["Frame 0 of {expected().last_frame()}"]
}

test "a loop round part of a mess says what it leaves out" {
  set_time_limit(120s)
  floor = tap_and_duck()
  floor.use("Hair elastic", [duck - Vector { y: 1.0 }, duck + Vector { x: 1.0, y: 1.0 }])
  expect floor.tab.texts(css(".note")) == ["This leaves out 1 dollop beyond the elastic."]
}

test "each lane of the timeline has its pin at that twin's frame" {
  set_time_limit(120s)
  tab = open_slowly("/")
  tab.click("Loop this one")
  expect tab.attribute("Frame", "max") == "240" and pin_frames(tab) == [89.0, 34.0, 29.0]
}

// Where the duck is, if it has just reached the middle of its tile.
fn duck_at_rest(filmed: Film, frame: Int) -> Vector? {
  number =
    try filmed.contents_at(frame).find_where(stuff => stuff.ducks > 0 and stuff.paddling == 3)
  filmed.layout.places[number].center
}

test "once they've parted, a twin's duck is drawn where it swam, and not where yours did" {
  set_time_limit(120s)
  (screens, shown) = (looped(), expected())
  twin = shown.twins[1]
  for frame in 60..200 {
    theirs = twin.motion.reversed().move(duck_at_rest(twin.film, frame) else continue)
    ours = duck_at_rest(shown.home, frame) else continue
    if ours.distance_to(theirs) < 4.0 { continue }
    screens[0].tab.type("Frame", "{frame}")
    screen = panes_at(screens[0].tab, frame, settling: 0s)[2]
    expect screen.sees(theirs) == :duck and screen.sees(ours) != :duck
    return
  }

  panic("the ducks never went separate ways")
}

test "a loop that's wider than the elastic can stretch still catches the mess inside it" {
  set_time_limit(120s)
  floor = clean_floor()
  floor.use("Duck", [tile_near(12.8, 0.3)])
  corners = [(-14.0, -5.0), (14.0, -5.0), (14.0, 5.0), (-14.0, 5.0)]
  floor.use("Hair elastic", corners.map(((x, y)) => Vector { x, y }))
  expect floor.tab.texts(css(".fate")) == List.filled(4, "Duck aground")
}

test "undoing a wipe doesn't start the replay under the sponge" {
  set_time_limit(120s)
  home = looped()[0]
  home.use("Sponge", [duck])
  home.tab.click("Undo")
  wait(3s)
  expect home.tab.value("Frame") == "0" and home.sees(duck) == :duck
}

test "a twin that would part just after the replay runs out isn't in step to the end" {
  set_time_limit(120s)
  placed = Elastic { x: 290, y: 0, stretch: 100 }
  taps = List.filled_by(4, i => (Item.tap, Vector { x: F64(29 + i) }))
  var made = Mess()
  for (item, position) in taps { made.add(Pour { tile: tile_at(position), item }) }
  expect Replay(made, placed, 250).twins[1].parting?.frame == 241
  tab = open_scene(taps, placed)
  tab.type("Frame", "240")
  expect tab.texts(css(".verdict"))[1] == "Still in step when the replay runs out."
}

test "when no twin has a pin, the page suggests more water, and Tighten if that's possible" {
  set_time_limit(120s)
  tab = open_slowly("/#mess_49.146.28_0.2.0.2.-5")
  expect counter(tab) == "Frame 0 of 34"
  expect tab.texts(css(".hint")) == ["No pin. Pour more water, or Tighten."]
  tab.visit("/#mess_49.146.15_5.2.0.2.-5")
  expect tab.texts(css(".hint")) == ["No pin. Pour more water."] and tab.is_disabled("Tighten")
  tab.visit("/#{water_then_tap}")
  expect counter(tab) == "Frame 0 of 517" and tab.count(css(".hint")) == 0
  expect tab.texts(css(".trials tbody tr")) == ["29 10 tiles frame 323"]
}

test "a wide mess that the elastic held is held whole again, however it's looped" {
  set_time_limit(120s)
  tab = open_slowly("/#mess_49.146.118_6.2.0.2.-5_5.2.0.-2.-9.60_5.2.1.6.-9.60_5.1.1.2.-1.60")
  tab.click("Take the elastic off")
  for _ in 0..2 { tab.click("Zoom out") }
  floor = Screen {
    tab,
    target: home_pane,
    camera: Camera { center: Vector { x: 4.9, y: 14.6 }, reach: camera.farthest },
  }

  circle = List.filled_by(25, i => Vector { x: 3.9, y: 14.6 } + Vector.toward(F64(i) / 4.0) * 14.5)
  match each(0, 1, 25) {
    0 => tab.click("Find its twins")
    points => floor.use("Hair elastic", circle[..points])
  }

  tab.type("Frame", "60")
  expect tab.count(css(".note"), showing: "This leaves out") == 0
  expect tab.texts(css(".fate")) == List.filled(4, "3 ducks aground")
}

test "a mess that only just fits is held whole, and one that's too wide says what's left out" {
  set_time_limit(120s)
  tab = open_slowly("/#mess_off_6.2.0.2.-5_5.0.1.-2.3_5.4.0.-9.-1_5.2.1.-3.-1")
  tab.click("Find its twins")
  expect ["49.146.120", "50.147.120"].any(band => tab.address().starts_with("/#mess_{band}_"))
  tab.visit("/#mess_off_6.2.0.2.-5_5.2.0.-6.-13")
  tab.click("Find its twins")
  expect tab.address().starts_with("/#mess_45.146.15_")
  expect tab.is_visible("This leaves out 1 dollop beyond the elastic.")
}
