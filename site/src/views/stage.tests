import test_tabs { css, wait }
import ../camera { Camera }
import ../messes { the_puddle, water_then_tap }
import ../paint/overview { map_camera }
import ../spills/film { Film }
import ../spills/mess { Item, Mess, Pour }
import ../tap_and_duck { duck, expected, looped }
import ../tiling/survey { tile_at, tiles_within }
import ../trying {
  Screen, clean_floor, counter, in_step, open_scene, open_slowly, panes_at, tile_near,
}
import ../twins/elastic { Elastic }
import ../twins/replay { Replay }
import ../vector { Vector }

with test_tabs

test "a twin's pane has the mess, the elastic and its own tiles, faded where they differ" {
  set_time_limit(120s)
  number = each(0..3)
  (screen, shown) = (looped()[number + 1], expected())
  motion = shown.twins[number].motion
  expect screen.sees(duck) == :duck
  expect screen.sees(shown.elastic.center() + Vector { y: shown.elastic.radius() }) == :elastic
  var faded = 0
  for tile in tiles_within(motion.move(screen.camera.center), 5.3) {
    at_home = motion.reversed().move(tile.center())
    if tile.shape == :thin or at_home.distance_to(screen.camera.center) < 4.0 { continue }
    differs = motion.move_tile(tile_at(at_home)) != tile
    expect screen.sees_now(at_home) == if differs { :faded } else { :fat }
    if differs { faded += 1 }
  }

  expect faded > 0
}

test "pouring in a twin's pane pours in them all, and so does pouring outside the elastic" {
  set_time_limit(120s)
  (screens, spot) = (looped(), tile_near(0.3, 1.3))
  screens[2].use("Bath oil", [spot])
  expect screens[0].sees(spot) == :oil
  expect screens[3].sees(spot) == :oil
  screens[0].use("Toothpaste", [tile_near(0.3, 4.5)])
  expect panes_at(screens[0].tab, 0)
    .all(pane => pane.shows_beside(tile_near(0.3, 4.5), :toothpaste))
  expect screens[0].tab.count(css(".toast")) == 0
  screens[0].tab.click("Play")
  wait(2s)
  expect screens[0].tab.texts(css(".fate")) == List.filled(4, "Duck afloat")
}

test "a twin is in step until its parting's frame, when the pin goes in and the caption says why" {
  set_time_limit(120s)
  (screens, twin) = (looped(), expected().twins[1])
  (tab, parting) = (screens[0].tab, twin.parting else panic("a tapful gets out of any small loop"))
  corners = parting.twin_tile.outline()
  lowest = corners.max_by(corner => corner.y) else panic("a tile has corners")
  rim = twin.motion.reversed().move(lowest)
  tab.type("Frame", "{parting.frame - 1}")
  expect tab.texts(css(".verdict"))[1] == in_step
  expect panes_at(tab, parting.frame - 1, settling: 0s)[2].sees(rim) != :pin
  tab.press_in("Frame", "right")
  expect tab.texts(css(".verdict"))[1] == captions.what_happened(parting)
  expect panes_at(tab, parting.frame, settling: 0s)[2].sees(rim) == :pin

  // The caption leads back to that frame, with the pin's own tile in the middle of the pane.
  tab.type("Frame", "200")
  tab.click(css("figure:nth-child(3) .parted"))
  expect tab.value("Frame") == "{parting.frame}"
  close_up = Screen { ..screens[2], camera: Camera { center: parting.pin, reach: 3.5 } }
  expect close_up.sees(rim) == :pin
}

test "a mess that never moves stays in step" {
  set_time_limit(120s)
  floor = clean_floor()
  floor.use("Duck", [duck])
  floor.tab.click("Find its twins")
  expect floor.tab.count(css(".verdict"), showing: "In step to the end.") == 3
  expect floor.tab.texts(css(".fate")) == List.filled(4, "Duck aground")
}

test "a twin that's shown as it lies still pours on the tile under the pointer" {
  set_time_limit(120s)
  (screens, to_twin) = (looped(), expected().twins[0].motion)
  expect to_twin.tenths != 0
  screens[0].tab.click("Turn twins to face my way")
  wait(1s)
  unturned = Screen {
    ..screens[1],
    camera: Camera { ..screens[1].camera, angle: -to_twin.angle() },
  }

  expect unturned.sees(duck) == :duck
  unturned.use("Bath oil", [tile_near(0.3, 1.3)])
  wait(200ms)
  expect screens[0].sees(tile_near(0.3, 1.3)) == :oil
}

test "the map and the captions put each twin where it is" {
  set_time_limit(120s)
  (tab, shown) = (looped()[0].tab, expected())
  map = Screen {
    tab,
    target: css("aside > canvas"),
    camera: map_camera(shown.elastic, shown.twins.map(twin => twin.motion)),
  }

  for number, twin in shown.twins {
    center = twin.motion.move(shown.elastic.center())
    pixel = map.pixel(center + Vector { y: 1.0 })
    color = tab.color_at(map.target, pixel.x, pixel.y)
    expect color.r > 190 and color.g < 100
    (distance, degrees) =
      (center.distance_to(shown.elastic.center()), twin.motion.angle().to_degrees())
    expect tab.texts(css("figcaption small"))[number]
      == "{distance.to_fixed(0)} tiles away, turned {degrees.to_fixed(0)}°"
  }
}

// Where the duck is, if it has just reached the middle of its tile.
fn duck_at_rest(filmed: Film, frame: Int) -> Vector? {
  number =
    try filmed.contents_at(frame).find_where(stuff => stuff.ducks > 0 and stuff.paddling == 3)
  filmed.layout.places[number].center
}

test "once they've parted, a twin's duck is drawn where it swam, and not where yours did" {
  set_time_limit(120s)
  (screens, shown) = (looped(), expected())
  twin = shown.twins[1]
  for frame in 60..200 {
    theirs = twin.motion.reversed().move(duck_at_rest(twin.film, frame) else continue)
    ours = duck_at_rest(shown.home, frame) else continue
    if ours.distance_to(theirs) < 4.0 { continue }
    screens[0].tab.type("Frame", "{frame}")
    screen = panes_at(screens[0].tab, frame, settling: 0s)[2]
    expect screen.sees(theirs) == :duck and screen.sees(ours) != :duck
    return
  }

  panic("the ducks never went separate ways")
}

test "a twin that would part just after the replay runs out isn't in step to the end" {
  set_time_limit(120s)
  placed = Elastic { x: 290, y: 0, stretch: 100 }
  taps = List.filled_by(4, i => (Item.tap, Vector { x: F64(29 + i) }))
  var made = Mess()
  for (item, position) in taps { made.add(Pour { tile: tile_at(position), item }) }
  expect Replay(made, placed, 250).twins[1].parting?.frame == 241
  tab = open_scene(taps, placed)
  tab.type("Frame", "240")
  expect tab.texts(css(".verdict"))[1] == "Still in step when the replay runs out."
}

test "when no twin has a pin, the page suggests more water, and Tighten if that's possible" {
  set_time_limit(120s)
  tab = open_slowly("/#{the_puddle}")
  expect counter(tab) == "Frame 0 of 34"
  expect tab.texts(css(".hint")) == ["No pin. Pour more water, or Tighten."]
  tab.visit("/#mess_49.146.15_5.2.0.2.-5")
  expect tab.texts(css(".hint")) == ["No pin. Pour more water."] and tab.is_disabled("Tighten")
  tab.visit("/#{water_then_tap}")
  expect counter(tab) == "Frame 0 of 517" and tab.count(css(".hint")) == 0
  expect tab.texts(css(".trials tbody tr")) == ["29 10 tiles frame 323"]
}
