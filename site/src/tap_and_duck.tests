// A tap and a duck that are put on a clean floor by hand, for the page tests to start from.
import ./spills/mess { Mess, Pour }
import ./tiling/survey { tile_at }
import ./trying { Screen, clean_floor, panes_at, scene_in, tile_near }
import ./twins/elastic { Elastic }
import ./twins/replay { Replay }

pub const tap = tile_near(-1.0, 0.3)
pub const duck = tile_near(1.5, 0.3)

pub fn poured() -> Screen {
  floor = clean_floor()
  floor.use("Tap", [tap])
  floor.use("Duck", [duck])
  floor
}

// What the rules make of that mess, with no page involved.
pub fn expected() -> Replay {
  var made = Mess()
  made.add(Pour { tile: tile_at(tap), item: :tap })
  made.add(Pour { tile: tile_at(duck), item: :duck })
  Replay(made, Elastic.fitting(made, tap) else panic("there's a mess"))
}

// Home's screen, and then each twin's, at frame 0.
pub fn looped() -> List<Screen> {
  floor = poured()
  floor.tab.click("Find its twins")
  floor.tab.click("Pause")
  expect scene_in(floor.tab).elastic == expected().elastic
  panes_at(floor.tab, 0)
}
