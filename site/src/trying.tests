// Helpers for the page tests, which name places by their positions on the floor.
import test_tabs { BrowserTab, TestColor, css, open_tab, wait }
import ./camera { Camera }
import ./link
import ./messes { replay_of, scene_of }
import ./samples { Sample }
import ./scene { Scene }
import ./spills/mess { Item, Pour }
import ./tiling/survey
import ./twins/elastic { Elastic }
import ./vector { Vector }

// A canvas, and the camera that the test expects it to have.
pub data Screen { tab: BrowserTab, target: Text, camera: Camera }

pub const home_pane = css("[aria-label='Your spot']")

// Twins are numbered from 0, as they are in a replay.
pub fn twin_pane(number: Int) -> Text { css("[aria-label='Twin {number + 1}']") }

pub const in_step = "In step with yours, drop for drop."

pub fn open_slowly(address: Str) -> BrowserTab {
  tab = open_tab(address)
  tab.set_frame_rate(5)
  tab
}

// Opens the link to a scene that has these things poured at these positions.
pub fn open_scene(pours: [(Item, Vector)], placed: Elastic? = none) -> BrowserTab {
  var made = Scene { elastic: placed }
  for (item, position) in pours { made.mess.add(Pour { tile: survey.tile_at(position), item }) }
  open_slowly("/#{link.write(made)}")
}

// The page opens on a sample. This mops that up, and drags the origin to the middle of the pane.
pub fn clean_floor() -> Screen {
  tab = open_slowly("/")
  tab.click("Make my own")
  floor = Screen { tab, target: home_pane, camera: Camera {} }
  start = Elastic.fitting(Sample.running_tap.poured(), Vector {}) else panic("it isn't empty")
  for _ in 0..4 {
    floor.use("Move", [start.center() / -8.0, start.center() / 8.0])
  }

  tab.click("Water")
  floor
}

// The scene that a reload would open.
pub fn scene_in(tab: BrowserTab) -> Scene {
  scene_of(tab.address().cut('#').1 else panic("the address has a link"))
}

// What the mess in the address is made of, in the order that it was poured.
pub fn Screen.items(self) -> List<Item> { scene_in(@tab).mess.pours.map(pour => pour.item) }

// What the counter says, such as "Frame 7" or "Frame 7 of 240".
pub fn counter(tab: BrowserTab) -> Text { tab.texts(css(".counter")).join(", ") }

// The frame that the timeline's slider is at.
pub fn frame_of(tab: BrowserTab) -> Int { tab.value("Frame").to_int() else panic("it's a number") }

// How many of the page's messages have these words.
pub fn times_said(tab: BrowserTab, words: Str) -> Int { tab.count(css(".toast"), showing: words) }

// The frame of each twin's pin, as the timeline places it.
pub fn pin_frames(tab: BrowserTab) -> List<F64> {
  last = tab.attribute("Frame", "max")?.to_float() else panic("the slider has an end")
  (lanes, pins) = (tab.bounding_boxes(css(".lane")), tab.bounding_boxes(css(".lane .parted")))
  pins.map(pin => ((pin.x - lanes[0].x) / lanes[0].width * last).round())
}

// The frames of the dollops in the address, in the order that they were poured.
pub fn frames_in(tab: BrowserTab) -> List<Int> { scene_in(tab).mess.pours.map(pour => pour.frame) }

// Opens a link that has no elastic, and so has the camera on the middle of its mess.
pub fn open_floor(fragment: Str) -> Screen {
  heart = elastic.heart_of(scene_of(fragment).mess, Vector {}) else panic("it isn't empty")
  Screen { tab: open_slowly("/#{fragment}"), target: home_pane, camera: Camera { center: heart } }
}

// Home's screen, and then each twin's, once the camera has settled on a frame of the replay that's
// in the address. In each, a position at home stands for the matching one.
pub fn panes_at(tab: BrowserTab, frame: Int, settling: Duration = 1s) -> List<Screen> {
  wait(settling)
  camera = Camera.framing(replay_of(scene_in(tab)).sights(frame + 8))
  ([home_pane] + List.filled_by(3, twin_pane)).map(target => Screen { tab, target, camera })
}

pub fn scrubbed_to(fragment: Str, frame: Int) -> List<Screen> {
  tab = open_slowly("/#{fragment}")
  tab.type("Frame", "{frame}")
  panes_at(tab, frame)
}

// The middle of the tile that covers a position.
pub fn tile_near(x: F64, y: F64) -> Vector { survey.tile_at(Vector { x, y }).center() }

pub fn Screen.pixel(self, position: Vector) -> Vector {
  box = @tab.bounding_box(@target)
  scale = min(box.width, box.height) / 2.0 / @camera.reach
  (position - @camera.center).rotated(-@camera.angle) * scale
    + Vector { x: box.width, y: box.height } / 2.0
}

pub fn Screen.point_at(self, position: Vector) {
  pixel = @pixel(position)
  @tab.point_at(@target, pixel.x, pixel.y)
}

// This leaves the button down.
pub fn Screen.begin_drag(self, path: [Vector]) {
  @point_at(path[0])
  @tab.pointer_down()
  for position in path[1..] { @point_at(position) }
}

pub fn Screen.use(self, tool: Str, path: [Vector]) {
  @tab.click(tool)
  @begin_drag(path)
  @tab.pointer_up()
}

pub fn Screen.touch(self, position: Vector, finger: Int = 1) {
  pixel = @pixel(position)
  @tab.finger_down(@target, pixel.x, pixel.y, finger: finger)
}

pub fn Screen.slide_to(self, position: Vector, finger: Int = 1) {
  pixel = @pixel(position)
  @tab.finger_move(@target, pixel.x, pixel.y, finger: finger)
}

pub type Sight =
  | fat
  | thin
  | faded
  | water
  | oil
  | toothpaste
  | duck
  | candle
  | pin
  | elastic
  | other

// Waits for a frame, and tells what's drawn at a position by its color.
pub fn Screen.sees(self, position: Vector) -> Sight {
  wait(200ms)
  @sees_now(position)
}

pub fn Screen.sees_now(self, position: Vector) -> Sight {
  pixel = @pixel(position)
  TestColor { r, g, b, .. } = @tab.color_at(@target, pixel.x, pixel.y)
  sight_of(r, g, b)
}

// The elastic is drawn over the middle of a tile that it has stretched to, so this looks round
// that.
pub fn Screen.shows_beside(self, position: Vector, sight: Sight) -> Bool {
  List
    .filled_by(12, i => Vector.toward(F64(i) / 2.0) * 0.2)
    .any(offset => @sees_now(position + offset) == sight)
}

table sight_of(red: Int, green: Int, blue: Int) -> Sight {
  0..=140   | 120..=215 | 200..=255 => :water
  100..=180 | 50..=125  | 170..=225 => :oil
  40..=150  | 190..=235 | 150..=210 => :toothpaste
  235..=255 | 175..=225 | 0..=90    => :duck
  200..=235 | 20..=60   | 35..=75   => :pin
  200..=245 | 61..=95   | 60..=100  => :candle
  200..=255 | 55..=130  | 120..=175 => :elastic
  220..=255 | 200..=240 | 165..=215 => :fat
  205..=235 | 135..=180 | 110..=155 => :thin
  95..=175  | 120..=185 | 110..=180 => :faded
  _         | _         | _         => :other
}

pub fn Screen.is_bare(self, position: Vector) -> Bool { @sees(position) is :fat | :thin }
