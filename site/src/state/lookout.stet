// Where the panes are looking. There's one camera, and each twin's pane follows it.
import math { pi, tau }
import extra/gestures
import ../camera { Camera, Viewport }
import ../twins/elastic
import ../vector { Vector }
import ./bathroom
import ./playback
import ./projector

const frames_ahead = 8

pub var home_camera = Camera {}

// In a replay the camera draws back as the spill spreads, until someone points it elsewhere.
pub type Subject = spill | pin(Vector) | anywhere

var subject = Subject.spill

pub var is_aligning = true

// At 0 the twins are shown as they lie on the floor, and at 1 they're turned to match home.
var alignment = 1.0

pub fn camera_for(twin: Int?) -> Camera {
  there = @home_camera.moved(projector.motion_to(twin))

  // A stroke that stretches the elastic may change the twin, but mustn't turn the pane under
  // itself.
  turn = @home_camera.angle + (projector.on_timeline?.twin(twin)?.motion.angle() else 0.0)
  shorter_way = if turn > pi { turn - tau } else { turn }
  eased = @alignment * @alignment * (3.0 - 2.0 * @alignment)
  Camera { ..there, angle: there.angle - turn + shorter_way * eased }
}

pub fn set_aligning(is_on: Bool) { @is_aligning = is_on }

// New twins are first seen as they lie, and then swing round.
pub fn meet_twins() {
  @alignment = 0.0
  @subject = :spill
  glide(1.0)
}

pub fn swivel(share: F64) {
  @alignment = (@alignment + if @is_aligning { share } else { -share }).clamp(0.0, 1.0)
}

// What's under a pixel of this is the position at home that matches what the pane shows there.
pub fn view_from_home(twin: Int?, width: F64, height: F64) -> Viewport {
  Viewport { camera: camera_for(twin).moved(projector.motion_to(twin).reversed()), width, height }
}

pub fn follow(gesture: gestures.Motion, view: Viewport) {
  @subject = :anywhere
  to = Vector { x: gesture.x, y: gesture.y }
  from = to - Vector { x: gesture.dx, y: gesture.dy }
  @home_camera = Camera { ..view.dragged(from, to, gesture.scale), angle: 0.0 }
}

// Slides the floor by some tile sides, as a pane shows it, and zooms about the middle.
pub fn nudge(slide: Vector, zoom: F64, twin: Int?) {
  reach = @home_camera.reach
  gesture = gestures.Motion { x: reach, y: reach, dx: slide.x, dy: slide.y, scale: zoom }
  follow(gesture, view_from_home(twin, 2.0 * reach, 2.0 * reach))
}

pub fn look_at(center: Vector) { @home_camera = Camera { center } }

pub fn look_at_mess() {
  if playback.is_looped { return watch(:spill) }
  if elastic.heart_of(bathroom.made.mess, @home_camera.center) is some(heart) { look_at(heart) }
}

// A scene that Undo brings back may have been made somewhere else on the floor.
pub fn keep_mess_in_sight() {
  if not bathroom.made.mess.pours.any(poured => is_near(poured.tile.center())) { look_at_mess() }
}

fn is_near(position: Vector) -> Bool {
  position.distance_to(@home_camera.center) < 2.0 * @home_camera.reach
}

pub fn watch(chosen: Subject) { @subject = chosen }

pub fn leave_pin() {
  if @subject is :pin(_) { @subject = :spill }
}

// Moves this share of the way to the subject.
pub fn glide(share: F64) {
  shown = projector.on_timeline else return
  goal = match @subject {
    :spill => Camera.framing(shown.sights(projector.frame + frames_ahead))
    :pin(center) => Camera { center, reach: camera.nearest }
    :anywhere => return
  }

  @home_camera = @home_camera.part_way_to(goal, share)
}
