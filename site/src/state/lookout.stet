// Where the panes are looking.
import extra/gestures
import ../camera { Camera, Viewport }
import ../vector { Vector }

pub var home_camera = Camera {}

pub fn follow(motion: gestures.Motion, width: F64, height: F64) {
  to = Vector { x: motion.x, y: motion.y }
  from = to - Vector { x: motion.dx, y: motion.dy }
  @home_camera = Viewport { camera: @home_camera, width, height }.dragged(from, to, motion.scale)
}
