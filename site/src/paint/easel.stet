import browser
import ../camera { Camera, Viewport }
import ./clay { Pen }

pub fn viewport_of(canvas: HTMLCanvasElement, camera: Camera) -> Viewport {
  Viewport {
    camera,
    width: F64(max(canvas.client_width, 1)),
    height: F64(max(canvas.client_height, 1)),
  }
}

// Sizes a canvas for the screen, and has its pen measure in tile sides from the middle.
pub fn set_up(pen: Pen, view: Viewport) {
  // A phone's third pixel adds more work than sharpness.
  sharpness = window.device_pixel_ratio.clamp(1.0, 2.0)
  (width, height) = ((view.width * sharpness).round(), (view.height * sharpness).round())
  canvas = pen.canvas
  if F64(canvas.width) != width or F64(canvas.height) != height {
    canvas.width = width
    canvas.height = height
  }

  pen.image_smoothing_quality = :medium
  scale = view.scale() * sharpness
  pen.set_transform(scale, 0, 0, scale, width / 2.0, height / 2.0)
}
