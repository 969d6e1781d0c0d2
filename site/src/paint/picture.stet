// Paints one whole frame, from the back to the front.
import browser
import ../rules/dive { Dive }
import ./animals { Stencils }
import ./frame { Frame }
import ./ring
import ./seabed
import ./sky
import ./submarine
import ./water

pub fn paint(
  pen: CanvasRenderingContext2D,
  stencils: Stencils,
  dive: Dive,
  faces_left: Bool,
  seconds: F64,
) {
  canvas = pen.canvas
  fit_to_screen(canvas)
  frame = Frame(dive.scene, seconds, F64(canvas.width), F64(canvas.height))
  pen.set_transform(frame.zoom, 0, 0, frame.zoom, -frame.left * frame.zoom, -frame.top * frame.zoom)
  pen.line_cap = :round
  pen.line_join = :round
  water.paint_water(pen, frame)
  submarine.paint_lamplight(pen, frame)
  seabed.paint_seabed(pen, frame)
  water.paint_snow(pen, frame)
  sky.paint_sky(pen, frame)
  crowded = submarine.crowding(dive.scene.submarine, dive.ocean.animals)
  submarine.paint_hull(pen, frame, faces_left, crowded)
  animals.paint_animals(pen, frame, stencils, dive.ocean.animals)
  submarine.paint_cabin(pen, frame, faces_left, crowded)
  ring.paint_ring(pen, frame, dive)
}

// Setting a canvas's size is slow, even if it's the size that it has already.
fn fit_to_screen(canvas: HTMLCanvasElement) {
  sharpness = window.device_pixel_ratio.clamp(1.0, 2.0)
  width = (F64(canvas.client_width) * sharpness).to_int_clamped()
  height = (F64(canvas.client_height) * sharpness).to_int_clamped()
  if canvas.width != width { canvas.width = width }
  if canvas.height != height { canvas.height = height }
}
