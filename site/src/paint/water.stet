// The water itself, and the light and the specks that hang in it.
import browser
import math { tau }
import ../rules/column { depth_at }
import ../rules/light { skylight }
import ../rules/point { Point }
import ./colors { Rgb, ramp, rgb, water_color }
import ./frame { Frame, scatter }

const sunbeam_length = 1700.0

pub fn water_at(frame: Frame, y: F64) -> Rgb {
  water_color(skylight(depth_at(y), frame.scene.minute))
}

// The water's color from the top of the frame to the bottom, darkened by `shade`.
pub fn water_gradient(
  pen: CanvasRenderingContext2D,
  frame: Frame,
  shade: F64 = 1.0,
) -> CanvasGradient {
  gradient = pen.create_linear_gradient(0, frame.top, 0, frame.bottom())
  for step in 0..=6 {
    share = F64(step) / 6.0
    gradient.add_color_stop(
      share,
      (water_at(frame, frame.top + frame.height * share) * shade).css(),
    )
  }

  gradient
}

pub fn paint_water(pen: CanvasRenderingContext2D, frame: Frame) {
  pen.fill_style = water_gradient(pen, frame)
  pen.fill_rect(frame.left, frame.top, frame.width, frame.height)
  if frame.top < sunbeam_length { paint_sunbeams(pen, frame) }
}

fn paint_sunbeams(pen: CanvasRenderingContext2D, frame: Frame) {
  strength = ramp(F64(skylight(0, frame.scene.minute).blue), 250.0, 1000.0)
  beam = pen.create_linear_gradient(0, 0, 0, sunbeam_length)
  beam.add_color_stop(0, rgb(0xfffbe0).css(opacity: 0.13 * strength))
  beam.add_color_stop(1, rgb(0x40e0ff).css(opacity: 0.0))
  pen.fill_style = beam
  for i in 0..14 {
    x = F64(i - 6) * 135.0 + (frame.seconds * 0.25 + F64(i) * 2.1).sin() * 36.0
    width = 14.0 + scatter(i, 1) * 56.0
    pen.begin_path()
    pen.move_to(x, -10)
    pen.line_to(x + width, -10)
    pen.line_to(x * 1.4 + width * 3.0 - 380.0, sunbeam_length)
    pen.line_to(x * 1.4 - 380.0, sunbeam_length)
    pen.fill()
  }
}

// Marine snow. The nearer flakes slide by faster, which gives the feeling of sinking.
pub fn paint_snow(pen: CanvasRenderingContext2D, frame: Frame) {
  for i in 0..150 {
    nearness = 0.4 + scatter(i, 2)
    x = scatter(i, 3) * frame.width
      + (frame.seconds * 0.4 + F64(i)).sin() * 8.0
      - frame.left * nearness
    y = scatter(i, 4) * frame.height + (frame.seconds * 7.0 - frame.top) * nearness
    place = Point {
      x: frame.left + x.floor_mod(frame.width),
      y: frame.top + y.floor_mod(frame.height),
    }

    lit = rgb(0xffffff).lit_by(frame.scene.lighting_at(place).total())
    pen.fill_style = (lit + rgb(0x2c3a4c)).css(opacity: 0.5)
    fill_circle(pen, place.x, place.y, nearness * 1.3)
  }
}

pub fn fill_circle(pen: CanvasRenderingContext2D, x: F64, y: F64, radius: F64) {
  pen.begin_path()
  pen.arc(x, y, radius, 0, tau)
  pen.fill()
}
