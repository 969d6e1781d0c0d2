// What's above the water: the sky at this hour, the waves and the boat.
import browser
import math { pi }
import ../rules/clock { Minute, minutes_a_day }
import ../rules/light { brightest, moonlight, sky_level }
import ./colors { Rgb, ramp, rgb }
import ./frame { Frame, scatter }
import ./water { fill_circle }

pub fn paint_sky(pen: CanvasRenderingContext2D, frame: Frame) {
  if frame.top > 30.0 { return }
  day = ramp(F64(sky_level(frame.scene.minute)), F64(moonlight), F64(brightest))
  pen.save()
  trace_waves(pen, frame)
  pen.line_to(frame.right() + 20.0, frame.top - 60.0)
  pen.line_to(frame.left - 20.0, frame.top - 60.0)
  pen.clip()
  paint_air(pen, frame, day)
  paint_stars(pen, frame, day)
  paint_orb(
    pen,
    minutes_from(12 * 60, frame.scene.minute),
    by_day(day, 0xff7a3c, 0xffc15e, 0xfffbe0),
  )
  paint_orb(pen, minutes_from(0, frame.scene.minute), rgb(0xdfe9ff))
  paint_clouds(pen, frame, day)
  paint_boat(pen, frame, day)
  pen.restore()

  trace_waves(pen, frame)
  pen.stroke_style = by_day(day, 0x6f8fc4, 0xffd2a8, 0xffffff).css(opacity: 0.85)
  pen.line_width = 3
  pen.stroke()
}

// Blends from the night's color to dusk's, and on to noon's, as `day` goes from 0 to 1.
fn by_day(day: F64, night: Int, dusk: Int, noon: Int) -> Rgb {
  rgb(night).toward(rgb(dusk), ramp(day, 0.0, 0.5)).toward(rgb(noon), ramp(day, 0.55, 1.0))
}

fn wave_y(frame: Frame, x: F64) -> F64 {
  (x / 46.0 + frame.seconds * 1.3).sin() * 3.5 + (x / 113.0 - frame.seconds * 0.8).sin() * 4.0
}

fn trace_waves(pen: CanvasRenderingContext2D, frame: Frame) {
  pen.begin_path()
  for step in 0..=100 {
    x = frame.left + frame.width * F64(step) / 100.0
    pen.line_to(x, wave_y(frame, x))
  }
}

fn paint_air(pen: CanvasRenderingContext2D, frame: Frame, day: F64) {
  air = pen.create_linear_gradient(0, -300, 0, 0)
  air.add_color_stop(0, by_day(day, 0x04081c, 0x2a2c6b, 0x1560bd).css())
  air.add_color_stop(0.6, by_day(day, 0x0b1638, 0x9c4a7c, 0x3a8fdc).css())
  air.add_color_stop(1, by_day(day, 0x1d3160, 0xffa25c, 0xc4ecff).css())
  pen.fill_style = air
  pen.fill_rect(frame.left, frame.top, frame.width, frame.height)
}

fn paint_stars(pen: CanvasRenderingContext2D, frame: Frame, day: F64) {
  for i in 0..150 {
    twinkle = 0.7 + 0.3 * (frame.seconds * 2.0 + F64(i)).sin()
    pen.fill_style = rgb(0xffffff).css(opacity: ramp(day, 0.45, 0.0) * twinkle)
    fill_circle(pen, scatter(i, 5) * 1800.0 - 900.0, scatter(i, 6) * -520.0, 0.5 + scatter(i, 7))
  }
}

// The shorter way around the clock, which is negative before `peak`.
fn minutes_from(peak: Minute, minute: Minute) -> Int {
  half = minutes_a_day / 2
  (minute - peak + half).floor_mod(minutes_a_day) - half
}

// The sun and the moon each touch the water six and a half hours from their peak.
fn paint_orb(pen: CanvasRenderingContext2D, past_peak: Int, color: Rgb) {
  angle = F64(past_peak) / 390.0 * pi / 2.0
  (x, y) = (angle.sin() * 260.0, angle.cos() * -105.0)
  halo = pen.create_radial_gradient(x, y, 15, x, y, 110)
  halo.add_color_stop(0, color.css(opacity: 0.4))
  halo.add_color_stop(1, color.css(opacity: 0.0))
  pen.fill_style = halo
  fill_circle(pen, x, y, 110.0)
  pen.fill_style = color.css()
  fill_circle(pen, x, y, 21.0)
}

fn paint_clouds(pen: CanvasRenderingContext2D, frame: Frame, day: F64) {
  cloud = Path2D("M-50 0a13 13 0 0 1 12-17a20 20 0 0 1 36-8a15 15 0 0 1 27 6a14 14 0 0 1 23 19z")
  pen.fill_style = by_day(day, 0x2b3c6b, 0xffb9a0, 0xffffff).css(opacity: 0.7)
  for i in 0..6 {
    pen.save()
    x = (F64(i) * 317.0 + frame.seconds * 4.0).floor_mod(1900.0) - 980.0
    pen.translate(x, -45.0 - scatter(i, 8) * 55.0)
    pen.scale(0.8 + scatter(i, 9) * 0.6, 0.7)
    pen.fill(cloud)
    pen.restore()
  }
}

fn paint_boat(pen: CanvasRenderingContext2D, frame: Frame, day: F64) {
  pen.translate(165, wave_y(frame, 165.0))
  pen.rotate(frame.seconds.sin() * 0.03)
  for (outline, color) in [
    ("M16-44v-16h11v16zM-42-18l-22-40l3-2l25 42zM-64-58h1.5v22h-1.5z", 0x24364f),
    ("M-14-18v-28h46l8 28z", 0xf7f3e8),
    ("M-7-39h10v9h-10zM7-39h10v9h-10zM21-39h8l2 9h-10z", 0x3f86b8),
    ("M-58-20h84l44-7q-6 26-24 39h-94z", 0xe4572e),
  ] {
    pen.fill_style = (rgb(color) * (0.35 + 0.65 * day)).css()
    pen.fill(Path2D(outline))
  }
}
