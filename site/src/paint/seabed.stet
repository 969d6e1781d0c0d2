// The cliffs on each side, what grows on them, and the floor of the trench. It's all scenery, which
// the animals swim in front of.
import browser
import ../rules/column { Zone, floor_y, y_at }
import ../rules/point { Point }
import ./colors { Rgb, ramp, rgb }
import ./frame { Frame, scatter }
import ./submarine { lamp_gradient }
import ./water { fill_circle, water_at, water_gradient }

const ledge_height = 58.0

// The mud lies a little under the deepest place, so that feet and skids rest on it.
const mud_y = floor_y + 22.0

// Coral needs the sun. Below this ledge, only pale sponges and sea lilies grow.
const last_coral_ledge = 62

const coral_colors = [0xff4a3d, 0xffc93c, 0x4be07a, 0xff7ac8, 0xff8a3c, 0xb48cff]

const growth_shapes = [
  ("M0 8v-30M0-6q-15-4-17-24M0-10q14-4 16-26M0-22l-7-20M0-22l6-25M-13-16l-14-5M12-19l14-5", 5.0),
  ("M0 8v-38M-4 8q-9-12-10-28M4 8q10-8 11-22", 10.0),
  ("M0 8q-8-22 0-36t-2-30M-4 8q-14-16-10-28t-8-24M4 8q12-14 9-26t8-26", 3.5),
  ("M0 8v-24l-24-16M0-16l-17-27M0-16l-6-33M0-16l6-33M0-16l17-27M0-16l24-16M-19-29q19-24 38 0", 2.2),
]

pub fn paint_seabed(pen: CanvasRenderingContext2D, frame: Frame) {
  pen.begin_path()
  for side in [-1, 1] { trace_cliff(pen, frame, side) }
  fill_rock(pen, frame, rgb(0x5a4a44))
  for side in [-1, 1] { paint_cliff_life(pen, frame, side) }
  if frame.bottom() > mud_y - 500.0 { paint_floor(pen, frame) }
}

// `side` is -1 for the left cliff and 1 for the right. They slope away under the surface, and close
// in to make the trench.
fn ledge(index: Int, side: Int) -> Point {
  y = F64(index) * ledge_height
  shelf = ramp(y, 420.0, 170.0).powi(3) * 700.0
  trench = ramp(y, y_at(Zone.trench.top), floor_y) * 90.0
  rough = (y / 270.0 + F64(side)).sin() * 38.0 + scatter(index, side) * 34.0
  Point { x: F64(side) * (350.0 + shelf - trench + rough), y }
}

// The first and the last ledge that anything in view could stand on.
fn ledges_in(frame: Frame) -> (Int, Int) {
  (
    max(2, (frame.top / ledge_height).to_int_clamped() - 2),
    (frame.bottom() / ledge_height).to_int_clamped() + 3,
  )
}

fn trace_cliff(pen: CanvasRenderingContext2D, frame: Frame, side: Int) {
  (first, last) = ledges_in(frame)
  pen.move_to(side * 1200, ledge(first, side).y)
  for index in first..=last {
    corner = ledge(index, side)
    pen.line_to(corner.x + F64(side) * 16.0, corner.y - 5.0)
    pen.line_to(corner.x - F64(side) * 10.0, corner.y + 3.0)
  }

  pen.line_to(side * 1200, ledge(last, side).y)
}

// Fills the pen's path with rock, which is a shadow in the sky's light and this color in the
// lamp's.
fn fill_rock(pen: CanvasRenderingContext2D, frame: Frame, color: Rgb) {
  pen.save()
  pen.fill_style = water_gradient(pen, frame, shade: 0.66)
  pen.fill()
  if frame.scene.lamp != :off {
    pen.global_composite_operation = :lighter
    pen.fill_style = lamp_gradient(pen, frame, color)
    pen.fill()
  }

  pen.stroke_style = rgb(0x5f86b8).css(opacity: 0.12)
  pen.line_width = 2
  pen.stroke()
  pen.restore()
}

fn paint_cliff_life(pen: CanvasRenderingContext2D, frame: Frame, side: Int) {
  (first, last) = ledges_in(frame)
  for index in first..=last {
    is_coral = index <= last_coral_ledge
    if scatter(index, side + 20) > (if is_coral { 0.85 } else { 0.25 }) { continue }
    color = if is_coral {
      coral_colors[(index * 5 + side + 1) % coral_colors.size]
    } else {
      0xd8d0c0
    }

    (outline, width) = growth_shapes[(scatter(index, side + 30) * 4.0).to_int_clamped(0, 3)]
    paint_growth(pen, frame, ledge(index, side), outline, width, color)
  }
}

fn paint_growth(
  pen: CanvasRenderingContext2D,
  frame: Frame,
  root: Point,
  outline: Str,
  width: F64,
  color: Int,
) {
  water = water_at(frame, root.y)
  lit = rgb(color).lit_by(frame.scene.lighting_at(root).total())
  pen.save()
  pen.translate(root.x, root.y)
  pen.rotate(root.x.sign() * -0.3 + (frame.seconds * 0.8 + root.x).sin() * 0.07)
  pen.stroke_style = lit.through(water).toward(water, 0.25).css()
  pen.line_width = width
  pen.stroke(Path2D(outline))
  pen.restore()
}

fn paint_floor(pen: CanvasRenderingContext2D, frame: Frame) {
  for x in [-190.0, 165.0] { paint_vent(pen, frame, x) }
  for x in [-245.0, -135.0, 118.0, 215.0] {
    root = Point { x, y: mud_y }
    paint_growth(pen, frame, root, "M-8 6l-6-42M0 6v-56M8 6l5-38", 4.5, 0xf0e8d8)
    paint_growth(pen, frame, root, "M-14-36l-2-11M0-50v-12M13-32l2-10", 6.0, 0xff2d3c)
  }

  pen.begin_path()
  for step in -30..=30 { pen.line_to(step * 40, mud_y - scatter(step, 40) * 6.0) }
  pen.line_to(1200, mud_y + frame.height)
  pen.line_to(-1200, mud_y + frame.height)
  fill_rock(pen, frame, rgb(0xb89c78))
}

// A hot vent, whose embers show even with the lamp off.
fn paint_vent(pen: CanvasRenderingContext2D, frame: Frame, x: F64) {
  for i in 0..16 {
    age = (frame.seconds * 0.09 + F64(i) / 16.0).floor_mod(1.0)
    smoke = rgb(0xff7a30).toward(rgb(0x3a4258), ramp(age, 0.0, 0.3))
    pen.fill_style = smoke.css(opacity: 0.3 * (1.0 - age))
    fill_circle(
      pen,
      x + (scatter(i, 41) - 0.5) * age * 90.0,
      mud_y - 118.0 - age * 240.0,
      7.0 + age * 30.0,
    )
  }

  pen.begin_path()
  for (right, up) in [
    (-44, 0), (-24, 38), (-20, 76), (-10, 122), (11, 120), (15, 84), (27, 50), (42, 0),
  ] {
    pen.line_to(x + F64(right), mud_y - F64(up))
  }

  fill_rock(pen, frame, rgb(0xd0a080))
}
