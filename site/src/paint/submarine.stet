// The submarine, and the pool of light from its lamp.
import browser
import ../art/gallery { drawing_of }
import ../rules/animal { Animal }
import ../rules/light { Lamp }
import ../rules/point { Point }
import ./colors { Rgb, ramp, rgb, shares }
import ./frame { Frame, scatter }
import ./water { fill_circle }

// Blue goes furthest from the lamp, and this is where it runs out.
const pool_radius = 500.0

// The three stripes show which colors are left.
const hull = [
  ("M-30-4l-13-13h-5v34h5l13-13zM-20 20h4v6h28v-6h4v6h8v3h-50v-3h6z", 0xe08a2a),
  ("M-12-18l2-11h18l4 11z", 0xf2a93b),
  ("M-40 0q4-21 40-21q36 0 38 21q-2 21-38 21q-36 0-40-21z", 0xffd460),
  ("M-31-13l5-3v32l-5-3z", 0xff1010),
  ("M-24-17l5-1.7v37.4l-5-1.7z", 0x00e040),
  ("M-17-19.2l5-1v40.4l-5-1z", 0x1060ff),
  ("M-1 0a15 15 0 1 0 30 0a15 15 0 1 0-30 0z", 0xb87420),
]

const hull_edge =
  "M-37-10l-6-7h-5v34h5l6-7q10 11 37 11q36 0 38-21q-2-19-27-20.6l-3-8.4h-18l-2 8.6q-18 2-25 10.4z"

// The cabin has a night light of its own, so the diver shows at any depth.
const diver = [
  ("M2 0a12 12 0 1 0 24 0a12 12 0 1 0-24 0z", 0x9fd3dc),
  ("M6 1a8 8 0 1 1 16 0l2 5h-20z", 0x3a2218),
  ("M8 1q6 0 9-4q1 3 3.5 4a6.3 7 0 1 1-12.5 0z", 0xc98d62),
  ("M11.5 2h1.6v2h-1.6zM16.5 2h1.6v2h-1.6zM12.5 6h4.4q-2.2 2.4-4.4 0z", 0x2a160e),
]

table bulb_color(lamp: Lamp) -> Int {
  :white => 0xffffff
  :red   => 0xff6a55
  :off   => 0x35445a
}

// What the lamp adds to the sky's light, as it shows on something of this color.
pub fn lamp_gradient(pen: CanvasRenderingContext2D, frame: Frame, color: Rgb) -> CanvasGradient {
  middle = frame.scene.submarine
  pool = pen.create_radial_gradient(middle.x, middle.y, 0, middle.x, middle.y, pool_radius)
  for step in 0..=20 {
    share = F64(step) / 20.0
    lighting = frame.scene.lighting_at(Point { ..middle, x: middle.x + share * pool_radius })
    added = shares(lighting.total()) - shares(lighting.sky)
    shown = Rgb {
      red: color.red * added.red.pow(1.3),
      green: color.green * added.green.pow(1.7),
      blue: color.blue * added.blue.pow(1.9),
    }

    pool.add_color_stop(share, shown.css())
  }

  pool
}

pub fn paint_lamplight(pen: CanvasRenderingContext2D, frame: Frame) {
  if frame.scene.lamp == :off { return }
  pen.save()
  pen.global_composite_operation = :lighter
  pen.fill_style = lamp_gradient(pen, frame, rgb(0x425870))
  fill_circle(pen, frame.scene.submarine.x, frame.scene.submarine.y, pool_radius)
  pen.restore()
}

// From 0, when every animal is clear of the submarine, to 1, when a large one is across it.
pub fn crowding(submarine: Point, animals: [Animal]) -> F64 {
  var most = 0.0
  for animal in animals {
    if (animal.position.y - submarine.y).abs() > 90.0 { continue }
    length = drawing_of(animal.species).length
    across = (animal.position.x - submarine.x).abs() - length * 0.5
    down = (animal.position.y - submarine.y).abs() - min(length * 0.25, 50.0)
    most =
      max(most, min(ramp(across, 55.0, 25.0), ramp(down, 40.0, 15.0)) * ramp(length, 0.0, 70.0))
  }

  most
}

fn enter_submarine(pen: CanvasRenderingContext2D, frame: Frame, faces_left: Bool) {
  place = frame.scene.submarine
  pen.save()
  pen.translate(place.x, place.y + (frame.seconds * 1.4).sin() * 2.0)
  pen.scale(if faces_left { -1.0 } else { 1.0 }, 1)
}

// This goes behind the animals.
pub fn paint_hull(pen: CanvasRenderingContext2D, frame: Frame, faces_left: Bool, crowded: F64) {
  light = frame.scene.lighting_at(frame.scene.submarine).total()

  // In light that doesn't show it as yellow, it would make one blob with an animal, so it darkens.
  shade = 0.8 * crowded * ramp(F64(min(light.red, light.green)), 700.0, 400.0)
  enter_submarine(pen, frame, faces_left)
  if frame.scene.is_underwater() { paint_bubbles(pen, frame) }
  pen.fill_style = rgb(bulb_color(frame.scene.lamp)).css()
  fill_circle(pen, -1.0, -30.0, 7.0)
  for (outline, color) in hull {
    pen.fill_style = (rgb(color).lit_by(light) * 0.88 * (1.0 - shade) + rgb(0x1c222c)).css()
    pen.fill(Path2D(outline))
  }

  pen.restore()
}

// This goes in front of them, so that she always shows, and so does the hull's shape.
pub fn paint_cabin(pen: CanvasRenderingContext2D, frame: Frame, faces_left: Bool, crowded: F64) {
  enter_submarine(pen, frame, faces_left)
  if crowded > 0.0 {
    for (width, color) in [(4.5, 0x050c18), (2.0, 0xcdeef5)] {
      pen.line_width = width
      pen.stroke_style = rgb(color).css(opacity: crowded)
      pen.stroke(Path2D(hull_edge))
    }
  }

  for (outline, color) in diver {
    pen.fill_style = rgb(color).css()
    pen.fill(Path2D(outline))
  }

  pen.restore()
}

fn paint_bubbles(pen: CanvasRenderingContext2D, frame: Frame) {
  for i in 0..6 {
    age = (frame.seconds * 0.5 + F64(i) / 6.0).floor_mod(1.0)
    pen.fill_style = rgb(0xbfe6ff).css(opacity: 0.3 * (1.0 - age))
    fill_circle(
      pen,
      -52.0 - age * (14.0 + scatter(i, 10) * 24.0),
      age * age * -60.0,
      1.5 + scatter(i, 11) * 2.5,
    )
  }
}
