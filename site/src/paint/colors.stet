// Turns the rules' levels of light into colors for the screen.
import ../rules/light { Light, brightest }

pub data Rgb { red: F64, green: F64, blue: F64 }
pub Rgb is vector

pub fn rgb(hex: Int) -> Rgb {
  Rgb { red: F64((hex >> 16) & 255), green: F64((hex >> 8) & 255), blue: F64(hex & 255) }
}

pub fn Rgb.css(self, opacity: F64 = 1.0) -> Text {
  "rgb({byte(@red)} {byte(@green)} {byte(@blue)} / {opacity.clamp(0.0, 1.0).to_fixed(3)})"
}

fn byte(amount: F64) -> Int { amount.round().to_int_clamped(0, 255) }

pub fn Rgb.toward(self, other: Rgb, share: F64) -> Rgb { self + (other - self) * share }

// How far `value` is along the way from `from` to `to`, as a number from 0 to 1.
pub fn ramp(value: F64, from: F64, to: F64) -> F64 {
  ((value - from) / (to - from)).clamp(0.0, 1.0)
}

pub fn water_color(light: Light) -> Rgb {
  share = shares(light, full: brightest)
  Rgb {
    red: 2.0 + 40.0 * share.red.pow(1.6),
    green: 4.0 + 148.0 * share.green.pow(1.9) + 38.0 * share.blue * share.blue,
    blue: 12.0 + 196.0 * share.blue.pow(1.6),
  }
}

// The light that a color sends back. A screen's pure blue and pure red are too dark to show detail,
// so each spills a little into the other two.
pub fn Rgb.lit_by(self, light: Light) -> Rgb {
  share = shares(light, full: 720)
  (red, green, blue) = (@red * share.red, @green * share.green, @blue * share.blue)
  Rgb {
    red: max(red, blue * 0.14),
    green: max(green, max(blue * 0.52, red * 0.24)),
    blue: max(blue, red * 0.2),
  }
}

// A thing in the water is never quite black, since there's lit water in front of it.
pub fn Rgb.through(self, water: Rgb) -> Rgb {
  haze = water * 0.5
  Rgb { red: max(@red, haze.red), green: max(@green, haze.green), blue: max(@blue, haze.blue) }
}

pub fn shares(light: Light, full: Int = brightest) -> Rgb {
  Rgb {
    red: ramp(F64(light.red), 0.0, F64(full)),
    green: ramp(F64(light.green), 0.0, F64(full)),
    blue: ramp(F64(light.blue), 0.0, F64(full)),
  }
}
