// How much of each color is left after light has passed through water.
import ./clock { Minute, dawn_start, dusk_end, twilight_length }
import ./column { Depth }

pub const brightest = 1000
pub const moonlight = 500

// Brightness is counted as an eye feels it, so each stretch of water takes off the same amount.
// At 0 there is no light at all.
pub type Level = Int where 0 <= it <= brightest

// The sky's light loses `sky_loss` in each meter of depth, and the lamp's loses `lamp_loss` in each
// drawn unit of distance.
pub table Color | sky_loss: Int | lamp_loss: Int {
  red           | 10            | 4
  green         | 3             | 3
  blue          | 1             | 2
}

pub type Lamp = white | red | off

pub data Light { red: Level, green: Level, blue: Level }

pub fn Light.level(self, color: Color) -> Level {
  match color {
    :red => @red
    :green => @green
    :blue => @blue
  }
}

pub fn Light.brightness(self) -> Level { max(@red, max(@green, @blue)) }

// Where two lights fall together, an eye notices only the stronger in each color.
pub fn Light.mixed_with(self, other: Light) -> Light {
  Light { red: max(@red, other.red), green: max(@green, other.green), blue: max(@blue, other.blue) }
}

// The brightness at the surface, from the sun or the moon.
pub fn sky_level(minute: Minute) -> Level {
  // It's full for four hours on each side of noon, and falls evenly to half in the next four.
  spec from_noon = (minute - 720).abs()
  claim if from_noon <= 240 { result == 1000 }
  claim if 240 <= from_noon <= 480 { result == 500 + (480 - from_noon) * 25 / 12 }
  claim if from_noon >= 480 { result == 500 }

  into_day = min(minute - dawn_start, dusk_end - minute).clamp(0, twilight_length)
  moonlight + (brightest - moonlight) * into_day / twilight_length
}

pub fn skylight(depth: Depth, minute: Minute) -> Light {
  // Red goes first, then green, then blue.
  claim result.red <= result.green <= result.blue

  level = sky_level(minute)
  Light {
    red: max(0, level - depth * Color.red.sky_loss),
    green: max(0, level - depth * Color.green.sky_loss),
    blue: max(0, level - depth * Color.blue.sky_loss),
  }
}

pub proof fn deeper_is_never_brighter(shallow: Depth, deep: Depth, minute: Minute, color: Color) {
  require shallow <= deep
  claim skylight(deep, minute).level(color) <= skylight(shallow, minute).level(color)
}

// Water that took all three colors at once would keep the claims above too.
pub proof fn the_colors_run_out_in_turn(minute: Minute) {
  claim 0 < sky_reach(:red, minute) < sky_reach(:green, minute) < sky_reach(:blue, minute)
}

// The first depth at which none of this color is left from the sky.
pub fn sky_reach(color: Color, minute: Minute) -> Depth {
  claim every depth: Depth {
    (skylight(depth, minute).level(color) > 0) == (depth < result)
  }

  sky_level(minute).ceil_div(color.sky_loss)
}

pub table shines(lamp: Lamp, color: Color) -> Bool {
  :white | _    => true
  :red   | :red => true
  _      | _    => false
}

pub fn lamplight(lamp: Lamp, distance: Size) -> Light {
  Light {
    red: lamp_level(lamp, :red, distance),
    green: lamp_level(lamp, :green, distance),
    blue: lamp_level(lamp, :blue, distance),
  }
}

fn lamp_level(lamp: Lamp, color: Color, distance: Size) -> Level {
  if shines(lamp, color) { max(0, brightest - distance * color.lamp_loss) } else { 0 }
}
