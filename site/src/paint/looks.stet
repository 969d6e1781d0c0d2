// How an animal looks in the light that falls on it. The rules only say whether it can be seen, and
// this fades smoothly across the same thresholds.
import ../rules/light { Color, Level, Light }
import ../rules/senses { Lighting, dazzling_level, drowning_level, is_visible }
import ../rules/species { Species, reflects }
import ./colors { Rgb, ramp, rgb, water_color }

// `glow` runs from 0, when the animal's own lights don't show, to 1.
pub data Look { reflected: Light, water: Rgb, glow: F64 }

pub fn Look.new(species: Species, lighting: Lighting) -> Look {
  // In any light, an animal that counts has its lights full on, or a good share of light on it.
  claim if is_visible(species, lighting) {
    result.glow == 1.0 or result.reflected.brightness() >= 300
  }

  light = lighting.total()
  reflected = Light {
    red: reflected_level(species, light, :red),
    green: reflected_level(species, light, :green),
    blue: reflected_level(species, light, :blue),
  }

  Look {
    reflected,
    water: water_color(lighting.sky),
    glow: if species.glows { glow_strength(lighting) } else { 0.0 },
  }
}

pub fn Look.color_of(self, true_color: Int) -> Rgb {
  color = rgb(true_color)
  color.lit_by(@reflected).through(@water) + color * (0.2 * @glow)
}

// A red or a blue animal has markings in other colors, which show only as well as its skin does.
fn reflected_level(species: Species, light: Light, color: Color) -> Level {
  claim if reflects(species.skin, color) { result == light.level(color) }

  var on_skin: Level = 0
  for other in Color.all {
    if reflects(species.skin, other) { on_skin = max(on_skin, light.level(other)) }
  }

  min(light.level(color), on_skin)
}

fn glow_strength(lighting: Lighting) -> F64 {
  claim if lighting.sky.brightness() < 650 and lighting.lamp.brightness() < 350 { result == 1.0 }

  ramp(F64(lighting.sky.brightness() - drowning_level), 120.0, 0.0)
    * ramp(F64(lighting.lamp.brightness() - dazzling_level), 80.0, 0.0)
}
