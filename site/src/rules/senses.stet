// What an animal makes of the light that falls on it, and whether the diver can make the animal
// out.
import ./light { Color, Lamp, Light, lamplight }
import ./species { Species, reflects, sees }

// An animal shows clearly in light that's at least this bright.
pub const clear_level = 300

// This is above `clear_level`, so that the diver gets a glimpse of an animal before it bolts.
const startling_level = 400

// Light that's this bright drowns an animal's own glow.
pub const drowning_level = 650

// The lamp dazzles the diver as well, so it drowns a glow much sooner than the sky does.
pub const dazzling_level = 350

// The light that reaches one place.
pub data Lighting { sky: Light, lamp: Light }

pub fn Lighting.total(self) -> Light { @sky.mixed_with(@lamp) }

// A shy animal bolts when the lamp is bright, and outshines the sky, in a color that it can see.
pub fn is_startled(species: Species, lighting: Lighting) -> Bool {
  spec sky = lighting.sky
  spec lamp = lighting.lamp
  spec red_glares = lamp.red > max(399, sky.red)
  spec others_glare = lamp.green > max(399, sky.green) or lamp.blue > max(399, sky.blue)
  claim result
    == (species.is_shy and match species.eyes {
      :blind => false
      :red_blind => others_glare
      :all_colors => red_glares or others_glare
    })

  species.is_shy and Color.all.any(color => {
    level = lighting.lamp.level(color)
    sees(species.eyes, color) and level >= startling_level and level > lighting.sky.level(color)
  })
}

pub fn is_lit(species: Species, lighting: Lighting) -> Bool {
  light = lighting.total()
  Color.all.any(color => reflects(species.skin, color) and light.level(color) >= clear_level)
}

pub fn shows_glow(species: Species, lighting: Lighting) -> Bool {
  species.glows
    and lighting.sky.brightness() < drowning_level
    and lighting.lamp.brightness() < dazzling_level
}

pub fn is_visible(species: Species, lighting: Lighting) -> Bool {
  // In the pitch dark, only a glow can be seen.
  claim if lighting.total().brightness() == 0 { result == species.glows }

  // Otherwise it takes enough light in a color of its skin, or a glow that nothing drowns.
  spec sky = lighting.sky
  spec lamp = lighting.lamp
  spec has_red = max(sky.red, lamp.red) >= 300
  spec has_others = max(sky.green, lamp.green) >= 300 or max(sky.blue, lamp.blue) >= 300
  spec is_dim =
    max(sky.red, max(sky.green, sky.blue)) < 650 and max(lamp.red, max(lamp.green, lamp.blue)) < 350
  claim result
    == ((species.glows and is_dim) or match species.skin {
      :pale => has_red or has_others
      :red => has_red
      :blue => has_others
      :glass => false
    })

  is_lit(species, lighting) or shows_glow(species, lighting)
}

// These are the promises that a diver plans by, worded without `sees` or the levels above.
pub proof fn a_careful_diver_scares_nothing(
  species: Species,
  sky: Light,
  lamp: Lamp,
  distance: Size,
) {
  spec bolts = is_startled(species, Lighting { sky, lamp: lamplight(lamp, distance) })
  claim if lamp == :off { not bolts }
  claim if lamp == :red and species.eyes != :all_colors { not bolts }
  claim if species.eyes == :blind or not species.is_shy { not bolts }
  claim if distance > 300 { not bolts }
}

// An ocean in which nothing ever fled would keep those promises too.
pub proof fn a_white_lamp_scares_the_shy(species: Species, sky: Light, distance: Size) {
  require species.is_shy and sky.brightness() < 400 and distance <= 300
  claim is_startled(species, Lighting { sky, lamp: lamplight(:white, distance) })
}
