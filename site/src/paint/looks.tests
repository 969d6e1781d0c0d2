import ../art/gallery { drawing_of }
import ../rules/light { Lamp, lamplight, skylight }
import ../rules/senses { is_visible }

const noon = 12 * 60

// How far the animal's plainest part is from a mere shadow in the same water, out of 255.
fn contrast(species: Species, look: Look) -> F64 {
  shadow = rgb(0).through(look.water)
  var most = 0.0
  for part in drawing_of(species).parts {
    gap = look.color_of(part.color) - shadow
    most = max(max(most, gap.red), max(gap.green, gap.blue))
  }

  most
}

test "an animal that the rules call visible is painted brightly enough to see" {
  (species, lamp) = (each(Species.all), each(Lamp.all))
  for depth in 0..=1100 by 25 {
    lighting = Lighting { sky: skylight(depth, noon), lamp: lamplight(lamp, 140) }
    look = Look(species, lighting)
    if is_visible(species, lighting) { expect look.glow == 1.0 or contrast(species, look) > 60.0 }
  }
}

test "in the deep, an animal in the ring that the rules call hidden is only a shadow" {
  (species, lamp) = (each(Species.all), each(Lamp.all))
  lighting = Lighting { sky: skylight(2000, noon), lamp: lamplight(lamp, each(0, 140)) }
  look = Look(species, lighting)
  if not is_visible(species, lighting) {
    expect look.glow == 0.0 and contrast(species, look) == 0.0
  }
}
