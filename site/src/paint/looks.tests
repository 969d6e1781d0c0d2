import ../art/gallery { drawing_of }
import ../rules/clock { Minute }
import ../rules/column { Depth }
import ../rules/light { Lamp, lamplight, skylight }
import ../rules/senses { is_visible }
import ../rules/samples { noon }

// How far the animal's plainest part is from a mere shadow in the same water, out of 255.
fn contrast(species: Species, look: Look) -> F64 {
  shadow = rgb(0).through(look.water)
  var most = 0.0
  for part in drawing_of(species).parts {
    gap = look.color_of(part.color) - shadow
    most = max(max(most, gap.red), max(gap.green, gap.blue))
  }

  most
}

// The white of an eye is enough for `contrast`, so this counts only the parts that are filled in.
fn body_contrast(species: Species, look: Look) -> F64 {
  shadow = rgb(0).through(look.water)
  var most = 0.0
  for part in drawing_of(species).parts {
    if part.ink is not :fill { continue }
    gap = (look.color_of(part.color) - shadow) * part.opacity
    most = max(max(most, gap.red), max(gap.green, gap.blue))
  }

  most
}

fn shows_if_it_counts(
  species: Species,
  lamp: Lamp,
  minute: Minute,
  depth: Depth,
  gap: Size,
) -> Bool {
  lighting = Lighting { sky: skylight(depth, minute), lamp: lamplight(lamp, gap) }
  if not is_visible(species, lighting) { return true }
  look = Look(species, lighting)
  look.glow == 1.0 or (contrast(species, look) > 60.0 and body_contrast(species, look) > 45.0)
}

// These steps land on the dimmest light that counts, for each sky from night to full day.
test "an animal that the rules call visible is painted brightly enough to see" {
  (species, lamp) = (each(Species.all), each(Lamp.all))
  for minute in 4 * 60..=8 * 60 by 24 {
    for depth in 0..=1100 by 5 {
      for gap in [0, 70, 140] { expect shows_if_it_counts(species, lamp, minute, depth, gap) }
    }
  }
}

// Any deeper is as dark as this.
type LitDepth = Depth where it <= 1000
type GapInRing = Size where it <= 140

test "so is one at any minute and depth, anywhere in the ring" (
  minute: Minute,
  depth: LitDepth,
  gap: GapInRing,
) {
  for species in Species.all {
    for lamp in Lamp.all { expect shows_if_it_counts(species, lamp, minute, depth, gap) }
  }
}

test "each of an animal's own lights is bright in some color" {
  for part in drawing_of(each(Species.all.filter(it => it.glows))).parts {
    color = rgb(part.color)
    if part.ink is :glow(_) { expect max(color.red, max(color.green, color.blue)) > 200.0 }
  }
}

test "in the deep, an animal in the ring that the rules call hidden is only a shadow" {
  (species, lamp) = (each(Species.all), each(Lamp.all))
  lighting = Lighting { sky: skylight(2000, noon), lamp: lamplight(lamp, each(0, 140)) }
  look = Look(species, lighting)
  if not is_visible(species, lighting) {
    expect look.glow == 0.0 and contrast(species, look) == 0.0
  }
}
