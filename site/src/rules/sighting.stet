// What counts as having seen an animal.
import json { Json }
import ./animal { Animal }
import ./clock { Minute, time_text }
import ./column { Depth, depth_at, depth_text }
import ./light { Lamp, sky_level }
import ./point { distance }
import ./scene { Scene }
import ./senses { is_startled, is_visible }
import ./species { Species, bolts_together }

// The ring that's drawn around the submarine.
pub const ring_radius = 140

// Other files can't build one of these. They get it from `sight`, or from a saved chart.
pub type Sighting {
  pub readonly species: Species,
  pub readonly depth: Depth,
  pub readonly minute: Minute,
}

pub Sighting is Json

pub fn Sighting.where_and_when(self) -> Text { "{depth_text(@depth)}, {time_text(@minute)}" }

// The diver sees nothing from the surface, and has no time to name an animal that her lamp scares.
pub fn is_in_plain_sight(animal: Animal, scene: Scene) -> Bool {
  claim result == can_be_studied(once_calm(animal), scene)

  if not scene.is_underwater() or distance(scene.submarine, animal.position) > ring_radius {
    return false
  }

  lighting = scene.lighting_at(animal.position)
  is_visible(animal.species, lighting) and not is_startled(animal.species, lighting)
}

// She's under water, and the animal is in her ring, showing and calm. This is worded without
// `lighting_at` or senses.stet, so that a slip in those doesn't change it too.
pub spec fn can_be_studied(animal: Animal, scene: Scene) -> Bool {
  gap = distance(scene.submarine, animal.position)
  (depth, sky) = (depth_at(animal.position.y), sky_level(scene.minute))
  depth_at(scene.submarine.y) > 0
    and gap <= 140
    and shows_in_the_ring(animal.species, scene.lamp, sky, depth)
    and not bolts_in_the_ring(animal.species, scene.lamp, sky, depth, gap)
    and not (animal.is_fleeing and animal.species is :krill | :lanternfish)
}

pub spec fn once_calm(animal: Animal) -> Animal { Animal { ..animal, is_fleeing: false } }

spec fn shows_in_the_ring(species: Species, lamp: Lamp, sky: Int, depth: Int) -> Bool {
  is_glowing = species.glows and lamp == :off and sky - depth < 650
  is_glowing or match species.skin {
    :pale => lamp != :off or sky - depth >= 300
    :red => lamp != :off or sky - 10 * depth >= 300
    :blue => lamp == :white or sky - depth >= 300
    :glass => false
  }
}

spec fn bolts_in_the_ring(species: Species, lamp: Lamp, sky: Int, depth: Int, gap: Int) -> Bool {
  if not species.is_shy or species.eyes == :blind or lamp == :off { return false }
  if species.eyes == :all_colors and 1000 - 4 * gap > sky - 10 * depth { return true }
  lamp == :white and (1000 - 3 * gap > sky - 3 * depth or 1000 - 2 * gap > sky - depth)
}

pub spec fn is_true_sighting(sighting: Sighting, animal: Animal, scene: Scene) -> Bool {
  sighting.species == animal.species
    and sighting.depth == depth_at(animal.position.y)
    and sighting.minute == scene.minute
    and can_be_studied(animal, scene)
}

pub fn sight(animal: Animal, scene: Scene) -> Sighting? {
  claim (result is not none) == can_be_studied(animal, scene)
  claim if result is some(sighting) { is_true_sighting(sighting, animal, scene) }

  if not is_in_plain_sight(animal, scene) { return none }

  // The light where it is doesn't show whether it has caught a fright.
  if animal.is_fleeing and bolts_together(animal.species) { return none }
  Sighting { species: animal.species, depth: depth_at(animal.position.y), minute: scene.minute }
}
