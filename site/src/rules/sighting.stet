// What counts as having seen an animal.
import json { Json }
import ./animal { Animal }
import ./clock { Minute }
import ./column { Depth, depth_at }
import ./point { distance }
import ./scene { Scene }
import ./senses { is_startled, is_visible }
import ./species { Species }

// The ring that's drawn around the submarine.
pub const ring_radius = 140

// Other files can't build one of these. They get it from `sight`, or from a saved chart.
pub type Sighting {
  pub readonly species: Species,
  pub readonly depth: Depth,
  pub readonly minute: Minute,
}

pub Sighting is Json

// The diver sees nothing from the surface, and has no time to name an animal that's bolting.
pub fn is_in_plain_sight(animal: Animal, scene: Scene) -> Bool {
  if not scene.is_underwater() or distance(scene.submarine, animal.position) > ring_radius {
    return false
  }

  lighting = scene.lighting_at(animal.position)
  is_visible(animal.species, lighting) and not is_startled(animal.species, lighting)
}

pub spec fn is_true_sighting(sighting: Sighting, animal: Animal, scene: Scene) -> Bool {
  sighting.species == animal.species
    and sighting.depth == depth_at(animal.position.y)
    and sighting.minute == scene.minute
    and distance(scene.submarine, animal.position) <= ring_radius
    and is_visible(animal.species, scene.lighting_at(animal.position))
}

pub fn sight(animal: Animal, scene: Scene) -> Sighting? {
  claim (result is not none) == is_in_plain_sight(animal, scene)
  claim if result is some(sighting) { is_true_sighting(sighting, animal, scene) }

  if not is_in_plain_sight(animal, scene) { return none }
  Sighting { species: animal.species, depth: depth_at(animal.position.y), minute: scene.minute }
}
