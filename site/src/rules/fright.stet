// Who bolts: those that the lamp scares, and those that catch the fright from a neighbor.
import ./animal { Animal }
import ./light { Color }
import ./point { distance }
import ./scene { Scene }
import ./senses { is_startled }
import ./species { Species, bolts_together, sees }

const neighbor_distance = 100

// Says of each animal whether it bolts now. Who was bolting a moment ago has no say, so two
// neighbors can't keep setting each other off.
pub fn who_bolts(animals: [Animal], scene: Scene) -> List<Bool> {
  var bolts = animals.map(animal => is_scared_by_lamp(animal, scene))
  var yet_to_pass_it_on = List<Size>(), open_to_fright = List<Size>()
  for index, animal in animals {
    if not bolts_together(animal.species) { continue }
    if bolts[index] {
      yet_to_pass_it_on.push(index)
    } else if notices_lamp(animal, scene) {
      open_to_fright.push(index)
    }
  }

  while yet_to_pass_it_on.pop() is some(source) {
    for index in open_to_fright {
      if not bolts[index] and are_neighbors(animals[source], animals[index]) {
        bolts[index] = true
        yet_to_pass_it_on.push(index)
      }
    }
  }

  bolts
}

fn is_scared_by_lamp(animal: Animal, scene: Scene) -> Bool {
  is_startled(animal.species, scene.lighting_at(animal.position))
}

fn notices_lamp(animal: Animal, scene: Scene) -> Bool {
  reaching = scene.lighting_at(animal.position).lamp
  Color.all.any(color => reaching.level(color) > 0 and sees(animal.species.eyes, color))
}

fn are_neighbors(one: Animal, other: Animal) -> Bool {
  one.species == other.species and distance(one.position, other.position) <= neighbor_distance
}
