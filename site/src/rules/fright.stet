// Who bolts: those that the lamp scares, and those that catch the fright from a neighbor.
import ./animal { Animal }
import ./light { Color }
import ./point { distance }
import ./scene { Scene }
import ./senses { is_startled }
import ./species { bolts_together, sees }

const neighbor_distance = 100

// Says of each animal whether it bolts now. Who was bolting a moment ago has no say, so two
// neighbors can't keep setting each other off.
pub fn who_bolts(animals: [Animal], scene: Scene) -> List<Bool> {
  claim result.size == animals.size
  claim only_lamp_and_neighbors_scare(result, animals, scene)
  claim no_school_frightens_itself(result, animals, scene)

  // All that the lamp scares do bolt, and they set off all the neighbors that they can.
  claim every i, animal in animals { result[i] or not lamp_scares(animal, scene) }
  claim every i in 0..animals.size { not result[i] or has_passed_it_on(i, result, animals, scene) }

  var bolts = animals.map(animal => is_scared_by_lamp(animal, scene))
  schooling = schooling_in_the_light(animals, scene)
  var yet_to_pass_it_on = schooling.filter(index => bolts[index])
  while yet_to_pass_it_on.pop() is some(source) {
    invariant bolts.size == animals.size
    invariant every i in yet_to_pass_it_on { schooling.has(i) and bolts[i] }
    invariant only_lamp_and_neighbors_scare(bolts, animals, scene)
    invariant no_school_frightens_itself(bolts, animals, scene)
    invariant every i, animal in animals { bolts[i] or not lamp_scares(animal, scene) }
    invariant every i in 0..animals.size {
      not bolts[i] or yet_to_pass_it_on.has(i) or has_passed_it_on(i, bolts, animals, scene)
    }

    caught = schooling.filter(it => not bolts[it] and are_neighbors(animals[source], animals[it]))
    spec before = bolts
    for done, index in caught {
      invariant bolts.size == animals.size
      invariant every i in 0..animals.size { bolts[i] == (before[i] or caught[..done].has(i)) }

      bolts[index] = true
    }

    yet_to_pass_it_on.extend(caught)
  }

  bolts
}

// The places in the list of those that can catch a fright, or pass one on.
fn schooling_in_the_light(animals: [Animal], scene: Scene) -> List<Size> {
  claim every index in result { index < animals.size }
  claim every i, animal in animals {
    result.has(i) == (animal.species is :krill | :lanternfish and can_see_lamp(animal, scene))
  }

  var found = List<Size>()
  for index, animal in animals {
    invariant every i in found { i < index }

    if bolts_together(animal.species) and notices_lamp(animal, scene) { found.push(index) }
  }

  found
}

fn is_scared_by_lamp(animal: Animal, scene: Scene) -> Bool {
  claim result == lamp_scares(animal, scene)

  is_startled(animal.species, scene.lighting_at(animal.position))
}

fn notices_lamp(animal: Animal, scene: Scene) -> Bool {
  claim result == can_see_lamp(animal, scene)

  reaching = scene.lighting_at(animal.position).lamp
  Color.all.any(color => reaching.level(color) > 0 and sees(animal.species.eyes, color))
}

fn are_neighbors(one: Animal, other: Animal) -> Bool {
  one.species == other.species and distance(one.position, other.position) <= neighbor_distance
}

// Each that bolts can see the lamp, and is scared by it or has a bolting neighbor to set it off.
spec fn only_lamp_and_neighbors_scare(bolts: [Bool], animals: [Animal], scene: Scene) -> Bool {
  every i, animal in animals {
    if bolts[i] {
      can_see_lamp(animal, scene)
        and (lamp_scares(animal, scene)
          or any j, other in animals { j != i and bolts[j] and sets_off(other, animal, scene) })
    }
  }
}

// Two neighbors that set each other off would keep that rule, but not these.
spec fn no_school_frightens_itself(bolts: [Bool], animals: [Animal], scene: Scene) -> Bool {
  is_some_scared = every i, animal in animals {
    if bolts[i] {
      any other in animals {
        other.species == animal.species and lamp_scares(other, scene)
      }
    }
  }

  is_some_scared and every group: Set<Size> {
    if is_left_in_peace(group, animals, scene) {
      every i in 0..animals.size { not (group.has(i) and bolts[i]) }
    }
  }
}

// The lamp scares none of those at these places in the list, and no outsider could set one off.
spec fn is_left_in_peace(group: Set<Size>, animals: [Animal], scene: Scene) -> Bool {
  every i, animal in animals {
    if group.has(i) {
      not lamp_scares(animal, scene)
        and every j, other in animals { group.has(j) or not sets_off(other, animal, scene) }
    }
  }
}

spec fn has_passed_it_on(index: Int, bolts: [Bool], animals: [Animal], scene: Scene) -> Bool {
  every i, other in animals { bolts[i] or not sets_off(animals[index], other, scene) }
}

spec fn sets_off(bolting: Animal, other: Animal, scene: Scene) -> Bool {
  bolting.species is :krill | :lanternfish
    and other.species == bolting.species
    and distance(bolting.position, other.position) <= 100
    and can_see_lamp(other, scene)
}

pub spec fn lamp_scares(animal: Animal, scene: Scene) -> Bool {
  opaque

  claim if result { can_see_lamp(animal, scene) }

  is_startled(animal.species, scene.lighting_at(animal.position))
}

pub spec fn can_see_lamp(animal: Animal, scene: Scene) -> Bool {
  opaque

  // This is what that comes to, worded without the light's levels or `sees`.
  spec gap = distance(scene.submarine, animal.position)
  claim result == match scene.lamp {
    :white => animal.species.eyes != :blind and gap < 500
    :red => animal.species.eyes == :all_colors and gap < 250
    :off => false
  }

  reaching = scene.lighting_at(animal.position).lamp
  any color: Color {
    reaching.level(color) > 0 and sees(animal.species.eyes, color)
  }
}
