// All the animals, and the two rules that they keep.
import random
import ./animal { Animal, gait, ocean_width }
import ./clock { Minute }
import ./column { y_at }
import ./fright { can_see_lamp, lamp_scares, who_bolts }
import ./migration { layer_depth }
import ./point { Point }
import ./scene { Scene }
import ./species { Species }

pub type Ocean { pub readonly animals: List<Animal> }
  // Migration moves animals without changing any species' head count, and so does all else.
  claim every species: Species { count_of(@animals, species) == species.head_count }

fn count_of(animals: [Animal], species: Species) -> Size {
  animals.count(animal => animal.species == species)
}

// Each animal starts in its layer for this time of day.
pub fn Ocean.new(minute: Minute) -> Ocean {
  var animals = List<Animal>()
  for done, species in Species.all {
    invariant every other: Species {
      count_of(animals, other) == if Int(other) < done { other.head_count } else { 0 }
    }

    spec earlier = animals
    for number in 0..species.head_count {
      invariant every other: Species {
        count_of(animals, other)
          == count_of(earlier, other) + (if other == species { number } else { 0 })
      }

      animals.push(hatch(species, number, minute))
    }
  }

  Ocean { animals }
}

pub fn Ocean.advance(edit self, scene: Scene, seconds: F64) {
  // An animal flees only from light that reaches it in a color it can see.
  claim @animals.size == old @animals.size
  claim every i, before in old @animals {
    if @animals[i].is_fleeing { can_see_lamp(before, scene) }
  }

  // Only the lamp itself scares the other species, and a school is calm once it scares none of
  // them.
  claim every i, before in old @animals {
    if before.species is not :krill | :lanternfish {
      @animals[i].is_fleeing == lamp_scares(before, scene)
    }
  }

  claim every i, before in old @animals {
    if @animals[i].is_fleeing {
      any other in old @animals {
        other.species == before.species and lamp_scares(other, scene)
      }
    }
  }

  // Each takes one step toward its own species' layer for this minute, and nothing else moves it.
  claim every i, before in old @animals {
    layer_y = y_at(layer_depth(before.species, scene.minute))
    is_bolting = who_bolts(old @animals, scene)[i]
    identical(@animals[i], moved(before, layer_y, scene, seconds, is_bolting))
  }

  layers = Species.all.map(species => y_at(layer_depth(species, scene.minute)))
  bolts = who_bolts(@animals, scene)
  for i, edit animal in @animals {
    animal = moved(animal, layers[Int(animal.species)], scene, seconds, bolts[i])
  }
}

fn moved(animal: Animal, layer_y: F64, scene: Scene, seconds: F64, is_bolting: Bool) -> Animal {
  claim result.species == animal.species and result.is_fleeing == is_bolting

  var next = animal
  next.migrate(layer_y, seconds)
  if is_bolting { next.flee(scene.submarine, seconds) } else { next.wander(seconds) }
  next
}

// `is_fleeing` is only a label, so this says the same of the motion itself. An animal that can't
// see the lamp moves exactly as it would if the lamp were off and the submarine somewhere else,
// whatever its neighbors do.
pub proof fn an_unseen_lamp_moves_nothing(
  animals: [Animal],
  index: Size,
  layer_y: F64,
  scene: Scene,
  elsewhere: Point,
  seconds: F64,
) {
  require index < animals.size and not can_see_lamp(animals[index], scene)

  spec unlit = Scene { ..scene, lamp: :off, submarine: elsewhere }
  claim identical(
    moved(animals[index], layer_y, scene, seconds, who_bolts(animals, scene)[index]),
    moved(animals[index], layer_y, unlit, seconds, who_bolts(animals, unlit)[index]),
  )
}

// Schools are spaced evenly across the ocean, so that even a narrow screen has some in view.
fn hatch(species: Species, number: Int, minute: Minute) -> Animal {
  claim result.species == species

  var dice = random.new(u64(Int(species) * 1000 + number))
  habits = gait(species)
  school = number / habits.school_size
  school_count = species.head_count.ceil_div(habits.school_size)
  middle = ((F64(school) + 0.5) / F64(school_count) - 0.5) * ocean_width
  heading = if (school + Int(species)) % 3 == 0 { -1.0 } else { 1.0 }
  cruise = heading * habits.speed * (0.85 + F64(school * 7 % 10) * 0.03)
  lane = (dice.float() * 2.0 - 1.0) * habits.spread
  layer_y = y_at(layer_depth(species, minute))
  position = Point { x: middle + (dice.float() - 0.5) * 200.0, y: layer_y + lane }
  Animal {
    species,
    position,
    velocity: Point { x: cruise },
    cruise,
    layer_y,
    lane,
    quirk: dice.float(),
  }
}
