import random
import ./clock { Minute }
import ./column { y_at }
import ./light { Lamp }
import ./migration { layer_depth }
import ./point { Point }
import ./species { Species }
import ./ocean { Ocean }
import ./samples { Across, animal_at }

const in_the_dark = Scene { minute: 0, lamp: :white, submarine: Point { y: y_at(2000) } }

fn placed(species: Species, x: F64, below: F64 = 0.0) -> Animal {
  Animal { ..animal_at(species, 2000), position: Point { x, y: y_at(2000) + below } }
}

test "a neighbor is up to 100 units away, in any direction" {
  scared = placed(:krill, 300.0)
  for (x, below) in [(400.0, 0.0), (360.0, 80.0), (300.0, -100.0)] {
    expect who_bolts([scared, placed(:krill, x, below)], in_the_dark) == [true, true]
  }

  for (x, below) in [(401.0, 0.0), (380.0, 80.0), (300.0, -101.0)] {
    expect who_bolts([scared, placed(:krill, x, below)], in_the_dark) == [true, false]
  }
}

test "only krill and lanternfish catch a fright, and only from their own species" {
  (first, second) = (each(Species.all), each(Species.all))
  expect who_bolts([placed(first, 250.0), placed(second, 330.0)], in_the_dark)[1]
    == (first == second and first.label is "Spark krill" | "Penny lanternfish")
}

test "a fright stops where the lamp's light runs out" {
  school = [570.0, 500.0, 499.0, 480.0, 390.0, 300.0].map(x => placed(:lanternfish, x))
  expect who_bolts(school, in_the_dark) == [false, false, true, true, true, true]
}

// README.md's rule for a school, done plainly: go over every pair, until nobody else is set off.
fn slow_model(animals: [Animal], scene: Scene) -> List<Bool> {
  var bolts = animals.map(it => is_startled(it.species, scene.lighting_at(it.position)))
  loop {
    before = bolts
    for i, one in animals {
      if not before[i] or one.species is not :krill | :lanternfish { continue }
      for j, other in animals {
        if other.species == one.species
            and distance(one.position, other.position) <= 100
            and scene.lamp == :white
            and distance(scene.submarine, other.position) < 500 {
          bolts[j] = true
        }
      }
    }

    if bolts == before { return bolts }
  }
}

test "in a mixed crowd, the same ones bolt as in a slow model, whoever was bolting before" (
  seed: u64,
  lamp: Lamp,
) {
  var dice = random.new(seed)
  crowd = List.filled_by(dice.below(90), _ => {
    species = [Species.krill, :lanternfish, :hatchet][dice.below(3)]
    animal = placed(species, dice.float() * 500.0 + 150.0, dice.float() * 300.0)
    Animal { ..animal, is_fleeing: dice.below(2) == 0 }
  })

  scene = Scene { ..in_the_dark, lamp }
  expect who_bolts(crowd, scene) == slow_model(crowd, scene)
}

test "among the real schools, the same ones bolt as in a slow model" (minute: Minute, x: Across) {
  animals = Ocean(minute).animals
  for species in [Species.krill, :lanternfish] {
    submarine = Point { x: F64(x), y: y_at(layer_depth(species, minute)) }
    scene = Scene { minute, lamp: :white, submarine }
    expect who_bolts(animals, scene) == slow_model(animals, scene)
  }
}
