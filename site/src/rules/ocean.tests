import ./column { depth_at, floor_y }
import ./light { Lamp }
import ./point { distance }
import ./chart { animal_at }
import ./dive { frame_rates }

const noon = 12 * 60

fn run(edit ocean: Ocean, scene: Scene, seconds: Int, rate: Int) {
  for _ in 0..seconds * rate { ocean.advance(scene, 1.0 / F64(rate)) }
}

fn mean_depth(ocean: Ocean, species: Species) -> Int {
  members = ocean.animals.filter(animal => animal.species == species)
  members.sum(animal => Int(depth_at(animal.position.y))) / members.size
}

// How many are still close after the lamp has hung in their layer for three seconds.
fn count_that_stay(species: Species, lamp: Lamp, rate: Int) -> Size {
  var ocean = Ocean(noon)
  submarine = Point { y: y_at(layer_depth(species, noon)) }
  run(edit ocean, Scene { minute: noon, lamp, submarine }, 3, rate)
  ocean.animals.count(it => it.species == species and distance(it.position, submarine) < 250)
}

test "a white lamp clears the water of lanternfish, and a red one doesn't" {
  rate = each(frame_rates)
  expect count_that_stay(:lanternfish, :white, rate) == 0
  expect count_that_stay(:lanternfish, :off, rate) > 5
  expect count_that_stay(:lanternfish, :red, rate) == count_that_stay(:lanternfish, :off, rate)
}

test "a startled animal swims straight out of the glare, and calms down there" {
  (species, rate) = (each(Species.all.filter(it => it.is_shy)), each(frame_rates))
  for (x, y) in [(50.0, 0.0), (-50.0, 0.0), (0.0, 50.0), (0.0, -50.0)] {
    var animal = animal_at(species, 2000)
    scene = Scene { minute: noon, lamp: :white, submarine: Point { x, y: y_at(2000) + y } }
    for _ in 0..rate * 8 / 5 { animal = moved(animal, y_at(2000), scene, 1.0 / F64(rate)) }
    opposite = Point { x: -7.0 * x, y: y_at(2000) - 7.0 * y }
    expect not animal.is_fleeing and distance(animal.position, opposite) < 50
  }
}

test "a whole layer rises when night comes, and sinks again by day" {
  rate = each(frame_rates)
  var ocean = Ocean(noon)
  run(edit ocean, Scene { minute: 0, lamp: :off, submarine: Point {} }, 5, rate)
  expect 165 <= mean_depth(ocean, :squid) <= 175
  run(edit ocean, Scene { minute: noon, lamp: :off, submarine: Point {} }, 5, rate)
  expect 660 <= mean_depth(ocean, :squid) <= 680
}

fn is_in_its_layer(animal: Animal, minute: Minute) -> Bool {
  middle = y_at(layer_depth(animal.species, minute))
  (animal.position.y - middle).abs() <= gait(animal.species).spread + 1.0
}

test "every animal starts in its layer, and is back in it five seconds after the clock is set" (
  from: Minute,
  to: Minute,
) {
  var ocean = Ocean(from)
  expect ocean.animals.all(it => is_in_its_layer(it, from))
  run(edit ocean, Scene { minute: to, lamp: :off, submarine: Point {} }, 5, 10)
  expect ocean.animals.all(it => is_in_its_layer(it, to))
}

test "no animal is lost or leaves the water, however it's chased" (
  visits: [(Minute, Lamp, Species); 3],
) {
  var ocean = Ocean(noon)
  for (minute, lamp, species) in visits {
    scene = Scene { minute, lamp, submarine: Point { y: y_at(layer_depth(species, minute)) } }
    for _ in 0..3 { ocean.advance(scene, 2.0) }
  }

  expect Species.all.all(species => count_of(ocean.animals, species) == species.head_count)
  expect ocean.animals.all(it => it.position.x.abs() <= 1100.0 and 0.0 < it.position.y <= floor_y)
}
