import ./column { depth_at, floor_y }
import ./light { Lamp }
import ./point { distance }

const noon = 12 * 60

fn run(edit ocean: Ocean, scene: Scene, seconds: Int) {
  for _ in 0..seconds * 10 { ocean.advance(scene, 0.1) }
}

fn mean_depth(ocean: Ocean, species: Species) -> Int {
  members = ocean.animals.filter(animal => animal.species == species)
  members.sum(animal => Int(depth_at(animal.position.y))) / members.size
}

// How many are still close after the lamp has hung in their layer for three seconds.
fn count_that_stay(species: Species, lamp: Lamp) -> Size {
  var ocean = Ocean(noon)
  submarine = Point { y: y_at(layer_depth(species, noon)) }
  run(edit ocean, Scene { minute: noon, lamp, submarine }, 3)
  ocean.animals.count(it => it.species == species and distance(it.position, submarine) < 250)
}

test "a white lamp clears the water of lanternfish, and a red one doesn't" {
  expect count_that_stay(:lanternfish, :white) == 0
  expect count_that_stay(:lanternfish, :off) > 5
  expect count_that_stay(:lanternfish, :red) == count_that_stay(:lanternfish, :off)
}

test "a whole layer rises when night comes, and sinks again by day" {
  var ocean = Ocean(noon)
  run(edit ocean, Scene { minute: 0, lamp: :off, submarine: Point {} }, 5)
  expect 165 <= mean_depth(ocean, :squid) <= 175
  run(edit ocean, Scene { minute: noon, lamp: :off, submarine: Point {} }, 5)
  expect 660 <= mean_depth(ocean, :squid) <= 680
}

test "no animal is lost or leaves the water, however it's chased" (
  visits: [(Minute, Lamp, Species); 3],
) {
  var ocean = Ocean(noon)
  for (minute, lamp, species) in visits {
    scene = Scene { minute, lamp, submarine: Point { y: y_at(layer_depth(species, minute)) } }
    for _ in 0..3 { ocean.advance(scene, 2.0) }
  }

  expect Species.all.all(species => count_of(ocean.animals, species) == species.head_count)
  expect ocean.animals.all(it => it.position.x.abs() <= 1100.0 and 0.0 < it.position.y <= floor_y)
}
