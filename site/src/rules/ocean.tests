import ./column { Depth, depth_at, floor_y }
import ./light { Lamp }
import ./point { distance }
import ./samples { animal_at, frame_rates, noon }

fn run(edit ocean: Ocean, scene: Scene, seconds: Int, rate: Int) {
  for _ in 0..seconds * rate { ocean.advance(scene, 1.0 / F64(rate)) }
}

fn mean_depth(ocean: Ocean, species: Species) -> Int {
  members = ocean.animals.filter(animal => animal.species == species)
  members.sum(animal => Int(depth_at(animal.position.y))) / members.size
}

// How many are still close after the lamp has hung in their layer for three seconds.
fn count_that_stay(species: Species, lamp: Lamp, rate: Int) -> Size {
  var ocean = Ocean(noon)
  submarine = Point { y: y_at(layer_depth(species, noon)) }
  run(edit ocean, Scene { minute: noon, lamp, submarine }, 3, rate)
  ocean.animals.count(it => it.species == species and distance(it.position, submarine) < 250)
}

test "a white lamp clears the water of lanternfish, and a red one doesn't" {
  rate = each(frame_rates)
  expect count_that_stay(:lanternfish, :white, rate) == 0
  expect count_that_stay(:lanternfish, :off, rate) > 5
  expect count_that_stay(:lanternfish, :red, rate) == count_that_stay(:lanternfish, :off, rate)
}

test "a startled animal swims straight out of the glare, and calms down there" {
  (species, rate) = (each(Species.all.filter(it => it.is_shy)), each(frame_rates))
  for (x, y) in [(50.0, 0.0), (-50.0, 0.0), (0.0, 50.0), (0.0, -50.0)] {
    var animal = animal_at(species, 2000)
    scene = Scene { minute: noon, lamp: :white, submarine: Point { x, y: y_at(2000) + y } }
    for _ in 0..rate * 8 / 5 {
      animal = moved(animal, y_at(2000), scene, 1.0 / F64(rate), who_bolts([animal], scene)[0])
    }

    opposite = Point { x: -7.0 * x, y: y_at(2000) - 7.0 * y }
    expect not animal.is_fleeing and distance(animal.position, opposite) < 50
  }
}

test "a whole layer rises when night comes, and sinks again by day" {
  rate = each(frame_rates)
  var ocean = Ocean(noon)
  run(edit ocean, Scene { minute: 0, lamp: :off, submarine: Point {} }, 5, rate)
  expect 165 <= mean_depth(ocean, :squid) <= 175
  run(edit ocean, Scene { minute: noon, lamp: :off, submarine: Point {} }, 5, rate)
  expect 660 <= mean_depth(ocean, :squid) <= 680
}

fn is_in_its_layer(animal: Animal, minute: Minute) -> Bool {
  middle = y_at(layer_depth(animal.species, minute))
  (animal.position.y - middle).abs() <= gait(animal.species).spread + 1.0
}

test "every animal starts in its layer, and is back in it five seconds after the clock is set" (
  from: Minute,
  to: Minute,
) {
  var ocean = Ocean(from)
  expect ocean.animals.all(it => is_in_its_layer(it, from))
  run(edit ocean, Scene { minute: to, lamp: :off, submarine: Point {} }, 5, 10)
  expect ocean.animals.all(it => is_in_its_layer(it, to))
}

test "no animal is lost or leaves the water, however it's chased" (
  visits: [(Minute, Lamp, Species); 3],
) {
  var ocean = Ocean(noon)
  for (minute, lamp, species) in visits {
    scene = Scene { minute, lamp, submarine: Point { y: y_at(layer_depth(species, minute)) } }
    for _ in 0..3 { ocean.advance(scene, 2.0) }
  }

  expect Species.all.all(species => count_of(ocean.animals, species) == species.head_count)
  expect ocean.animals.all(it => it.position.x.abs() <= 1100.0 and 0.0 < it.position.y <= floor_y)
}

// The first few animals are level with her at these distances to her right, and swimming away from
// her. They take the places of others of their species, and all the rest are on the floor.
pub fn ocean_with(placed: [(Species, F64)], depth: Depth) -> Ocean {
  var rest = Ocean(noon).animals.map(it => animal_at(it.species, 7000))
  animals = placed.map(((species, x)) => {
    cruise = gait(species).speed.copysign(x)
    position = Point { x, y: y_at(depth) }
    Animal { ..animal_at(species, depth), position, velocity: Point { x: cruise }, cruise }
  })

  for animal in animals {
    _ = rest.remove(rest.find_where(it => it.species == animal.species) else panic("one is left"))
  }

  Ocean { animals: animals + rest }
}

fn white_lamp_at(depth: Depth) -> Scene {
  Scene { minute: noon, lamp: :white, submarine: Point { y: y_at(depth) } }
}

// Whether each one bolts in the white lamp's first second. Those that do must have sped away from
// her, and the others must have cruised on.
fn bolting_at(depth: Depth, placed: [(Species, F64)], rate: Int) -> List<Bool> {
  var ocean = ocean_with(placed, depth), has_bolted = placed.map(_ => false)
  for _ in 0..rate {
    ocean.advance(white_lamp_at(depth), 1.0 / F64(rate))
    for i in 0..placed.size { has_bolted[i] = has_bolted[i] or ocean.animals[i].is_fleeing }
  }

  for i, (species, x) in placed {
    gain = (ocean.animals[i].position.x - x) * 1.0.copysign(x) - gait(species).speed
    expect if has_bolted[i] { gain > 10.0 } else { gain.abs() < 0.001 }
  }

  has_bolted
}

fn row_of(species: Species, distances: [F64]) -> List<(Species, F64)> {
  distances.map(x => (species, x))
}

test "a fright runs on through three lanternfish, or three krill, though the lamp scares only one" {
  rate = each(frame_rates)
  expect bolting_at(580, row_of(:lanternfish, [200.0, 295.0, 380.0]), rate) == [true, true, true]
  expect bolting_at(280, row_of(:krill, [150.0, 240.0, 330.0]), rate) == [true, true, true]
  expect bolting_at(580, row_of(:lanternfish, [295.0, 380.0]), rate) == [false, false]
  expect bolting_at(280, row_of(:krill, [240.0, 330.0]), rate) == [false, false]
}

test "a lanternfish with no bolting neighbor stays calm" {
  rate = each(frame_rates)
  expect bolting_at(580, row_of(:lanternfish, [200.0, 295.0, -350.0]), rate) == [true, true, false]
  expect bolting_at(580, row_of(:lanternfish, [320.0, 400.0]), rate) == [false, false]
}

test "a hatchet catches no fright, from a lanternfish or from another hatchet" {
  (first, rate) = (each(Species.lanternfish, Species.hatchet), each(frame_rates))
  expect bolting_at(580, [(first, 250.0), (:hatchet, 330.0)], rate) == [true, false]
}

test "one that has caught the fright turns from the submarine, and swims just as a scared one does" {
  rate = each(frame_rates)
  var school = ocean_with(row_of(:lanternfish, [-200.0, -295.0]), 580)
  for i in 0..2 { school.animals[i].cruise = 30.0 }
  for _ in 0..rate * 2 / 5 { school.advance(white_lamp_at(580), 1.0 / F64(rate)) }
  (scared, caught) = (school.animals[0], school.animals[1])
  expect caught.cruise == -30.0 and caught.velocity.x < -200.0
  expect (caught.velocity.x - scared.velocity.x).abs() < 0.001 and caught.velocity.y.abs() < 0.001
}

test "a school is calm in the first frame in which the lamp scares none of it" {
  (species, rate) = (each(Species.krill, Species.lanternfish), each(frame_rates))
  scene = white_lamp_at(layer_depth(species, noon))
  var ocean = ocean_with(row_of(species, [150.0, 240.0, 330.0, 340.0]), scene.depth())
  ocean.advance(scene, 1.0 / F64(rate))
  expect ocean.animals[..4].all(it => it.is_fleeing)

  // From further back, the white lamp still reaches them all, but too dimly to scare any.
  backed_off = Scene { ..scene, submarine: Point { ..scene.submarine, x: -145.0 } }
  ocean.advance(each(Scene { ..scene, lamp: :red }, Scene { ..scene, lamp: :off }, backed_off), 0.2)
  expect not ocean.animals.any(it => it.is_fleeing)
}
