import ./column { Depth, y_at }
import ./migration { layer_depth }
import ./ocean { ocean_with }
import ./sighting { is_in_plain_sight }
import ./species { Species }
import ./samples { frame_rates, noon }

// Goes down with the lamp off, so that nothing is scared on the way.
pub fn dive_at(depth: Depth, minute: Minute) -> Dive {
  var dive = Dive()
  dive.set_time(minute)
  for _ in 0..8 { dive.advance(Point { y: y_at(depth) }, 0.5) }
  dive
}

fn dive_to(species: Species, minute: Minute = noon) -> Dive {
  dive_at(layer_depth(species, minute), minute)
}

// Steers at the nearest of a species for three seconds, as a child would.
pub fn can_catch(species: Species, lamp: Lamp, minute: Minute, rate: Int) -> Bool {
  var dive = dive_to(species, minute), chart = Chart()
  dive.set_lamp(lamp)
  for _ in 0..3 * rate {
    members = dive.ocean.animals.filter(animal => animal.species == species)
    nearest = members.min_by(it => distance(it.position, dive.scene.submarine)) else return false
    seen = dive.play_frame(nearest.position, chart, 1.0 / F64(rate))
    if seen is some(sighting) { chart.add(sighting) }
  }

  chart.has_met(species)
}

fn lamps_that_catch(species: Species, rate: Int) -> List<Lamp> {
  Lamp.all.filter(lamp => can_catch(species, lamp, noon, rate))
}

test "the lamp decides who can be met" {
  rate = each(frame_rates)
  expect lamps_that_catch(:jelly, rate) == [:white]
  expect lamps_that_catch(:squid, rate) == [:red]
  expect lamps_that_catch(:dragon, rate) == [:off]
  expect lamps_that_catch(:sprat, rate) == [:white, :red, :off]
}

test "the clock runs an hour in ten seconds, and on past midnight" {
  var dive = Dive()
  dive.set_time(23 * 60 + 30)
  for _ in 0..640 { dive.run_clock(1.0 / 64.0) }
  expect dive.scene.minute == 30
}

test "at any frame rate, the submarine and the clock go at the same speed" {
  rate = each(frame_rates)
  var dive = Dive()
  dive.part_of_minute = 0.5
  for _ in 0..rate {
    _ = dive.play_frame(Point { y: 1000.0 }, Chart(), 1.0 / F64(rate), is_clock_running: true)
  }

  expect dive.scene.submarine.y.round() == 989.0 and dive.scene.minute == 9 * 60 + 6
}

// Stops at the deepest of a species, so that going on down leaves them all behind.
fn beside(species: Species) -> Dive {
  var dive = dive_to(species)
  members = dive.ocean.animals.filter(animal => animal.species == species)
  animal = members.max_by(it => it.position.y) else panic("there are some")
  dive.scene.submarine = animal.position
  dive
}

// Catches sight of whatever is there, and looks again this much later.
fn watch(edit dive: Dive, seconds: F64) -> Sighting? {
  dive.look(Chart(), 0.0) else dive.look(Chart(), seconds)
}

test "a sighting takes most of a second" {
  var dive = beside(:angler)
  expect watch(edit dive, 0.7) is none
  expect dive.look(Chart(), 0.2)?.species == :angler
}

test "at any frame rate, a sighting comes 0.8 seconds after the first frame that shows it" {
  rate = each(frame_rates)
  var dive = beside(:angler), frames_since = 0
  while frames_since < rate * 2 and dive.look(Chart(), 1.0 / F64(rate)) is none {
    frames_since += 1
  }

  // Rounding may cost one more frame.
  expect rate * 4 <= frames_since * 5 <= rate * 4 + 5
}

test "a look starts over if the animal is lost to view" {
  var dive = beside(:chain)
  expect watch(edit dive, 0.7) is none
  dive.set_lamp(:white)
  expect dive.look(Chart(), 0.2) is none
  dive.set_lamp(:off)
  expect watch(edit dive, 0.7) is none
  expect dive.look(Chart(), 0.2) is not none
}

test "a look starts over if the clock is set" {
  var dive = beside(:angler)
  expect watch(edit dive, 0.7) is none
  dive.set_time(0)
  expect watch(edit dive, 0.7) is none
  expect dive.look(Chart(), 0.2)?.minute == 0
}

test "nothing is seen from the surface, though sprats swim just under it at night" {
  var dive = Dive()
  dive.set_time(0)
  for _ in 0..40 {
    dive.advance(Point {}, 1.0)
    expect watch(edit dive, 1.0) is none
  }
}

test "an animal counts up to the edge of the ring, and no further" {
  var dive = beside(:angler)
  dive.scene.submarine.y += 141.0
  expect watch(edit dive, 1.0) is none
  dive.scene.submarine.y -= 1.0
  expect watch(edit dive, 1.0) is not none
}

// Setting the clock can strand krill in daylight like this, where the lamp scares only the nearest.
test "a krill that has caught the fright can't be charted in her ring until it's calm" {
  var dive = dive_at(50, noon)
  dive.set_lamp(:white)
  for (distances, can_be_charted) in [([10.0, 90.0], false), ([-400.0, 90.0], true)] {
    dive.ocean = ocean_with(distances.map(x => (Species.krill, x)), 50)
    dive.ocean.advance(dive.scene, 0.01)
    expect is_in_plain_sight(dive.ocean.animals[1], dive.scene)
    expect (watch(edit dive, 1.0) is not none) == can_be_charted
  }
}

// The frames are short, since these krill are dashing down to their layer.
test "a fright cuts a look short, and another begins once the school is calm" {
  var dive = dive_at(50, noon)
  dive.ocean = ocean_with([(:krill, 90.0), (:krill, 10.0)], 50)
  dive.study = Study { index: 0, seconds: 0.799 }
  dive.set_lamp(:white)
  expect dive.play_frame(dive.scene.submarine, Chart(), 0.002) is none and dive.study is none
  dive.set_lamp(:red)
  expect dive.play_frame(dive.scene.submarine, Chart(), 0.002) is none and dive.study is not none
}
