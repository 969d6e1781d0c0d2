import ./chart { Chart }
import ./clock { Minute }
import ./dive { Dive }
import ./guide { best_lamp }
import ./stamps { has_star }
import ./samples { animal_at, frame_rates, noon }

// A dive from a freshly opened page, on which she follows a species.
pub data Follower { dive: Dive, helm: Helm, chart: Chart }

pub fn follower(species: Species, lamp: Lamp) -> Follower {
  var dive = Dive(), helm = Helm()
  dive.set_lamp(lamp)
  helm.follow(species, dive.ocean.animals, dive.scene)
  Follower { dive, helm, chart: Chart() }
}

pub fn Follower.play(edit self, frames: Int, rate: Int, is_clock_running: Bool = true) {
  for _ in 0..frames {
    target = @helm.course(0.0, @dive.ocean.animals, @dive.scene)
    made = @dive.play_frame(target, @chart, 1.0 / F64(rate), is_clock_running)
    if made is some(sighting) { @chart.add(sighting) }
  }
}

pub fn Follower.animal(self) -> Animal {
  @dive.ocean.animals[@helm.followed else panic("she's still following")]
}

fn Follower.gap(self) -> Size { distance(@dive.scene.submarine, @animal().position) }

fn Follower.hours_marked(self, species: Species) -> Size {
  Set.of(@chart.sightings_of(species).map(it => it.minute / 60)).size
}

test "a day of following any species with its own lamp marks most hours, and earns its star" {
  set_time_limit(5m)
  (species, rate) = (each(Species.all), each(5, 60))
  var she = follower(species, best_lamp(species))
  she.play(240 * rate, rate)
  expect she.hours_marked(species) >= if species == :squid { 22 } else { 18 }
  expect has_star(she.chart, species)
}

test "squid aren't charted in a day with no lamp or in one with white, and then are with red" {
  set_time_limit(5m)
  rate = each(5, 60)
  var she = follower(:squid, :off)
  for lamp in [Lamp.off, :white] {
    she.dive.set_lamp(lamp)
    she.play(240 * rate, rate)
    expect not she.chart.has_met(:squid) and she.dive.scene.lamp == lamp
  }

  she.dive.set_lamp(:red)
  she.play(240 * rate, rate)
  expect she.hours_marked(:squid) >= 22
}

test "as a layer climbs, the animal stays in her ring and clear of the submarine" {
  set_time_limit(5m)
  (species, rate) = (each(Species.all), each(frame_rates))
  var she = follower(species, best_lamp(species)), frames_with_it = 0
  she.dive.set_time(16 * 60 + 50)  // The wrasse have just dashed through the sailjacks.
  she.play(3 * rate, rate)
  for _ in 0..30 * rate {
    before = she.helm.followed
    she.play(1, rate)
    is_same = she.helm.followed == before and is_reachable(she.animal())
    frames_with_it = if is_same { frames_with_it + 1 } else { 0 }

    // At the very edge of her reach, it can only be on the ring itself.
    if frames_with_it > rate and she.animal().position.x.abs() < 560.0 {
      expect 80 <= she.gap() <= 140
    }
  }
}

test "two seconds after the clock is set, she's with them again" (
  species: Species,
  from: Minute,
  to: Minute,
) {
  set_time_limit(2m)
  var she = follower(species, best_lamp(species))
  she.dive.set_time(from)
  she.play(100, 20, is_clock_running: false)
  she.dive.set_time(to)
  she.play(40, 20, is_clock_running: false)
  expect (she.dive.scene.submarine.y - she.animal().position.y).abs() <= 140.0
}

test "whatever the lamp, she stays under water, within her limits and by their layer" (
  species: Species,
  lamps: List<Lamp>,
) {
  set_time_limit(2m)
  var she = follower(species, :white)
  she.play(25, 5, is_clock_running: false)
  for lamp in lamps {
    she.dive.set_lamp(lamp)
    she.play(25, 5, is_clock_running: false)
    submarine = she.dive.scene.submarine
    expect she.dive.scene.is_underwater() and submarine.x.abs() <= 440.0 and submarine.y <= 12000.0
    expect (submarine.y - she.animal().layer_y).abs() <= 600.0
  }
}

fn squid_at(x: F64) -> Animal {
  Animal { ..animal_at(:squid, 670), position: Point { x, y: y_at(660) } }
}

test "it keeps to one while it's in reach, then takes the nearest other, and then waits" {
  scene = Scene { minute: noon, lamp: :red, submarine: Point { x: 400.0, y: y_at(650) } }
  var helm = Helm()
  helm.follow(:squid, [squid_at(0.0), squid_at(380.0), squid_at(-300.0)], scene)
  _ = helm.course(0.0, [squid_at(400.0), squid_at(570.0), squid_at(-300.0)], scene)
  expect helm.followed == 1
  _ = helm.course(0.0, [squid_at(-400.0), squid_at(590.0), squid_at(-300.0)], scene)
  expect helm.followed == 2 and helm.faces_left
  expect helm.course(0.0, [squid_at(700.0), squid_at(590.0), squid_at(-600.0)], scene)
    == Point { x: 400.0, y: y_at(670) }
}

test "when she steers, it's from where the submarine is" {
  var she = follower(:squid, :red)
  she.play(50, 5)
  submarine = she.dive.scene.submarine
  she.helm.steer_by(-60.0, submarine)
  expect she.helm.course(123.0, she.dive.ocean.animals, she.dive.scene)
    == Point { x: submarine.x - 60.0, y: 123.0 }
}

test "lanternfish aren't charted under her white lamp, and calm down and are with red" {
  rate = each(frame_rates)
  var she = follower(:lanternfish, :white)
  she.dive.set_time(noon)
  she.play(5 * rate, rate, is_clock_running: false)
  expect not she.chart.has_met(:lanternfish)
  she.dive.set_lamp(:red)
  she.play(rate, rate, is_clock_running: false)
  expect not she.dive.ocean.animals.any(it => it.species == :lanternfish and it.is_fleeing)
  she.play(4 * rate, rate, is_clock_running: false)
  expect she.chart.sightings_of(:lanternfish).any(it => it.minute == noon)
}
