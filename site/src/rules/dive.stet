// One dive: the ocean, the submarine in it, and the animal that the diver is studying.
import ./animal { Animal }
import ./chart { Chart }
import ./clock { Minute, minutes_a_day }
import ./light { Lamp }
import ./ocean { Ocean }
import ./point { Point, distance, easing }
import ./scene { Scene }
import ./sighting { Sighting, can_be_studied, is_true_sighting, sight }

const first_minute = 9 * 60

// A whole day takes four minutes.
const minutes_a_second = 6.0

// An animal has to stay in plain sight for this long, so one that flashes past isn't counted.
pub const study_seconds = 0.8

// `index` is the animal's place in the ocean's list.
pub data Study { index: Size, seconds: F64 = 0.0 }

pub type Dive {
  pub readonly ocean: Ocean,
  pub readonly scene: Scene,
  pub readonly study: Study? = none,
  part_of_minute: F64 = 0.0,
}
  claim if @study is some(study) { study.index < @ocean.animals.size }
  // Only looking can begin a study, or add to one.
  claim every method except [look, play_frame] { @study is none or identical(@study, old @study) }

pub fn Dive.new() -> Dive {
  claim result.study is none

  Dive {
    ocean: Ocean(first_minute),
    scene: Scene { minute: first_minute, lamp: :off, submarine: Point {} },
  }
}

pub fn Dive.set_lamp(edit self, lamp: Lamp) { @scene.lamp = lamp }

// A look that began at one time of day mustn't be charted at another.
pub fn Dive.set_time(edit self, minute: Minute) {
  claim @scene.minute == minute and @study is none

  @scene.minute = minute
  @part_of_minute = 0.0
  @study = none
}

// All that happens in one frame, which has lasted for `seconds`.
pub fn Dive.play_frame(
  edit self,
  target: Point,
  chart: Chart,
  seconds: F64,
  is_clock_running: Bool = false,
) -> Sighting? {
  // A study gains just the time that the animals have swum, and they never swim unwatched.
  claim Dive.advance.calls.size == 1 and Dive.advance(seconds: seconds) called
  claim keeps_watch(old @study, self, seconds, result)
  claim misses_nothing(old @study, self, chart, seconds, result)

  // The animals swim by the lamp that she chose, and by the place and time that she's then shown.
  claim Ocean.advance.calls.size == 1 and Ocean.advance(_, @scene, seconds) called
  claim @scene.lamp == old @scene.lamp and (is_clock_running or @scene.minute == old @scene.minute)

  if is_clock_running { @run_clock(seconds) }
  @advance(target, seconds)
  @look(chart, seconds)
}

// A study starts at no seconds, and lasts only while the same animal can be studied in every frame.
// So a sighting is of an animal that has stayed in her ring, showing and calm, for 0.8 seconds.
spec fn keeps_watch(before: Study?, dive: Dive, seconds: F64, made: Sighting?) -> Bool {
  animals = dive.ocean.animals
  match (before, dive.study, made) {
    (_, none, none) => true
    (none, some(begun), none) =>
      begun.seconds == 0.0 and can_be_studied(animals[begun.index], dive.scene)
    (some(earlier), some(later), none) => later.index == earlier.index
      and identical(later.seconds, earlier.seconds + seconds)
      and can_be_studied(animals[later.index], dive.scene)
    (some(done), none, some(sighting)) =>
      done.seconds + seconds >= 0.8 and is_true_sighting(sighting, animals[done.index], dive.scene)
    else => false
  }
}

// A diver who never saw anything would keep watch too. So news in her ring starts a study, which
// goes on while that animal is news, and no longer than it has to.
spec fn misses_nothing(
  before: Study?,
  dive: Dive,
  chart: Chart,
  seconds: F64,
  made: Sighting?,
) -> Bool {
  animals = dive.ocean.animals
  earlier = before
    else return dive.study is not none
      or every animal in animals { not is_news(animal, dive.scene, chart) }

  if not is_news(animals[earlier.index], dive.scene, chart) { return true }
  if earlier.seconds + seconds >= 0.8 { made is not none } else { dive.study is not none }
}

fn Dive.run_clock(edit self, seconds: F64) {
  passed = @part_of_minute + seconds * minutes_a_second
  @part_of_minute = passed - passed.floor()
  @scene.minute = (@scene.minute + passed.floor().to_int_clamped(0, minutes_a_day)) % minutes_a_day
}

// Moves the submarine toward `target`, and lets the animals swim.
pub fn Dive.advance(edit self, target: Point, seconds: F64) {
  // The animals take one step, by the same lamp, place and time that she's then shown.
  claim Ocean.advance.calls.size == 1 and Ocean.advance(_, @scene, seconds) called
  claim @scene.lamp == old @scene.lamp and @scene.minute == old @scene.minute

  @scene.submarine = @scene.submarine.toward(target, easing(4.5, seconds))
  @ocean.advance(@scene, seconds)
}

// Goes on studying an animal that would be news to the chart, and returns the sighting when it's
// done.
fn Dive.look(edit self, chart: Chart, seconds: F64) -> Sighting? {
  // There really is such an animal, at that depth and at this minute, and the diver can see it.
  claim if result is some(sighting) {
    any animal in @ocean.animals { is_true_sighting(sighting, animal, @scene) }
  }

  claim identical(@ocean, old @ocean) and identical(@scene, old @scene)
  claim keeps_watch(old @study, self, seconds, result)
  claim misses_nothing(old @study, self, chart, seconds, result)

  // The seconds have already gone by, so they don't count for an animal that has only now shown.
  study = @study.take() else {
    @study = @nearest_news(chart)
    return none
  }

  sighting = try @news_at(study.index, chart)
  if study.seconds + seconds >= study_seconds { return sighting }
  @study = Study { ..study, seconds: study.seconds + seconds }
  none
}

spec fn is_news(animal: Animal, scene: Scene, chart: Chart) -> Bool {
  sight(animal, scene) is some(sighting) and not chart.has_one_like(sighting)
}

fn Dive.news_at(self, index: Size, chart: Chart) -> Sighting? {
  claim (result is not none) == is_news(@ocean.animals[index], @scene, chart)

  sighting = try sight(@ocean.animals[index], @scene)
  if chart.has_one_like(sighting) { none } else { sighting }
}

fn Dive.nearest_news(self, chart: Chart) -> Study? {
  claim if result is some(study) { study.seconds == 0.0 }
  claim if result is some(study) {
    study.index < @ocean.animals.size and is_news(@ocean.animals[study.index], @scene, chart)
  } else {
    every animal in @ocean.animals { not is_news(animal, @scene, chart) }
  }

  var candidates = List<Size>()
  for index in 0..@ocean.animals.size {
    if @news_at(index, chart) is not none { candidates.push(index) }
  }

  Study {
    index: try candidates.min_by(it => distance(@scene.submarine, @ocean.animals[it].position)),
  }
}
