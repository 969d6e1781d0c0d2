// Where the hints lead a child who does as they say.
import ./advice { Advice, Tip, asks_for }
import ./animal { Animal }
import ./chart { Chart, chart_of, seen }
import ./clock { Minute }
import ./column { Depth, y_at }
import ./dive { Dive, dive_at }
import ./hint { Hint }
import ./light { Lamp }
import ./migration { layer_depth }
import ./point { Point, distance }
import ./samples { Across, noon }
import ./scene { steering_limit }
import ./species { Species }

// How a test's dive is played. The defaults are as on the page.
data Pace {
  rate: Int = 60,  // In frames a second.
  tenths_between_hints: Int = 4,
  is_clock_running: Bool = true,
  is_charting: Bool = true,
}

// She acts on the hint every `pause` tenths of a second, or with none she only watches. If it just
// says to try a lamp, she takes `guess`.
data Habits { pause: Int? = none, guess: Lamp = :white }

data Pupil {
  dive: Dive,
  chart: Chart,
  hint: Hint,
  target: Point,
  pace: Pace,
  habits: Habits,
  start: MonotonicTime,
  frame: Int = 0,
  lamps: List<Lamp>,        // Each that she has had on.
  failed: List<Lamp> = [],  // The lamps that the hints have turned down for their present animal.
}

fn pupil_at(
  depth: Depth,
  minute: Minute,
  lamp: Lamp,
  pace: Pace = Pace {},
  habits: Habits = Habits {},
  met: [Species] = [],
) -> Pupil {
  var dive = dive_at(depth, minute)
  dive.set_lamp(lamp)
  (start, chart) = (Clock.monotonic(), chart_of(met.map(species => seen(species, 2000, 0))))
  target = Point { y: y_at(depth) }
  Pupil { dive, chart, hint: Hint(start), target, pace, habits, start, lamps: [lamp] }
}

fn Pupil.play_frame(edit self) {
  if @is_time_for(@pace.tenths_between_hints) { @read_hint() }
  if @habits.pause is some(pause) and @frame > 0 and @is_time_for(pause) { @obey() }
  made = @dive.play_frame(@target, @chart, 1.0 / F64(@pace.rate), @pace.is_clock_running)
  if @pace.is_charting and made is some(sighting) { @chart.add(sighting) }
  @frame += 1
}

fn Pupil.is_time_for(self, every_tenths: Int) -> Bool {
  @frame * 10 % (every_tenths * @pace.rate) == 0
}

// Returns false if she isn't done after this many frames.
fn Pupil.play_until(edit self, frames: Int, is_done: fn(Pupil) -> Bool) -> Bool {
  for _ in 0..frames {
    @play_frame()
    if is_done(self) { return true }
  }

  false
}

// The hint and the animals after each of this many frames.
fn Pupil.play(edit self, frames: Int) -> ignorable List<(Tip, List<Animal>)> {
  List.filled_by(frames, _ => {
    @play_frame()
    (@hint.tip, @dive.ocean.animals)
  })
}

// Whatever the test, the hints mustn't drop an animal early, or go back to a lamp that has failed.
fn Pupil.read_hint(edit self) {
  before = @hint.tip
  @hint.update(@dive.ocean.animals, @dive.scene, @chart, @start + 1s * @frame / @pace.rate)
  if @hint.tip.subject != before.subject {
    if is_about_the_lamp(before) and before.subject is some(left) { expect @may_give_up_on(left) }
    @failed.clear()
  }

  expect not @failed.any(lamp => asks_for(@hint.tip.advice, lamp))
  if is_about_the_lamp(@hint.tip) { @failed.push(@dive.scene.lamp) } else { @failed.clear() }
}

fn is_about_the_lamp(tip: Tip) -> Bool { Lamp.all.any(lamp => asks_for(tip.advice, lamp)) }

fn Pupil.may_give_up_on(self, subject: Size) -> Bool {
  (animal, scene) = (@dive.ocean.animals[subject], @dive.scene)
  is_drowned = animal.species.skin == :glass and scene.lighting_at(animal.position).sky.blue >= 650
  ahead = animal.position.x + animal.cruise * 2.4
  coast = (animal.velocity.x - animal.cruise).abs() * 0.4
  is_leaving = max(animal.position.x.abs(), ahead.abs()) + coast > 580.0
  has_gone = distance(scene.submarine, animal.position) > 310 or is_leaving
  @chart.has_met(animal.species) or has_gone or is_drowned
}

fn Pupil.obey(edit self) {
  tip = @hint.tip
  if [@habits.guess, :white, :red, :off].first_where(it => asks_for(tip.advice, it)) is some(lamp) {
    @switch_to(lamp)
  } else if tip.subject is some(subject) {
    @target = @dive.ocean.animals[subject].position
    @target.x = @target.x.clamp(-steering_limit, steering_limit)
  }
}

fn Pupil.switch_to(edit self, lamp: Lamp) {
  @dive.set_lamp(lamp)
  @lamps.push(lamp)
  @read_hint()
}

// She switches lamps for as long as she's told to, up to four times. Returns each lamp that she had
// on, and the hint that she ends at.
fn try_lamps(
  minute: Minute,
  depth: Depth,
  lamp: Lamp,
  pause: Int,
  guess: Lamp = :white,
) -> (List<Lamp>, Advice) {
  pace = Pace { rate: 10, tenths_between_hints: 1, is_clock_running: false, is_charting: false }
  var pupil = pupil_at(depth, minute, lamp, pace, Habits { pause, guess })
  _ = pupil.play_until(pause * 4 + 1, it => not is_about_the_lamp(it.hint.tip))
  (pupil.lamps, pupil.hint.tip.advice)
}

test "she's told to tap the dragon that she turned her lamp off for, though it has bolted" {
  expect try_lamps(23 * 60, 500, :white, each(5, 15, 30)) == ([:white, :off], :tap_it)
}

test "the hints see a squid through, though its bolting leaves a comb nearer" {
  expect try_lamps(23 * 60, 155, :off, each(5, 15, 25)) == ([:off, :white, :red], :tap_it)
}

type MetersOff = Int where -60 <= it <= 60

// Within a hint's two seconds, its animal can't swim away for good.
type Pause = Int where 1 <= it < 20

// Each lamp that she may start with, and what she guesses.
const starts: List<(Lamp, Lamp)> = [(:white, :white), (:red, :white), (:off, :white), (:off, :red)]

test "in any layer, the hints lead to a tap in two switches, and never back to a lamp" (
  species: Species,
  minute: Minute,
  offset: MetersOff,
  pause: Pause,
) {
  set_time_limit(2m)
  depth = Depth.of(layer_depth(species, minute) + offset) else return
  for (lamp, guess) in starts {
    (lamps, last) = try_lamps(minute, depth, lamp, pause, guess)
    expect lamps.size == 1 or last == :tap_it
    expect lamps.all(tried => lamps.count(it => it == tried) == 1)
  }
}

// She goes on until she meets someone new, or has been left for a while with nobody to look for.
// Returns false if the hints are still leading her on after a minute.
fn Pupil.follow_hints(edit self) -> Bool {
  (met_before, rate) = (@chart.met_count(), @pace.rate)
  @play_until(
    60 * rate,
    it => it.chart.met_count() > met_before
      or (it.frame > 5 * rate + 1 and it.hint.tip.subject is none),
  )
}

test "with any chart and a running clock, the hints keep to an animal and never go in circles" (
  species: Species,
  minute: Minute,
  offset: MetersOff,
  pause: Pause,
  met: List<Species>,
  across: Across,
) {
  set_time_limit(2m)
  depth = Depth.of(layer_depth(species, minute) + offset) else return
  for (lamp, guess) in starts {
    var pupil = pupil_at(depth, minute, lamp, habits: Habits { pause, guess }, met: met)
    pupil.target.x = F64(across)
    pupil.dive.advance(pupil.target, 1.0)
    expect pupil.follow_hints()
  }
}

test "the hints lead her to the one species that her chart lacks, even as its layer moves" {
  set_time_limit(2m)
  (species, hour) = (each(Species.all), each(6, 12, 18))
  for lamp in Lamp.all {
    others = Species.all.filter(it => it != species)
    depth = layer_depth(species, hour * 60)
    var pupil = pupil_at(depth, hour * 60, lamp, habits: Habits { pause: 5 }, met: others)
    expect pupil.follow_hints() and pupil.chart.has_met(species)
  }
}

// The hint and the animals at each tenth of a second, while she keeps still and charts nobody.
fn watch(
  species: Species,
  minute: Minute,
  lamp: Lamp,
  across: Across,
) -> List<(Tip, List<Animal>)> {
  pace = Pace { rate: 10, is_charting: false }
  var pupil = pupil_at(layer_depth(species, minute), minute, lamp, pace)
  pupil.target.x = F64(across)
  pupil.play(200)
}

test "she's told to tap the same animal for two seconds" (
  species: Species,
  minute: Minute,
  lamp: Lamp,
  across: Across,
) {
  set_time_limit(2m)
  marked = watch(species, minute, lamp, across).map(moment => moment.0.marked())
  for i in 1..marked.size {
    if marked[i - 1] is not none and marked[i] != marked[i - 1] {
      expect i >= 20 and marked[i - 20..i].all(it => it == marked[i - 1])
    }
  }
}

test "for as long as she's told to tap an animal, she can steer her ring to it" (
  species: Species,
  minute: Minute,
  lamp: Lamp,
  across: Across,
) {
  set_time_limit(2m)
  for (tip, animals) in watch(species, minute, lamp, across) {
    if tip.advice == :tap_it and tip.subject is some(subject) {
      expect animals[subject].position.x.abs() < 580.5
    }
  }
}

// She comes down from the surface, and takes `seconds` to try red on the snailfish. Then she takes
// 2.4 more to look at the marker.
test "a snailfish that bolted stays marked for a slow child, and white brings back the hint" {
  seconds = each(5, 7, 9)
  pace = Pace { rate: 5, tenths_between_hints: 2, is_clock_running: false, is_charting: false }
  var dive = Dive()
  dive.set_time(noon)
  dive.set_lamp(:white)
  for _ in 0..10 { dive.advance(Point {}, 0.2) }
  var pupil = Pupil { ..pupil_at(6000, noon, :white, pace), dive }
  pupil.play(seconds * 5)
  expect pupil.hint.tip.advice == :try_red

  pupil.switch_to(:red)
  pupil.play(13)
  expect pupil.hint.tip.advice == :tap_it
  pupil.switch_to(:white)
  expect pupil.hint.tip.advice == :try_red
}
