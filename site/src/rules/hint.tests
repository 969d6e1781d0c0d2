import ./advice { Advice, is_reachable }
import ./clock { Minute }
import ./column { Depth, y_at }
import ./migration { layer_depth }
import ./point { Point, distance }
import ./scene { steering_limit }
import ./species { Species }
import ./chart { chart_of, seen }
import ./dive { Dive, dive_at }
import ./helm { follower }
import ./samples { Across, animal_at, noon }

const deep = Scene { minute: 0, lamp: :red, submarine: Point { y: y_at(2000) } }

// The jelly that this is about has gone by the next update.
fn fresh_hint(now: MonotonicTime) -> Hint {
  var hint = Hint(now)
  hint.update([animal_at(:jelly, 2000)], deep, Chart(), now)
  hint
}

test "a hint stays up for two seconds" {
  start = Clock.monotonic()
  var hint = fresh_hint(start)
  hint.update([], deep, Chart(), start + 1999ms)
  expect hint.tip.advice == :needs_white
  hint.update([], deep, Chart(), start + 2s)
  expect hint.tip.advice == :explore
}

fn a_moment_later(scene: Scene, chart: Chart = Chart(), was_clock_set: Bool = false) -> Advice {
  start = Clock.monotonic()
  var hint = fresh_hint(start)
  hint.update([], scene, chart, start + 1ms, was_clock_set)
  hint.tip.advice
}

test "switching the lamp, setting the clock, meeting an animal or surfacing cuts a hint short" {
  expect a_moment_later(Scene { ..deep, lamp: :off }) == :explore
  expect a_moment_later(Scene { ..deep, minute: 1 }, was_clock_set: true) == :explore
  expect a_moment_later(deep, chart: chart_of([seen(:prawn, 2000, 0)])) == :explore
  expect a_moment_later(Scene { ..deep, submarine: Point {} }) == :dive
}

test "traveling and a running clock don't cut a hint short" {
  expect a_moment_later(Scene { ..deep, minute: 1, submarine: Point { y: 50.0 } }) == :needs_white
}

test "among the lanternfish at 60 frames a second, each hint lasts two seconds" {
  start = Clock.monotonic()
  var dive = dive_at(580, noon), hint = Hint(start), changes = List<Int>()
  dive.set_lamp(:white)
  for frame in 0..20 * 60 {
    before = hint.tip.advice
    dive.advance(Point { y: y_at(580) }, 1.0 / 60.0)
    hint.update(dive.ocean.animals, dive.scene, Chart(), start + 1s * frame / 60)
    expect hint.tip.advice is :try_red | :explore
    if hint.tip.advice != before { changes.push(frame) }
  }

  expect 2 <= changes.size <= 10
  for i in 1..changes.size { expect changes[i] - changes[i - 1] >= 120 }
}

// She keeps still, and does as each hint says after `pause` tenths of a second. If it just says to
// try a lamp, she takes `guess`. Returns each lamp that she had on, and the hint that she ends at.
fn obey(
  minute: Minute,
  depth: Depth,
  lamp: Lamp,
  pause: Int,
  guess: Lamp = :white,
) -> (List<Lamp>, Advice) {
  var dive = dive_at(depth, minute), now = Clock.monotonic(), lamps: List<Lamp> = [lamp]
  var hint = Hint(now)
  dive.set_lamp(lamp)
  for tick in 0..=pause * 4 {
    hint.update(dive.ocean.animals, dive.scene, Chart(), now)
    if tick > 0 and tick % pause == 0 {
      next = [guess, :white, :red, :off].first_where(it => asks_for(hint.tip.advice, it)) else break
      lamps.push(next)
      dive.set_lamp(next)
      hint.update(dive.ocean.animals, dive.scene, Chart(), now)
    }

    if not Lamp.all.any(it => asks_for(hint.tip.advice, it)) { break }
    dive.advance(Point { y: y_at(depth) }, 0.1)
    now += 100ms
  }

  (lamps, hint.tip.advice)
}

test "she's told to tap the dragon that she turned her lamp off for, though it has bolted" {
  expect obey(23 * 60, 500, :white, each(5, 15, 30)) == ([:white, :off], :get_closer)
}

test "the hints see a squid through, though its bolting leaves a comb nearer" {
  expect obey(23 * 60, 155, :off, each(5, 15, 25)) == ([:off, :white, :red], :get_closer)
}

fn after_turning_off(animal: Animal, failed: Lamp) -> Advice {
  start = Clock.monotonic()
  var hint = Hint(start)
  hint.update([animal], Scene { ..deep, lamp: failed }, Chart(), start)
  for later in [1s, 5s] {
    hint.update([animal], Scene { ..deep, lamp: :off }, Chart(), start + later)
  }

  hint.tip.advice
}

test "if she turns off a lamp that has failed, she isn't told to try just any lamp" {
  expect after_turning_off(animal_at(:squid, 2000), :white) == :try_red
  expect after_turning_off(animal_at(:jelly, 2000), :red) == :needs_white
}

type MetersOff = Int where -60 <= it <= 60

// Within a hint's two seconds, its animal can't swim away for good.
type Pause = Int where 1 <= it < 20

test "in any layer, the hints lead to a tap in two switches, and never back to a lamp" (
  species: Species,
  minute: Minute,
  offset: MetersOff,
  pause: Pause,
) {
  set_time_limit(2m)
  depth = Depth.of(layer_depth(species, minute) + offset) else return
  for (lamp, guess) in [(Lamp.white, Lamp.white), (:red, :white), (:off, :white), (:off, :red)] {
    (lamps, last) = obey(minute, depth, lamp, pause, guess)
    expect lamps.size == 1 or last == :get_closer
    expect lamps.all(tried => lamps.count(it => it == tried) == 1)
  }
}

// A child who does as the hints say, with the clock running and her chart filling up.
data Pupil {
  dive: Dive,
  chart: Chart,
  hint: Hint,
  target: Point,
  failed: List<Lamp> = [],  // The lamps that the hints have turned down for their present animal.
}

fn is_about_the_lamp(tip: Tip) -> Bool { Lamp.all.any(lamp => asks_for(tip.advice, lamp)) }

fn Pupil.may_give_up_on(self, subject: Size) -> Bool {
  (animal, scene) = (@dive.ocean.animals[subject], @dive.scene)
  is_drowned = animal.species.skin == :glass and scene.lighting_at(animal.position).sky.blue >= 650
  ahead = animal.position.x + animal.cruise * 2.4
  coast = (animal.velocity.x - animal.cruise).abs() * 0.4
  is_leaving = max(animal.position.x.abs(), ahead.abs()) + coast > 580.0
  has_gone = distance(scene.submarine, animal.position) > 310 or is_leaving
  @chart.has_met(animal.species) or has_gone or is_drowned
}

fn Pupil.read_hint(edit self, now: MonotonicTime) {
  before = @hint.tip
  @hint.update(@dive.ocean.animals, @dive.scene, @chart, now)
  if @hint.tip.subject != before.subject {
    if is_about_the_lamp(before) and before.subject is some(left) { expect @may_give_up_on(left) }
    @failed.clear()
  }

  expect not @failed.any(lamp => asks_for(@hint.tip.advice, lamp))
  if is_about_the_lamp(@hint.tip) { @failed.push(@dive.scene.lamp) } else { @failed.clear() }
}

fn Pupil.obey(edit self, guess: Lamp, now: MonotonicTime) {
  tip = @hint.tip
  if [guess, :white, :red, :off].first_where(it => asks_for(tip.advice, it)) is some(lamp) {
    @dive.set_lamp(lamp)
    @read_hint(now)
  } else if tip.subject is some(subject) {
    @target = @dive.ocean.animals[subject].position
    @target.x = @target.x.clamp(-steering_limit, steering_limit)
  }
}

// She acts every `pause` tenths of a second, until she meets someone new or has been left for a
// while with nobody to look for. Returns false if the hints are still leading her on after a
// minute.
fn Pupil.follow_hints(edit self, pause: Pause, guess: Lamp) -> Bool {
  (start, met_before) = (Clock.monotonic(), @chart.met_count())
  for frame in 0..60 * 60 {
    now = start + 1s * frame / 60
    if frame % 24 == 0 { @read_hint(now) }
    if (frame + 1) % (pause * 6) == 0 { @obey(guess, now) }
    made = @dive.play_frame(@target, @chart, 1.0 / 60.0, is_clock_running: true)
    if made is some(sighting) { @chart.add(sighting) }
    if @chart.met_count() > met_before or (frame > 300 and @hint.tip.subject is none) {
      return true
    }
  }

  false
}

fn pupil_at(depth: Depth, minute: Minute, lamp: Lamp, met: [Species]) -> Pupil {
  var dive = dive_at(depth, minute)
  dive.set_lamp(lamp)
  chart = chart_of(met.map(species => seen(species, 2000, 0)))
  Pupil { dive, chart, hint: Hint(Clock.monotonic()), target: Point { y: y_at(depth) } }
}

test "with any chart and a running clock, the hints keep to an animal and never go in circles" (
  species: Species,
  minute: Minute,
  offset: MetersOff,
  pause: Pause,
  met: List<Species>,
  across: Across,
) {
  set_time_limit(2m)
  depth = Depth.of(layer_depth(species, minute) + offset) else return
  for (lamp, guess) in [(Lamp.white, Lamp.white), (:red, :white), (:off, :white), (:off, :red)] {
    var pupil = pupil_at(depth, minute, lamp, met)
    pupil.target.x = F64(across)
    pupil.dive.advance(pupil.target, 1.0)
    expect pupil.follow_hints(pause, guess)
  }
}

test "the hints lead her to the one species that her chart lacks, even as its layer moves" {
  set_time_limit(2m)
  (species, hour) = (each(Species.all), each(6, 12, 18))
  for lamp in Lamp.all {
    others = Species.all.filter(it => it != species)
    var pupil = pupil_at(layer_depth(species, hour * 60), hour * 60, lamp, others)
    expect pupil.follow_hints(5, :white) and pupil.chart.has_met(species)
  }
}

// The hint and the animals at each tenth of a second, while she keeps still and charts nobody. The
// page updates the hint every 0.4 seconds.
fn watch(
  species: Species,
  minute: Minute,
  lamp: Lamp,
  across: Across,
) -> List<(Tip, List<Animal>)> {
  var pupil = pupil_at(layer_depth(species, minute), minute, lamp, [])
  var moments = List<(Tip, List<Animal>)>()
  pupil.target.x = F64(across)
  start = Clock.monotonic()
  for tenths in 0..200 {
    if tenths % 4 == 0 { pupil.read_hint(start + 100ms * tenths) }
    _ = pupil.dive.play_frame(pupil.target, pupil.chart, 0.1, is_clock_running: true)
    moments.push((pupil.hint.tip, pupil.dive.ocean.animals))
  }

  moments
}

test "she's told to tap the same animal for two seconds" (
  species: Species,
  minute: Minute,
  lamp: Lamp,
  across: Across,
) {
  set_time_limit(2m)
  marked = watch(species, minute, lamp, across).map(moment => moment.0.marked())
  for i in 1..marked.size {
    if marked[i - 1] is not none and marked[i] != marked[i - 1] {
      expect i >= 20 and marked[i - 20..i].all(it => it == marked[i - 1])
    }
  }
}

test "for as long as she's told to tap an animal, she can steer her ring to it" (
  species: Species,
  minute: Minute,
  lamp: Lamp,
  across: Across,
) {
  set_time_limit(2m)
  for (tip, animals) in watch(species, minute, lamp, across) {
    if tip.advice == :get_closer and tip.subject is some(subject) {
      expect animals[subject].position.x.abs() < 580.5
    }
  }
}

// She takes `pause` seconds to try red on the snailfish, and then 2.4 more to look at the marker.
test "a snailfish that bolted stays marked for a slow child, and white brings back the hint" {
  (pause, start) = (each(5, 7, 9), Clock.monotonic())
  var pupil = Pupil {
    dive: Dive(),
    chart: Chart(),
    hint: Hint(start),
    target: Point { y: y_at(6000) },
  }

  pupil.dive.set_time(noon)
  pupil.dive.set_lamp(:white)
  for _ in 0..10 { pupil.dive.advance(Point {}, 0.2) }
  for tick in 0..=pause * 5 + 12 {
    if tick == pause * 5 {
      expect pupil.hint.tip.advice == :try_red
      pupil.dive.set_lamp(:red)
    }

    pupil.read_hint(start + 200ms * tick)
    pupil.dive.advance(pupil.target, 0.2)
  }

  expect pupil.hint.tip.advice == :get_closer
  pupil.dive.set_lamp(:white)
  pupil.read_hint(start + 1m)
  expect pupil.hint.tip.advice == :try_red
}

// The advice after each of these lamps, a millisecond apart, while she follows a far-off animal.
fn while_following(animal: Animal, lamps: [Lamp], minute: Minute = 0) -> List<Advice> {
  (start, chart) = (Clock.monotonic(), chart_of([seen(animal.species, 2000, 0)]))
  var hint = Hint(start), heard = List<Advice>()
  for i, lamp in lamps {
    scene = Scene { minute, lamp, submarine: Point { y: y_at(5000) } }
    hint.update([animal_at(:eel, 5000)], scene, chart, start + 1ms * i, followed: animal)
    heard.push(hint.tip.advice)
  }

  heard
}

test "while she follows, the lamp hints are about that animal, and never go back to a failed lamp" {
  expect while_following(animal_at(:squid, 170), [:off, :white, :off, :red, :off])
    == [:needs_light, :try_red, :try_red, :following(:squid, :dawn), :needs_light]
  expect while_following(animal_at(:jelly, 4800), [:red, :off, :white])
    == [:needs_white, :needs_white, :following(:jelly, :dawn)]
  expect while_following(animal_at(:dragon, 500), [:red, :off])
    == [:red_is_seen, :following(:dragon, :dawn)]
}

test "no lamp is asked for while daylight drowns the glow of the comb that she follows" {
  expect while_following(animal_at(:comb, 130), [:white], minute: 720) == [:following(:comb, :day)]
  expect while_following(animal_at(:comb, 430), [:white], minute: 720) == [:needs_dark]
}

test "starting, a stamp and ending each cut a hint short, and another's stamp doesn't" {
  (start, prawn) = (Clock.monotonic(), animal_at(:prawn, 2000))
  var chart = chart_of([seen(:prawn, 2000, 720), seen(:eel, 2000, 720)]), hint = Hint(start)
  hint.update([], deep, chart, start)
  hint.update([], deep, chart, start + 1ms, followed: prawn)
  expect hint.tip.advice.words() == "Following the Scarlet prawn. Where will it be at night?"

  at_dusk = Scene { ..deep, minute: 17 * 60 }
  chart.add(seen(:eel, 2000, 0))
  hint.update([], at_dusk, chart, start + 2ms, followed: prawn)
  expect hint.tip.advice == :following(:prawn, :night)
  chart.add(seen(:prawn, 2000, 0))
  hint.update([], at_dusk, chart, start + 3ms, followed: prawn)
  expect hint.tip.advice == :following(:prawn, :dusk)
  hint.update([], at_dusk, chart, start + 4ms)
  expect hint.tip.advice == :explore
}

// What she reads in one frame of following, and where any of that species is.
data Glance { words: Text, is_in_ring: Bool, is_in_reach: Bool }

// There are five frames a second, and the page updates the hint in every other one.
fn days_of_following(species: Species, lamp: Lamp, days: Int) -> List<Glance> {
  start = Clock.monotonic()
  var she = follower(species, lamp), hint = Hint(start), glances = List<Glance>()
  she.chart.add(seen(species, 2000, 0))
  for frame in 0..days * 240 * 5 {
    she.play(1, 5)
    (animals, scene) = (she.dive.ocean.animals, she.dive.scene)
    if frame % 2 == 0 {
      hint.update(animals, scene, she.chart, start + 200ms * frame, followed: she.animal())
    }

    kin = animals.filter(it => it.species == species)
    glances.push(Glance {
      words: hint.tip.advice.words(),
      is_in_ring: kin.any(it => distance(scene.submarine, it.position) <= 140),
      is_in_reach: kin.any(is_reachable),
    })
  }

  glances
}

test "for three days of following the whale, she's told to wait just while there's none for her" {
  set_time_limit(3m)
  waiting = "Waiting for the Boxhead whale to swim back."
  glances = days_of_following(:whale, :white, 3)
  expect glances.any(it => it.words == waiting)
  for now in 15..glances.size {
    (three_seconds, words) = (glances[now - 15..=now], glances[now].words)
    if three_seconds.all(it => not it.is_in_ring and not it.is_in_reach) { expect words == waiting }
    if three_seconds.all(it => it.is_in_ring) {
      expect words.starts_with("Following the Boxhead whale.")
        or words.starts_with("Boxhead whale: ")
    }
  }
}

test "for a day of following the squid with white, she's told to try red, and never to wait" {
  set_time_limit(3m)
  expect days_of_following(:squid, :white, 1).all(it => it.words.ends_with("Try the red one."))
}

// She's as far right as she can steer, and the whale that she follows is out of her reach.
fn advice_with_another(species: Species, x: F64, cruise: F64) -> Advice {
  y = y_at(2000)
  gone = Animal { ..animal_at(:whale, 2000), position: Point { x: 900.0, y } }
  other = Animal { ..animal_at(species, 2000), position: Point { x, y }, cruise }
  scene = Scene { minute: 0, lamp: :white, submarine: Point { x: steering_limit, y } }
  advise_follower(gone, [gone, other], scene, chart_of([seen(:whale, 2000, 0)])).advice
}

test advice_with_another {
  :whale, 580.0, 34.0   => :following(:whale, :dawn)
  :whale, 581.0, 34.0   => :waiting(:whale)
  :whale, -400.0, 34.0  => :following(:whale, :dawn)
  :whale, -570.0, -34.0 => :waiting(:whale)
  :prawn, 440.0, 0.0    => :waiting(:whale)
}
