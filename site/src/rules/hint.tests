import ./advice { Advice }
import ./clock { Minute }
import ./column { y_at }
import ./point { Point, distance }
import ./reach { is_reachable }
import ./chart { chart_of, seen }
import ./dive { dive_at }
import ./helm { follower }
import ./samples { animal_at, noon }

const deep = Scene { minute: 0, lamp: :red, submarine: Point { y: y_at(2000) } }

// The jelly that this is about has gone by the next update.
fn fresh_hint(now: MonotonicTime) -> Hint {
  var hint = Hint(now)
  hint.update([animal_at(:jelly, 2000)], deep, Chart(), now)
  hint
}

test "a hint stays up for two seconds" {
  start = Clock.monotonic()
  var hint = fresh_hint(start)
  hint.update([], deep, Chart(), start + 1999ms)
  expect hint.tip.advice == :needs_white
  hint.update([], deep, Chart(), start + 2s)
  expect hint.tip.advice == :explore
}

fn a_moment_later(scene: Scene, chart: Chart = Chart(), was_clock_set: Bool = false) -> Advice {
  start = Clock.monotonic()
  var hint = fresh_hint(start)
  hint.update([], scene, chart, start + 1ms, was_clock_set)
  hint.tip.advice
}

test "switching the lamp, setting the clock, meeting an animal or surfacing cuts a hint short" {
  expect a_moment_later(Scene { ..deep, lamp: :off }) == :explore
  expect a_moment_later(Scene { ..deep, minute: 1 }, was_clock_set: true) == :explore
  expect a_moment_later(deep, chart: chart_of([seen(:prawn, 2000, 0)])) == :explore
  expect a_moment_later(Scene { ..deep, submarine: Point {} }) == :dive
}

test "traveling and a running clock don't cut a hint short" {
  expect a_moment_later(Scene { ..deep, minute: 1, submarine: Point { y: 50.0 } }) == :needs_white
}

test "among the lanternfish at 60 frames a second, each hint lasts two seconds" {
  start = Clock.monotonic()
  var dive = dive_at(580, noon), hint = Hint(start), changes = List<Int>()
  dive.set_lamp(:white)
  for frame in 0..20 * 60 {
    before = hint.tip.advice
    dive.advance(Point { y: y_at(580) }, 1.0 / 60.0)
    hint.update(dive.ocean.animals, dive.scene, Chart(), start + 1s * frame / 60)
    expect hint.tip.advice is :try_red | :explore
    if hint.tip.advice != before { changes.push(frame) }
  }

  expect 2 <= changes.size <= 10
  for i in 1..changes.size { expect changes[i] - changes[i - 1] >= 120 }
}

fn after_turning_off(animal: Animal, failed: Lamp) -> Advice {
  start = Clock.monotonic()
  var hint = Hint(start)
  hint.update([animal], Scene { ..deep, lamp: failed }, Chart(), start)
  for later in [1s, 5s] {
    hint.update([animal], Scene { ..deep, lamp: :off }, Chart(), start + later)
  }

  hint.tip.advice
}

test "if she turns off a lamp that has failed, she isn't told to try just any lamp" {
  expect after_turning_off(animal_at(:squid, 2000), :white) == :try_red
  expect after_turning_off(animal_at(:jelly, 2000), :red) == :needs_white
}

// The advice after each of these lamps, a millisecond apart, while she follows a far-off animal.
fn while_following(animal: Animal, lamps: [Lamp], minute: Minute = 0) -> List<Advice> {
  (start, chart) = (Clock.monotonic(), chart_of([seen(animal.species, 2000, 0)]))
  var hint = Hint(start), heard = List<Advice>()
  for i, lamp in lamps {
    scene = Scene { minute, lamp, submarine: Point { y: y_at(5000) } }
    hint.update([animal_at(:eel, 5000)], scene, chart, start + 1ms * i, followed: animal)
    heard.push(hint.tip.advice)
  }

  heard
}

test "while she follows, the lamp hints are about that animal, and never go back to a failed lamp" {
  expect while_following(animal_at(:squid, 170), [:off, :white, :off, :red, :off])
    == [:needs_light, :try_red, :try_red, :following(:squid, :dawn), :needs_light]
  expect while_following(animal_at(:jelly, 4800), [:red, :off, :white])
    == [:needs_white, :needs_white, :following(:jelly, :dawn)]
  expect while_following(animal_at(:dragon, 500), [:red, :off])
    == [:red_is_seen, :following(:dragon, :dawn)]
}

test "no lamp is asked for while daylight drowns the glow of the comb that she follows" {
  expect while_following(animal_at(:comb, 130), [:white], minute: 720) == [:following(:comb, :day)]
  expect while_following(animal_at(:comb, 430), [:white], minute: 720) == [:needs_dark]
}

test "starting, a stamp and ending each cut a hint short, and another's stamp doesn't" {
  (start, prawn) = (Clock.monotonic(), animal_at(:prawn, 2000))
  var chart = chart_of([seen(:prawn, 2000, 720), seen(:eel, 2000, 720)]), hint = Hint(start)
  hint.update([], deep, chart, start)
  hint.update([], deep, chart, start + 1ms, followed: prawn)
  expect hint.tip.advice.words() == "Following the Scarlet prawn. Where will it be at night?"

  at_dusk = Scene { ..deep, minute: 17 * 60 }
  chart.add(seen(:eel, 2000, 0))
  hint.update([], at_dusk, chart, start + 2ms, followed: prawn)
  expect hint.tip.advice == :following(:prawn, :night)
  chart.add(seen(:prawn, 2000, 0))
  hint.update([], at_dusk, chart, start + 3ms, followed: prawn)
  expect hint.tip.advice == :following(:prawn, :dusk)
  hint.update([], at_dusk, chart, start + 4ms)
  expect hint.tip.advice == :explore
}

// What she reads in one frame of following, and where any of that species is.
data Glance { words: Text, is_in_ring: Bool, is_in_reach: Bool }

// There are five frames a second, and the page updates the hint in every other one.
fn days_of_following(species: Species, lamp: Lamp, days: Int) -> List<Glance> {
  start = Clock.monotonic()
  var she = follower(species, lamp), hint = Hint(start), glances = List<Glance>()
  she.chart.add(seen(species, 2000, 0))
  for frame in 0..days * 240 * 5 {
    she.play(1, 5)
    (animals, scene) = (she.dive.ocean.animals, she.dive.scene)
    if frame % 2 == 0 {
      hint.update(animals, scene, she.chart, start + 200ms * frame, followed: she.animal())
    }

    kin = animals.filter(it => it.species == species)
    glances.push(Glance {
      words: hint.tip.advice.words(),
      is_in_ring: kin.any(it => distance(scene.submarine, it.position) <= 140),
      is_in_reach: kin.any(is_reachable),
    })
  }

  glances
}

test "for three days of following the whale, she's told to wait just while there's none for her" {
  set_time_limit(3m)
  waiting = "Waiting for the Boxhead whale to swim back."
  glances = days_of_following(:whale, :white, 3)
  expect glances.any(it => it.words == waiting)
  for now in 15..glances.size {
    (three_seconds, words) = (glances[now - 15..=now], glances[now].words)
    if three_seconds.all(it => not it.is_in_ring and not it.is_in_reach) { expect words == waiting }
    if three_seconds.all(it => it.is_in_ring) {
      expect words.starts_with("Following the Boxhead whale.")
        or words.starts_with("Boxhead whale: ")
    }
  }
}

test "for a day of following the squid with white, she's told to try red, and never to wait" {
  set_time_limit(3m)
  expect days_of_following(:squid, :white, 1).all(it => it.words.ends_with("Try the red one."))
}
