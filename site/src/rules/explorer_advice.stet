// Picks the hint while she's steering for herself, from what's around her.
import ./advice { Advice, Tip, asks_for }
import ./animal { Animal }
import ./chart { Chart }
import ./clock { dawn_start, dusk_end, twilight_length }
import ./column { Zone, floor_depth }
import ./lamp_advice { can_be_met, can_chart, how_to_chart, is_true_of }
import ./light { Lamp }
import ./point { distance }
import ./reach { can_steer_to, is_reachable }
import ./scene { Scene }
import ./sighting { is_in_plain_sight, once_calm, sight }
import ./species { Species }
import ./stamps { has_star }

const noticing_distance = 310

// An animal that bolts coasts well past the light that scared it, but not this far.
const bolting_distance = 500

// An animal that she hasn't met comes first, so no name is given away before it's on the chart.
pub fn advise_explorer(animals: [Animal], scene: Scene, chart: Chart, last: Tip = Tip {}) -> Tip {
  claim if result.advice.named() is some(species) { chart.has_met(species) }
  claim result.followed is none
    and result.advice is not :following(_, _) | :tell_secret(_) | :waiting(_)
  claim if result.advice == :floor {
    any species: Species { not chart.has_met(species) }
  }

  claim if result.advice is :follow_one | :met_them_all {
    every species: Species { chart.has_met(species) }
  }

  claim if result.advice is :follow_one | :met_them_all {
    (result.advice == :met_them_all) == every species: Species { has_star(chart, species) }
  }

  // Advice about a stranger is to tap it or to switch the lamp, and no other advice says either.
  claim (result.subject is not none)
    == (result.advice == :tap_it or Lamp.all.any(lamp => asks_for(result.advice, lamp)))
  claim not asks_for(result.advice, scene.lamp)

  // She's sent only after what she can get to, and told to tap only what she can chart.
  claim if result.subject is some(index) { can_steer_to(animals[index]) }
  claim if result.subject is some(index) and result.advice == :tap_it {
    can_chart(animals[index], scene.minute, scene.lamp)
  }

  // A lamp that's asked for by name works, so it's never one that has just failed.
  claim if result.subject is some(index) and result.advice != :needs_light {
    every lamp: Lamp {
      if asks_for(result.advice, lamp) { can_chart(animals[index], scene.minute, lamp) }
    }
  }

  // "Try a lamp" comes only with the lamp off, and never once a lamp has been named for that
  // animal.
  claim if result.advice == :needs_light {
    scene.lamp == :off and (result.subject != last.subject or last.advice is :needs_light | :tap_it)
  }

  // It's about an animal that she hasn't met. The first advice is true of its animal, and so is any
  // that follows true advice.
  claim if result.subject is some(index) {
    index < animals.size and not chart.has_met(animals[index].species)
  }

  claim if result.subject is some(index) {
    species = animals[index].species
    if last.subject != index or is_true_of(last.advice, species) {
      is_true_of(result.advice, species)
    }
  }

  // When it turns to another animal, that's the nearest stranger.
  claim if result.subject is some(index) and last.subject != index {
    is_nearest(animals[index], animals, scene, chart)
  }

  // No stranger is overlooked.
  claim if scene.is_underwater() and result.subject is none {
    every animal in animals { not is_stranger_within(310, animal, scene, chart) }
  }

  // Nor is she left with nothing while the one that she switched her lamp for is only a bolt away.
  claim if result.subject is not none
      and result.subject == last.subject
      and (last.had_lamp_advice or last.advice != :tap_it) {
    result.had_lamp_advice
  }

  claim if scene.is_underwater()
      and result.subject is none
      and last.had_lamp_advice
      and last.marked() is some(index) {
    index >= animals.size or not is_stranger_within(500, animals[index], scene, chart)
  }

  if not scene.is_underwater() { return Tip { advice: :dive } }
  if unfinished_subject(last, animals, scene, chart) is some(subject) {
    advice = how_to_chart(animals[subject], scene, was_lamp_named: last.advice.names_a_lamp())
    return Tip { advice, subject, had_lamp_advice: true }
  }

  nearest = nearest_stranger(animals, scene, chart)
    else marked_stranger(last, animals, scene, chart)
    else return Tip { advice: about_the_place(animals, scene, chart) }
  had_lamp_advice = last.had_lamp_advice and last.subject == nearest
  Tip { advice: how_to_chart(animals[nearest], scene), subject: nearest, had_lamp_advice }
}

// Advice about the lamp keeps to one animal until the lamp is right, or two neighbors that need
// different lamps could send her back and forth.
fn unfinished_subject(last: Tip, animals: [Animal], scene: Scene, chart: Chart) -> Size? {
  if last.advice == :tap_it { return none }
  animal = try animals.get(try last.subject)
  is_scared = last.advice is :try_red | :red_is_seen
  has_obeyed = asks_for(last.advice, scene.lamp)
  range = if is_scared or has_obeyed { bolting_distance } else { noticing_distance }
  if is_stranger_within(range, animal, scene, chart) { last.subject } else { none }
}

// An animal that she switched her lamp for may have bolted too far to be noticed afresh.
fn marked_stranger(last: Tip, animals: [Animal], scene: Scene, chart: Chart) -> Size? {
  if not last.had_lamp_advice { return none }
  animal = try animals.get(try last.marked())
  if is_stranger_within(bolting_distance, animal, scene, chart) { last.subject } else { none }
}

spec fn is_nearest(animal: Animal, animals: [Animal], scene: Scene, chart: Chart) -> Bool {
  every other in animals {
    not is_stranger_within(noticing_distance, other, scene, chart)
      or distance(scene.submarine, animal.position) <= distance(scene.submarine, other.position)
  }
}

fn nearest_stranger(animals: [Animal], scene: Scene, chart: Chart) -> Size? {
  claim if result is some(index) { is_nearest(animals[index], animals, scene, chart) }
  claim if result is some(index) {
    index < animals.size and is_stranger_within(noticing_distance, animals[index], scene, chart)
  } else {
    every animal in animals {
      not is_stranger_within(noticing_distance, animal, scene, chart)
    }
  }

  var strangers = List<Size>()
  for index, animal in animals {
    invariant every earlier in 0..index {
      strangers.has(earlier)
        == is_stranger_within(noticing_distance, animals[earlier], scene, chart)
    }

    if is_stranger_within(noticing_distance, animal, scene, chart) { strangers.push(index) }
  }

  strangers.min_by(it => distance(scene.submarine, animals[it].position))
}

fn is_stranger_within(range: Size, animal: Animal, scene: Scene, chart: Chart) -> Bool {
  // The claims above share this with the code, so it mustn't pass over anyone whom she could meet.
  spec is_near = distance(scene.submarine, animal.position) <= range
  claim if result { is_near and not chart.has_met(animal.species) }
  claim if is_near and not chart.has_met(animal.species) and is_reachable(animal) {
    result or every other: Scene {
      if other.minute == scene.minute { sight(once_calm(animal), other) is none }
    }
  }

  distance(scene.submarine, animal.position) <= range
    and not chart.has_met(animal.species)
    and is_reachable(animal)
    and can_be_met(animal, scene.minute)
}

fn about_the_place(animals: [Animal], scene: Scene, chart: Chart) -> Advice {
  if scene.depth() == floor_depth {
    if not Species.all.all(species => chart.has_met(species)) { return :floor }
    return if Species.all.all(species => has_star(chart, species)) {
      :met_them_all
    } else {
      :follow_one
    }
  }

  known = animals.first_where(it => is_in_plain_sight(it, scene) and chart.has_met(it.species))
  if known is some(animal) { return :admire(animal.species) }
  if scene.depth() > Zone.twilight.bottom { return :explore }
  if dawn_start <= scene.minute < dawn_start + twilight_length { return :dawn }
  if dusk_end - twilight_length <= scene.minute < dusk_end { :dusk } else { :explore }
}

// Whoever else is near, and whichever lamps she takes the advice to mean, two switches are enough.
pub proof fn the_advice_never_circles(
  animals: [Animal],
  chart: Chart,
  earlier: Tip,
  subject: Size,
  start: Scene,
  after_one: Scene,
  after_two: Scene,
) {
  spec first = advise_explorer(animals, start, chart, earlier)
  spec second = advise_explorer(animals, after_one, chart, first)
  spec third = advise_explorer(animals, after_two, chart, second)

  require subject < animals.size and first.subject == subject
  require every scene in [after_one, after_two] {
    scene.minute == start.minute
      and scene.is_underwater()
      and distance(scene.submarine, animals[subject].position) <= 500
  }

  require asks_for(first.advice, after_one.lamp)

  claim second.subject == subject
  claim if asks_for(second.advice, after_two.lamp) {
    third.advice == :tap_it and third.subject == subject
  }
}
