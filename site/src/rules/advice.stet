// A nudge for the diver, from what's around her.
import ./animal { Animal }
import ./chart { Chart }
import ./clock { Minute, dawn_start, dusk_end, twilight_length }
import ./column { Zone, depth_at, floor_depth }
import ./guide { best_lamp, story }
import ./light { Lamp, lamplight, skylight }
import ./point { Point, distance }
import ./scene { Scene, steering_limit }
import ./senses { Lighting, is_startled, is_visible }
import ./sighting { is_in_plain_sight, once_calm, ring_radius, sight }
import ./species { Species }
import ./stamps { DayPart, has_star, next_blank, secret }

const noticing_distance = 310

// An animal that bolts coasts well past the light that scared it, but not this far.
const bolting_distance = 500

// A hint is held for two seconds, and may wait 0.4 more for the page to update it.
const longest_hold = 2.4

pub type Advice =
  | dive
  | try_red
  | red_is_seen
  | tap_it
  | needs_light
  | needs_white
  | needs_dark
  | dawn
  | dusk
  | floor
  | follow_one
  | met_them_all
  | explore
  | admire(Species)
  | following(Species, DayPart)
  | tell_secret(Species)
  | waiting(Species)

pub fn Advice.words(self) -> Text {
  match self {
    :dive => "Scroll down to dive."
    :try_red => "Something here is shy of the white lamp. Try the red one."
    :red_is_seen => "That one is shy, and it can even see red! Turn your lamp off."
    :tap_it => "Who's that? Tap it, and keep it inside your ring."
    :needs_light => "Something here is hard to see. Try a lamp."
    :needs_white => "Something here stays black in red light. Try white."
    :needs_dark => "Something here is as clear as glass. Turn your lamp off."
    :dawn => "It's dawn. Whole layers of animals are sinking away from the light."
    :dusk => "It's dusk. Whole layers of animals are rising. Can you follow one?"
    :floor => "You've reached the trench floor! Who did you miss on the way?"
    :follow_one => "You've met them all! Open your logbook and follow one."
    :met_them_all => "You've reached the trench floor, and you've met them all!"
    :explore => "Go deeper, or change the hour and see who comes."
    :admire(species) => "{species.label}: {story(species)}"
    :following(species, part) => "Following the {species.label}. Where will it be {part.when}?"
    :tell_secret(species) => "{species.label}: {secret(species)}"
    :waiting(species) => "Waiting for the {species.label} to swim back."
  }
}

// The species whose name is in those words.
pub fn Advice.named(self) -> Species? {
  match self {
    :admire(species) | :following(species, _) | :tell_secret(species) | :waiting(species) => species
    else => none
  }
}

// The lamps that a child might switch to on reading those words.
pub table asks_for(advice: Advice, lamp: Lamp) -> Bool {
  :try_red                    | :red           => true
  :needs_white                | :white         => true
  :needs_light                | :white or :red => true
  :red_is_seen or :needs_dark | :off           => true
  _                           | _              => false
}

// "Try a lamp" leaves the choice to her, so it isn't one of these.
pub fn Advice.names_a_lamp(self) -> Bool {
  self is :try_red | :red_is_seen | :needs_white | :needs_dark
}

// With this lamp, the animal counts as seen wherever in her ring she has it. It may still be
// bolting from her last lamp, but this one doesn't keep it so.
spec fn can_chart(animal: Animal, minute: Minute, lamp: Lamp) -> Bool {
  // Only white spreads a fright. No animal swims as high as depth 0, where the sun can outshine it.
  may_catch_fright = lamp == :white and animal.species is :krill | :lanternfish
  if may_catch_fright and depth_at(animal.position.y) > 0 { return false }
  every submarine: Point {
    scene = Scene { minute, lamp, submarine }
    if scene.is_underwater() and distance(submarine, animal.position) <= ring_radius {
      sight(once_calm(animal), scene) is not none
    }
  }
}

// Some tap would bring the animal into her ring, though she stops at the steering limit.
spec fn can_steer_to(animal: Animal) -> Bool {
  any tap: Point {
    stop = Point { x: tap.x.clamp(-steering_limit, steering_limit), y: tap.y }
    distance(stop, animal.position) <= ring_radius
  }
}

// What the words say of the animal is so.
spec fn is_true_of(advice: Advice, species: Species) -> Bool {
  match advice {
    :try_red => species.is_shy and species.eyes != :all_colors
    :red_is_seen => species.is_shy and species.eyes == :all_colors
    :needs_white => species.skin == :blue
    :needs_dark => species.skin == :glass
    :needs_light | :tap_it => true
    :dive | :dawn | :dusk | :floor | :follow_one | :met_them_all | :explore => false
    :admire(_) | :following(_, _) | :tell_secret(_) | :waiting(_) => false
  }
}

// Advice, and whom it's about. A stranger is an animal whose species she hasn't met.
pub data Tip {
  advice: Advice = :dive,
  subject: Size? = none,          // The stranger's place in the ocean's list.
  had_lamp_advice: Bool = false,  // An earlier tip about that stranger was to switch the lamp.
  followed: Species? = none,      // The species that she's following.
} where subject is none or advice is :tap_it | :needs_light or advice.names_a_lamp()

// The subject, if she's told to tap it.
pub fn Tip.marked(self) -> Size? {
  claim result is none or result == @subject

  if @advice == :tap_it { @subject } else { none }
}

// An animal that she hasn't met comes first, so no name is given away before it's on the chart.
pub fn advise(animals: [Animal], scene: Scene, chart: Chart, last: Tip = Tip {}) -> Tip {
  claim if result.advice.named() is some(species) { chart.has_met(species) }
  claim result.followed is none
    and result.advice is not :following(_, _) | :tell_secret(_) | :waiting(_)
  claim if result.advice == :floor {
    any species: Species { not chart.has_met(species) }
  }

  claim if result.advice is :follow_one | :met_them_all {
    every species: Species { chart.has_met(species) }
  }

  claim if result.advice is :follow_one | :met_them_all {
    (result.advice == :met_them_all) == every species: Species { has_star(chart, species) }
  }

  // Advice about a stranger is to tap it or to switch the lamp, and no other advice says either.
  claim (result.subject is not none)
    == (result.advice == :tap_it or Lamp.all.any(lamp => asks_for(result.advice, lamp)))
  claim not asks_for(result.advice, scene.lamp)

  // She's sent only after what she can get to, and told to tap only what she can chart.
  claim if result.subject is some(index) { can_steer_to(animals[index]) }
  claim if result.subject is some(index) and result.advice == :tap_it {
    can_chart(animals[index], scene.minute, scene.lamp)
  }

  // A lamp that's asked for by name works, so it's never one that has just failed.
  claim if result.subject is some(index) and result.advice != :needs_light {
    every lamp: Lamp {
      if asks_for(result.advice, lamp) { can_chart(animals[index], scene.minute, lamp) }
    }
  }

  // "Try a lamp" comes only with the lamp off, and never once a lamp has been named for that
  // animal.
  claim if result.advice == :needs_light {
    scene.lamp == :off and (result.subject != last.subject or last.advice is :needs_light | :tap_it)
  }

  // It's about an animal that she hasn't met. The first advice is true of its animal, and so is any
  // that follows true advice.
  claim if result.subject is some(index) {
    index < animals.size and not chart.has_met(animals[index].species)
  }

  claim if result.subject is some(index) {
    species = animals[index].species
    if last.subject != index or is_true_of(last.advice, species) {
      is_true_of(result.advice, species)
    }
  }

  // When it turns to another animal, that's the nearest stranger.
  claim if result.subject is some(index) and last.subject != index {
    is_nearest(animals[index], animals, scene, chart)
  }

  // No stranger is overlooked.
  claim if scene.is_underwater() and result.subject is none {
    every animal in animals { not is_stranger_within(310, animal, scene, chart) }
  }

  // Nor is she left with nothing while the one that she switched her lamp for is only a bolt away.
  claim if result.subject is not none
      and result.subject == last.subject
      and (last.had_lamp_advice or last.advice != :tap_it) {
    result.had_lamp_advice
  }

  claim if scene.is_underwater()
      and result.subject is none
      and last.had_lamp_advice
      and last.marked() is some(index) {
    index >= animals.size or not is_stranger_within(500, animals[index], scene, chart)
  }

  if not scene.is_underwater() { return Tip { advice: :dive } }
  if last.unfinished_subject(animals, scene, chart) is some(subject) {
    advice = how_to_chart(animals[subject], scene, was_lamp_named: last.advice.names_a_lamp())
    return Tip { advice, subject, had_lamp_advice: true }
  }

  nearest = nearest_stranger(animals, scene, chart)
    else last.marked_stranger(animals, scene, chart)
    else return Tip { advice: about_the_place(animals, scene, chart) }
  had_lamp_advice = last.had_lamp_advice and last.subject == nearest
  Tip { advice: how_to_chart(animals[nearest], scene), subject: nearest, had_lamp_advice }
}

// While she follows an animal, the advice is about its species alone, however far off it is.
pub fn advise_follower(
  animal: Animal,
  animals: [Animal],
  scene: Scene,
  chart: Chart,
  last: Tip = Tip {},
) -> Tip {
  spec species = animal.species
  spec is_about_the_lamp = Lamp.all.any(lamp => asks_for(result.advice, lamp))
  claim result.followed == species and result.subject is none and result.advice != :tap_it

  // It asks for another lamp, or else hers will do, or else none would.
  claim not asks_for(result.advice, scene.lamp)
  claim is_about_the_lamp or can_chart(animal, scene.minute, scene.lamp) or every other: Scene {
    if other.minute == scene.minute { sight(once_calm(animal), other) is none }
  }

  // The lamps are named under the same rules as for a stranger.
  claim if result.advice != :needs_light {
    every lamp: Lamp {
      if asks_for(result.advice, lamp) { can_chart(animal, scene.minute, lamp) }
    }
  }

  claim if result.advice == :needs_light {
    scene.lamp == :off
      and (last.followed != species
        or last.advice is not :try_red | :red_is_seen | :needs_white | :needs_dark)
  }

  claim if is_about_the_lamp and (last.followed != species or is_true_of(last.advice, species)) {
    is_true_of(result.advice, species)
  }

  // She's told to wait only with a lamp that would do, and never for one that's in her ring.
  claim if result.advice is :waiting(_) {
    can_chart(animal, scene.minute, scene.lamp) and every other in animals {
      other.species != species or distance(scene.submarine, other.position) > 140
    }
  }

  // Unless the trouble is the light, she's told to wait just when none is in her ring or her reach.
  spec is_any_at_hand = is_at_hand(animal, scene)
    or any other in animals { other.species == species and is_at_hand(other, scene) }

  claim if not is_about_the_lamp and can_be_met(animal, scene.minute) {
    (result.advice is :waiting(_)) == not is_any_at_hand
  }

  // Otherwise it asks about the next blank stamp, and keeps the secret until there's none.
  claim is_about_the_lamp or match result.advice {
    :following(named, part) => named == species and next_blank(chart, species, scene.minute) == part
    :tell_secret(named) => named == species and has_star(chart, species)
    :waiting(named) => named == species
    else => false
  }

  followed = animal.species
  will_lamp_do = lamp_suits(animal, scene.minute, scene.lamp)
  if can_be_met(animal, scene.minute) and not will_lamp_do {
    was_lamp_named = last.followed == followed and last.advice.names_a_lamp()
    return Tip { advice: how_to_chart(animal, scene, was_lamp_named), followed }
  }

  has_company =
    is_at_hand(animal, scene) or animals.any(it => it.species == followed and is_at_hand(it, scene))
  if will_lamp_do and not has_company { return Tip { advice: :waiting(followed), followed } }

  blank = next_blank(chart, followed, scene.minute)
    else return Tip { advice: :tell_secret(followed), followed }
  Tip { advice: :following(followed, blank), followed }
}

// It's in her ring, or the submarine would go after it.
fn is_at_hand(animal: Animal, scene: Scene) -> Bool {
  claim result == (distance(scene.submarine, animal.position) <= 140 or is_reachable(animal))

  distance(scene.submarine, animal.position) <= ring_radius or is_reachable(animal)
}

// Advice about the lamp keeps to one animal until the lamp is right, or two neighbors that need
// different lamps could send her back and forth.
fn Tip.unfinished_subject(self, animals: [Animal], scene: Scene, chart: Chart) -> Size? {
  if @advice == :tap_it { return none }
  animal = try animals.get(try @subject)
  is_scared = @advice is :try_red | :red_is_seen
  has_obeyed = asks_for(@advice, scene.lamp)
  reach = if is_scared or has_obeyed { bolting_distance } else { noticing_distance }
  if is_stranger_within(reach, animal, scene, chart) { @subject } else { none }
}

// An animal that she switched her lamp for may have bolted too far to be noticed afresh.
fn Tip.marked_stranger(self, animals: [Animal], scene: Scene, chart: Chart) -> Size? {
  if not @had_lamp_advice { return none }
  animal = try animals.get(try @marked())
  if is_stranger_within(bolting_distance, animal, scene, chart) { @subject } else { none }
}

spec fn is_nearest(animal: Animal, animals: [Animal], scene: Scene, chart: Chart) -> Bool {
  every other in animals {
    not is_stranger_within(noticing_distance, other, scene, chart)
      or distance(scene.submarine, animal.position) <= distance(scene.submarine, other.position)
  }
}

fn nearest_stranger(animals: [Animal], scene: Scene, chart: Chart) -> Size? {
  claim if result is some(index) { is_nearest(animals[index], animals, scene, chart) }
  claim if result is some(index) {
    index < animals.size and is_stranger_within(noticing_distance, animals[index], scene, chart)
  } else {
    every animal in animals {
      not is_stranger_within(noticing_distance, animal, scene, chart)
    }
  }

  var strangers = List<Size>()
  for index, animal in animals {
    invariant every earlier in 0..index {
      strangers.has(earlier)
        == is_stranger_within(noticing_distance, animals[earlier], scene, chart)
    }

    if is_stranger_within(noticing_distance, animal, scene, chart) { strangers.push(index) }
  }

  strangers.min_by(it => distance(scene.submarine, animals[it].position))
}

fn is_stranger_within(reach: Size, animal: Animal, scene: Scene, chart: Chart) -> Bool {
  // The claims above share this with the code, so it mustn't pass over anyone whom she could meet.
  spec is_near = distance(scene.submarine, animal.position) <= reach
  claim if result { is_near and not chart.has_met(animal.species) }
  claim if is_near and not chart.has_met(animal.species) and is_reachable(animal) {
    result or every other: Scene {
      if other.minute == scene.minute { sight(once_calm(animal), other) is none }
    }
  }

  distance(scene.submarine, animal.position) <= reach
    and not chart.has_met(animal.species)
    and is_reachable(animal)
    and can_be_met(animal, scene.minute)
}

// Animals swim further to each side than she can follow, so one that's about to do so is left
// alone.
pub fn is_reachable(animal: Animal) -> Bool {
  claim if result { can_steer_to(animal) }
  claim if animal.position.x.abs() <= 580.0
      and animal.furthest_across(2.4) <= 580.0
      and 0.0 <= animal.position.y <= 12000.0 {
    result
  }

  // So a slip in `furthest_across` can't turn them all away.
  spec is_calm = animal.cruise.abs() <= 90.0 and animal.velocity.x.abs() <= 90.0
  claim if is_calm and animal.position.x.abs() <= 290.0 and 0.0 <= animal.position.y <= 12000.0 {
    result
  }

  closest = Point { ..animal.position, x: animal.position.x.clamp(-steering_limit, steering_limit) }
  distance(closest, animal.position) <= ring_radius
    and animal.furthest_across(longest_hold) <= steering_limit + F64(ring_radius)
}

// A tap takes her right up to the animal, so the lamp has to show it and leave it calm all the way
// from the edge of her ring. How it looks from where she is now says nothing about that.
fn lamp_suits(animal: Animal, minute: Minute, lamp: Lamp) -> Bool {
  sky = skylight(depth_at(animal.position.y), minute)
  [ring_radius, 0].all(gap => {
    lighting = Lighting { sky, lamp: lamplight(lamp, gap) }
    is_visible(animal.species, lighting) and not is_startled(animal.species, lighting)
  })
}

// Setting the clock can strand a glass animal in daylight for a moment, where no lamp shows it.
fn can_be_met(animal: Animal, minute: Minute) -> Bool {
  claim result or every scene: Scene {
    if scene.minute == minute { sight(once_calm(animal), scene) is none }
  }

  lamp_suits(animal, minute, best_lamp(animal.species))
}

// Which lamp to switch to, or that hers will do.
fn how_to_chart(animal: Animal, scene: Scene, was_lamp_named: Bool = false) -> Advice {
  proved require can_be_met(animal, scene.minute)

  if lamp_suits(animal, scene.minute, scene.lamp) { return :tap_it }
  if scene.lamp == :off and not was_lamp_named { return :needs_light }
  match best_lamp(animal.species) {
    :white => :needs_white
    :red => :try_red
    :off => if animal.species.skin == :glass { :needs_dark } else { :red_is_seen }
  }
}

// Whoever else is near, and whichever lamps she takes the advice to mean, two switches are enough.
pub proof fn the_advice_never_circles(
  animals: [Animal],
  chart: Chart,
  earlier: Tip,
  subject: Size,
  start: Scene,
  after_one: Scene,
  after_two: Scene,
) {
  spec first = advise(animals, start, chart, earlier)
  spec second = advise(animals, after_one, chart, first)
  spec third = advise(animals, after_two, chart, second)

  require subject < animals.size and first.subject == subject
  require every scene in [after_one, after_two] {
    scene.minute == start.minute
      and scene.is_underwater()
      and distance(scene.submarine, animals[subject].position) <= 500
  }

  require asks_for(first.advice, after_one.lamp)

  claim second.subject == subject
  claim if asks_for(second.advice, after_two.lamp) {
    third.advice == :tap_it and third.subject == subject
  }
}

fn about_the_place(animals: [Animal], scene: Scene, chart: Chart) -> Advice {
  if scene.depth() == floor_depth {
    if not Species.all.all(species => chart.has_met(species)) { return :floor }
    return if Species.all.all(species => has_star(chart, species)) {
      :met_them_all
    } else {
      :follow_one
    }
  }

  known = animals.first_where(it => is_in_plain_sight(it, scene) and chart.has_met(it.species))
  if known is some(animal) { return :admire(animal.species) }
  if scene.depth() > Zone.twilight.bottom { return :explore }
  if dawn_start <= scene.minute < dawn_start + twilight_length { return :dawn }
  if dusk_end - twilight_length <= scene.minute < dusk_end { :dusk } else { :explore }
}
