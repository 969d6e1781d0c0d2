// A nudge for the diver, from what's around her.
import ./animal { Animal }
import ./chart { Chart }
import ./clock { Minute, dawn_start, dusk_end, twilight_length }
import ./column { Zone, depth_at, floor_depth }
import ./guide { best_lamp, story }
import ./light { Lamp, lamplight, skylight }
import ./point { Point, distance }
import ./scene { Scene }
import ./senses { Lighting, is_startled, is_visible }
import ./sighting { is_in_plain_sight, ring_radius, sight }
import ./species { Species }

const noticing_distance = 310

pub type Advice =
  | dive
  | try_red
  | red_is_seen
  | get_closer
  | needs_light
  | needs_white
  | needs_dark
  | dawn
  | dusk
  | floor
  | explore
  | admire(Species)

pub fn Advice.words(self) -> Text {
  match self {
    :dive => "Scroll down to dive."
    :try_red => "Something here is shy of the white lamp. Try the red one."
    :red_is_seen => "That one is shy, and it can even see red! Turn your lamp off."
    :get_closer => "Who's that? Tap it, and keep it inside your ring."
    :needs_light => "Something is hiding in the dark. Try a lamp."
    :needs_white => "Something here stays black in red light. Try white."
    :needs_dark => "Something here is as clear as glass. Turn your lamp off."
    :dawn => "It's dawn. Whole layers of animals are sinking away from the light."
    :dusk => "It's dusk. Whole layers of animals are rising. Can you follow one?"
    :floor => "You've reached the trench floor! Who did you miss on the way?"
    :explore => "Go deeper, or change the hour and see who comes."
    :admire(species) => "{species.label}: {story(species)}"
  }
}

// The lamps that a child might switch to on reading those words.
pub table asks_for(advice: Advice, lamp: Lamp) -> Bool {
  :try_red                    | :red           => true
  :needs_white                | :white         => true
  :needs_light                | :white or :red => true
  :red_is_seen or :needs_dark | :off           => true
  _                           | _              => false
}

// With this lamp, the animal counts as seen wherever in her ring she has it.
spec fn can_chart(animal: Animal, minute: Minute, lamp: Lamp) -> Bool {
  every submarine: Point {
    scene = Scene { minute, lamp, submarine }
    if scene.is_underwater() and distance(submarine, animal.position) <= ring_radius {
      sight(animal, scene) is not none
    }
  }
}

// An animal that she hasn't met comes first, so no name is given away before it's on the chart.
pub fn advise(animals: [Animal], scene: Scene, chart: Chart) -> Advice {
  if not scene.is_underwater() { return :dive }
  strangers = animals.filter(
    it => distance(scene.submarine, it.position) <= noticing_distance
      and not chart.has_met(it.species)
      and can_be_met(it, scene.minute)
  )
  nearest = strangers.min_by(it => distance(scene.submarine, it.position))
    else return about_the_place(animals, scene)
  about_a_stranger(nearest, scene)
}

// A tap takes her right up to the animal, so the lamp has to show it and leave it calm all the way
// from the edge of her ring. How it looks from where she is now says nothing about that.
fn lamp_suits(animal: Animal, minute: Minute, lamp: Lamp) -> Bool {
  sky = skylight(depth_at(animal.position.y), minute)
  [ring_radius, 0].all(gap => {
    lighting = Lighting { sky, lamp: lamplight(lamp, gap) }
    is_visible(animal.species, lighting) and not is_startled(animal.species, lighting)
  })
}

// Setting the clock can strand a glass animal in daylight for a moment, where no lamp shows it.
fn can_be_met(animal: Animal, minute: Minute) -> Bool {
  claim result or every scene: Scene {
    if scene.minute == minute { sight(animal, scene) is none }
  }

  lamp_suits(animal, minute, best_lamp(animal.species))
}

fn about_a_stranger(animal: Animal, scene: Scene) -> Advice {
  proved require can_be_met(animal, scene.minute)

  // She's told to tap only what she can chart, and otherwise to switch the lamp.
  claim if result == :get_closer { can_chart(animal, scene.minute, scene.lamp) }
  claim result == :get_closer or Lamp.all.any(lamp => asks_for(result, lamp))
  claim not asks_for(result, scene.lamp)

  // A lamp that's asked for by name works, so it's never one that has just failed.
  claim every lamp: Lamp {
    if asks_for(result, lamp) and result != :needs_light { can_chart(animal, scene.minute, lamp) }
  }

  if lamp_suits(animal, scene.minute, scene.lamp) { return :get_closer }
  if scene.lamp == :off { return :needs_light }
  match best_lamp(animal.species) {
    :white => :needs_white
    :red => :try_red
    :off => if animal.species.skin == :glass { :needs_dark } else { :red_is_seen }
  }
}

// Whichever lamps she takes the advice to mean, two switches are enough.
pub proof fn the_advice_never_circles(animal: Animal, first: Scene, second: Scene, third: Scene) {
  require can_be_met(animal, first.minute)
  require first.minute == second.minute and second.minute == third.minute
  require asks_for(about_a_stranger(animal, first), second.lamp)
  require asks_for(about_a_stranger(animal, second), third.lamp)
  claim about_a_stranger(animal, third) == :get_closer
}

fn about_the_place(animals: [Animal], scene: Scene) -> Advice {
  if scene.depth() == floor_depth { return :floor }
  if animals.first_where(it => is_in_plain_sight(it, scene)) is some(animal) {
    return :admire(animal.species)
  }

  if scene.depth() > Zone.twilight.bottom { return :explore }
  if dawn_start <= scene.minute < dawn_start + twilight_length { return :dawn }
  if dusk_end - twilight_length <= scene.minute < dusk_end { :dusk } else { :explore }
}
