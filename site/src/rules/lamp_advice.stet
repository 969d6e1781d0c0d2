// Whether a lamp suits an animal, and what to tell her if hers doesn't.
import ./advice { Advice }
import ./animal { Animal }
import ./clock { Minute }
import ./column { depth_at }
import ./guide { best_lamp }
import ./light { Lamp, lamplight, skylight }
import ./point { Point, distance }
import ./scene { Scene }
import ./senses { Lighting, is_startled, is_visible }
import ./sighting { once_calm, ring_radius, sight }
import ./species { Species }

// A tap takes her right up to the animal, so the lamp has to show it and leave it calm all the way
// from the edge of her ring. How it looks from where she is now says nothing about that.
pub fn lamp_suits(animal: Animal, minute: Minute, lamp: Lamp) -> Bool {
  sky = skylight(depth_at(animal.position.y), minute)
  [ring_radius, 0].all(gap => {
    lighting = Lighting { sky, lamp: lamplight(lamp, gap) }
    is_visible(animal.species, lighting) and not is_startled(animal.species, lighting)
  })
}

// Setting the clock can strand a glass animal in daylight for a moment, where no lamp shows it.
pub fn can_be_met(animal: Animal, minute: Minute) -> Bool {
  claim result or every scene: Scene {
    if scene.minute == minute { sight(once_calm(animal), scene) is none }
  }

  lamp_suits(animal, minute, best_lamp(animal.species))
}

// Which lamp to switch to, or that hers will do.
pub fn how_to_chart(animal: Animal, scene: Scene, was_lamp_named: Bool = false) -> Advice {
  proved require can_be_met(animal, scene.minute)

  if lamp_suits(animal, scene.minute, scene.lamp) { return :tap_it }
  if scene.lamp == :off and not was_lamp_named { return :needs_light }
  match best_lamp(animal.species) {
    :white => :needs_white
    :red => :try_red
    :off => if animal.species.skin == :glass { :needs_dark } else { :red_is_seen }
  }
}

// With this lamp, the animal counts as seen wherever in her ring she has it. It may still be
// bolting from her last lamp, but this one doesn't keep it so.
pub spec fn can_chart(animal: Animal, minute: Minute, lamp: Lamp) -> Bool {
  // Only white spreads a fright. No animal swims as high as depth 0, where the sun can outshine it.
  may_catch_fright = lamp == :white and animal.species is :krill | :lanternfish
  if may_catch_fright and depth_at(animal.position.y) > 0 { return false }
  every submarine: Point {
    scene = Scene { minute, lamp, submarine }
    if scene.is_underwater() and distance(submarine, animal.position) <= ring_radius {
      sight(once_calm(animal), scene) is not none
    }
  }
}

// What the words say of the animal is so.
pub spec fn is_true_of(advice: Advice, species: Species) -> Bool {
  match advice {
    :try_red => species.is_shy and species.eyes != :all_colors
    :red_is_seen => species.is_shy and species.eyes == :all_colors
    :needs_white => species.skin == :blue
    :needs_dark => species.skin == :glass
    :needs_light | :tap_it => true
    :dive | :dawn | :dusk | :floor | :follow_one | :met_them_all | :explore => false
    :admire(_) | :following(_, _) | :tell_secret(_) | :waiting(_) => false
  }
}
