// Picks the hint while she's following an animal.
import ./advice { Tip, asks_for }
import ./animal { Animal }
import ./chart { Chart }
import ./lamp_advice { can_be_met, can_chart, how_to_chart, is_true_of, lamp_suits }
import ./light { Lamp }
import ./point { distance }
import ./reach { is_reachable }
import ./scene { Scene }
import ./sighting { once_calm, ring_radius, sight }
import ./stamps { has_star, next_blank }

// The advice is about that animal's species alone, however far off it is.
pub fn advise_follower(
  animal: Animal,
  animals: [Animal],
  scene: Scene,
  chart: Chart,
  last: Tip = Tip {},
) -> Tip {
  spec species = animal.species
  spec is_about_the_lamp = Lamp.all.any(lamp => asks_for(result.advice, lamp))
  claim result.followed == species and result.subject is none and result.advice != :tap_it

  // It asks for another lamp, or else hers will do, or else none would.
  claim not asks_for(result.advice, scene.lamp)
  claim is_about_the_lamp or can_chart(animal, scene.minute, scene.lamp) or every other: Scene {
    if other.minute == scene.minute { sight(once_calm(animal), other) is none }
  }

  // The lamps are named under the same rules as for a stranger.
  claim if result.advice != :needs_light {
    every lamp: Lamp {
      if asks_for(result.advice, lamp) { can_chart(animal, scene.minute, lamp) }
    }
  }

  claim if result.advice == :needs_light {
    scene.lamp == :off
      and (last.followed != species
        or last.advice is not :try_red | :red_is_seen | :needs_white | :needs_dark)
  }

  claim if is_about_the_lamp and (last.followed != species or is_true_of(last.advice, species)) {
    is_true_of(result.advice, species)
  }

  // She's told to wait only with a lamp that would do, and never for one that's in her ring.
  claim if result.advice is :waiting(_) {
    can_chart(animal, scene.minute, scene.lamp) and every other in animals {
      other.species != species or distance(scene.submarine, other.position) > 140
    }
  }

  // Unless the trouble is the light, she's told to wait just when none is in her ring or her reach.
  spec is_any_at_hand = is_at_hand(animal, scene)
    or any other in animals { other.species == species and is_at_hand(other, scene) }

  claim if not is_about_the_lamp and can_be_met(animal, scene.minute) {
    (result.advice is :waiting(_)) == not is_any_at_hand
  }

  // Otherwise it asks about the next blank stamp, and keeps the secret until there's none.
  claim is_about_the_lamp or match result.advice {
    :following(named, part) => named == species and next_blank(chart, species, scene.minute) == part
    :tell_secret(named) => named == species and has_star(chart, species)
    :waiting(named) => named == species
    else => false
  }

  followed = animal.species
  will_lamp_do = lamp_suits(animal, scene.minute, scene.lamp)
  if can_be_met(animal, scene.minute) and not will_lamp_do {
    was_lamp_named = last.followed == followed and last.advice.names_a_lamp()
    return Tip { advice: how_to_chart(animal, scene, was_lamp_named), followed }
  }

  has_company =
    is_at_hand(animal, scene) or animals.any(it => it.species == followed and is_at_hand(it, scene))
  if will_lamp_do and not has_company { return Tip { advice: :waiting(followed), followed } }

  blank = next_blank(chart, followed, scene.minute)
    else return Tip { advice: :tell_secret(followed), followed }
  Tip { advice: :following(followed, blank), followed }
}

// It's in her ring, or the submarine would go after it.
fn is_at_hand(animal: Animal, scene: Scene) -> Bool {
  claim result == (distance(scene.submarine, animal.position) <= 140 or is_reachable(animal))

  distance(scene.submarine, animal.position) <= ring_radius or is_reachable(animal)
}
