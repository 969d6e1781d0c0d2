// Her reach, which is as far to each side as she can take her ring.
import ./animal { Animal }
import ./point { Point, distance }
import ./scene { steering_limit }
import ./sighting { ring_radius }

// A hint is held for two seconds, and may wait 0.4 more for the page to update it.
const longest_hold = 2.4

// Animals swim further to each side than she can follow, so one that's about to do so is left
// alone.
pub fn is_reachable(animal: Animal) -> Bool {
  claim if result { can_steer_to(animal) }
  claim if animal.position.x.abs() <= 580.0
      and animal.furthest_across(2.4) <= 580.0
      and 0.0 <= animal.position.y <= 12000.0 {
    result
  }

  // So a slip in `furthest_across` can't turn them all away.
  spec is_calm = animal.cruise.abs() <= 90.0 and animal.velocity.x.abs() <= 90.0
  claim if is_calm and animal.position.x.abs() <= 290.0 and 0.0 <= animal.position.y <= 12000.0 {
    result
  }

  closest = Point { ..animal.position, x: animal.position.x.clamp(-steering_limit, steering_limit) }
  distance(closest, animal.position) <= ring_radius
    and animal.furthest_across(longest_hold) <= steering_limit + F64(ring_radius)
}

// Some tap would bring the animal into her ring, though she stops at the steering limit.
pub spec fn can_steer_to(animal: Animal) -> Bool {
  any tap: Point {
    stop = Point { x: tap.x.clamp(-steering_limit, steering_limit), y: tap.y }
    distance(stop, animal.position) <= ring_radius
  }
}
