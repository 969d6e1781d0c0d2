// How one animal swims.
import ./column { floor_y }
import ./point { Point, easing }
import ./species { Species }

// An animal that swims off one side of the ocean comes back on the other, out of sight.
pub const ocean_width = 2200.0

const escape_speed = 330.0
const agility = 2.5
const shallowest_y = 24.0

// `spread` is how far from the middle of its layer an animal may keep.
pub data Gait { speed: F64, spread: F64, school_size: Int = 1 }

pub table gait(species: Species) -> Gait {
  :sprat                                   => Gait { speed: 46.0, spread: 52.0, school_size: 14 }
  :lanternfish                             => Gait { speed: 30.0, spread: 140.0, school_size: 10 }
  :krill                                   => Gait { speed: 14.0, spread: 150.0, school_size: 10 }
  :turtle or :whale                        => Gait { speed: 34.0, spread: 70.0 }
  :sailjack                                => Gait { speed: 75.0, spread: 110.0 }
  :wrasse or :ray or :squid or :dragon     => Gait { speed: 34.0, spread: 150.0 }
  :hatchet or :prawn or :eel or :snailfish => Gait { speed: 22.0, spread: 170.0 }
  :cloak or :angler or :octopus            => Gait { speed: 15.0, spread: 180.0 }
  :comb or :chain or :jelly                => Gait { speed: 9.0, spread: 190.0 }
  :sea_pig                                 => Gait { speed: 7.0, spread: 0.0 }
}

pub data Animal {
  species: Species,
  position: Point,
  velocity: Point,
  cruise: F64,   // Its speed across when it's calm, which is negative if it's heading left.
  layer_y: F64,  // The middle of its layer, as far as it has caught up with that.
  lane: F64,     // How far below the middle of the layer it likes to be.
  quirk: F64,    // A number from 0 to 1 that varies its size and its rhythm.
  is_fleeing: Bool = false,
}

// Carries the animal along with its layer.
pub fn Animal.migrate(edit self, layer_y: F64, seconds: F64) {
  shift = (layer_y - @layer_y) * easing(2.0, seconds)
  @layer_y += shift
  @position.y += shift
}

pub fn Animal.wander(edit self, seconds: F64) {
  @is_fleeing = false
  homeward = ((@layer_y + @lane - @position.y) * 0.8).clamp(-60.0, 60.0)
  @swim(Point { x: @cruise, y: homeward }, seconds)
}

// The animal also turns its back on the lamp, or it would cruise straight into the light again.
pub fn Animal.flee(edit self, lamp: Point, seconds: F64) {
  @is_fleeing = true
  away = (@position.y - lamp.y).atan2(@position.x - lamp.x)
  @cruise = @cruise.copysign(away.cos())
  @swim(Point { x: away.cos() * escape_speed, y: away.sin() * escape_speed }, seconds)
}

// If it's left in peace for this long, it gets no further than this from the middle of the ocean.
pub fn Animal.furthest_across(self, seconds: F64) -> F64 {
  (cruising, coasting) = (@cruise * seconds, (@velocity.x - @cruise) / agility)
  max(
    max(@position.x.abs(), (@position.x + coasting).abs()),
    max((@position.x + cruising).abs(), (@position.x + cruising + coasting).abs()),
  )
}

fn Animal.swim(edit self, wanted: Point, seconds: F64) {
  @velocity = @velocity.toward(wanted, easing(agility, seconds))
  x = @position.x + @velocity.x * seconds
  @position = Point {
    x: (x + ocean_width / 2.0).floor_mod(ocean_width) - ocean_width / 2.0,
    y: (@position.y + @velocity.y * seconds).clamp(shallowest_y, floor_y),
  }
}
