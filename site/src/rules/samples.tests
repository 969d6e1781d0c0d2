// Values that the rules' tests share.
import ./animal { Animal }
import ./column { Depth, y_at }
import ./point { Point }
import ./species { Species }

pub const noon = 12 * 60

// In frames a second. At less than the first, the page slows the dive down.
pub const frame_rates = [5, 60, 144]

// Any place from side to side that she can steer to.
pub type Across = Int where -440 <= it <= 440

pub fn animal_at(species: Species, depth: Depth) -> Animal {
  y = y_at(depth)
  Animal {
    species,
    position: Point { y },
    velocity: Point {},
    cruise: 1.0,
    layer_y: y,
    lane: 0.0,
    quirk: 0.0,
  }
}
