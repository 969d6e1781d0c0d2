// Where the submarine is headed: where she has steered it, or after the animal that she follows.
import ./animal { Animal }
import ./column { y_at }
import ./light { Lamp, Light, lamplight }
import ./migration { layer_depth }
import ./point { Point, distance }
import ./reach { is_reachable }
import ./scene { Scene, steering_limit }
import ./senses { Lighting, is_startled }
import ./species { Species }

// This far from the animal, neither hides the other, and it's still well inside her ring.
const escort_gap = 108.0
const escort_behind = 55.0

// There's no room over a layer that's shallower than this.
const least_headroom = 300.0
const shallowest_y = 12.0

// The submarine trails a moving target by about this many seconds.
const lag = 0.25

// `followed` is the animal's place in the ocean's list, and `across` is where she has steered to.
pub type Helm {
  pub readonly followed: Size? = none,
  pub readonly across: F64 = 0.0,
  pub readonly faces_left: Bool = false,
}
  // Once she has taken over, only her asking again can start it following.
  claim every method except [follow] { @followed is none or old @followed is not none }

pub fn Helm.new() -> Helm {
  claim result.followed is none

  Helm {}
}

pub fn Helm.follow(edit self, species: Species, animals: [Animal], scene: Scene) {
  @followed = nearest_of(species, animals, scene)
}

// She carries on from where the submarine is.
pub fn Helm.take_over(edit self, submarine: Point) {
  claim @followed is none
  claim identical(@across, if old @followed is none { old @across } else { submarine.x })

  if @followed.take() is not none { @across = submarine.x }
}

pub fn Helm.steer_by(edit self, shift: F64, submarine: Point) {
  claim @followed is none

  @take_over(submarine)
  @faces_left = shift < 0.0
  @across = (@across + shift).clamp(-steering_limit, steering_limit)
}

// Where to head in this frame, if she has scrolled to `scrolled_y`.
pub fn Helm.course(edit self, scrolled_y: F64, animals: [Animal], scene: Scene) -> Point {
  // Unless she's following, no animal has any say.
  claim if old @followed is none {
    identical(result, Point { x: @across, y: scrolled_y }) and identical(self, old self)
  }

  // It keeps to its species, and to the same animal for as long as it can.
  claim if old @followed is some(before) {
    @followed is some(after)
      and animals[after].species == animals[before].species
      and if is_reachable(animals[before]) and not scares(scene.lamp, animals[before].species) {
        after == before
      } else {
        is_best_to_follow(animals[after], animals, scene)
      }
  }

  last = animals[@followed else return Point { x: @across, y: scrolled_y }]
  if not can_escort(last, scene.lamp) { @follow(last.species, animals, scene) }
  animal = animals[@followed else panic("there's still the last one")]
  layer_y = y_at(layer_depth(animal.species, scene.minute))
  if not can_escort(animal, scene.lamp) { return Point { x: scene.submarine.x, y: layer_y } }
  @faces_left = animal.position.x < scene.submarine.x
  place_beside(animal, layer_y)
}

// Chasing an animal that the lamp scares would drive it far out of its layer.
fn can_escort(animal: Animal, lamp: Lamp) -> Bool {
  is_reachable(animal) and not scares(lamp, animal.species)
}

fn scares(lamp: Lamp, species: Species) -> Bool {
  is_startled(species, Lighting {
    sky: Light { red: 0, green: 0, blue: 0 },
    lamp: lamplight(lamp, 0),
  })
}

// If any of its species is within her reach, this is the nearest of those.
spec fn is_best_to_follow(animal: Animal, animals: [Animal], scene: Scene) -> Bool {
  every other in animals {
    if other.species == animal.species and is_reachable(other) {
      is_reachable(animal)
        and distance(scene.submarine, animal.position) <= distance(scene.submarine, other.position)
    }
  }
}

fn nearest_of(species: Species, animals: [Animal], scene: Scene) -> Size? {
  claim if result is some(index) {
    index < animals.size
      and animals[index].species == species
      and is_best_to_follow(animals[index], animals, scene)
  } else {
    every animal in animals { animal.species != species }
  }

  var members = List<Size>()
  for index, animal in animals {
    invariant every earlier in 0..index {
      members.has(earlier) == (animals[earlier].species == species)
    }

    if animal.species == species { members.push(index) }
  }

  members.min_by(
    it => (not is_reachable(animals[it]), distance(scene.submarine, animals[it].position))
  )
}

// Behind the animal and above it, as far as the steering limit and the surface allow.
fn place_beside(animal: Animal, layer_y: F64) -> Point {
  // A layer moves at twice this gap a second. The limit is for its dash when the clock is set.
  migrating = ((layer_y - animal.layer_y) * 2.0).clamp(-180.0, 180.0)
  ahead = Point {
    x: animal.position.x + animal.velocity.x * lag,
    y: animal.position.y + (animal.velocity.y + migrating) * lag,
  }

  x = (ahead.x - escort_behind.copysign(animal.cruise)).clamp(-steering_limit, steering_limit)
  rise = max(0.0, escort_gap.powi(2) - (ahead.x - x).powi(2)).sqrt()
  y = if layer_y < least_headroom { ahead.y + rise } else { ahead.y - rise }
  Point { x, y: max(y, shallowest_y) }
}
