// Where each species gathers at each time of day. Nothing here says "rise at dusk". A layer follows
// its favorite brightness, and that brightness climbs as the sky dims.
import ./clock { Minute }
import ./column { Depth }
import ./light { Level, sky_level, skylight }
import ./species { Species }

// A species never leaves its range, whatever the light does.
data Habitat { favorite: Level, top: Depth, bottom: Depth } where top <= bottom

table habitat(species: Species) -> Habitat {
  :sprat       => Habitat { favorite: 991, top: 7, bottom: 60 }
  :turtle      => Habitat { favorite: 981, top: 14, bottom: 60 }
  :wrasse      => Habitat { favorite: 940, top: 22, bottom: 110 }
  :sailjack    => Habitat { favorite: 885, top: 30, bottom: 200 }
  :ray         => Habitat { favorite: 825, top: 70, bottom: 250 }
  :krill       => Habitat { favorite: 720, top: 40, bottom: 400 }
  :comb        => Habitat { favorite: 570, top: 130, bottom: 500 }
  :lanternfish => Habitat { favorite: 420, top: 90, bottom: 750 }
  :squid       => Habitat { favorite: 330, top: 150, bottom: 900 }
  :hatchet     => Habitat { favorite: 230, top: 250, bottom: 900 }
  :prawn       => Habitat { favorite: 70, top: 350, bottom: 1200 }
  :whale       => Habitat { favorite: 0, top: 700, bottom: 2000 }
  :dragon      => Habitat { favorite: 0, top: 450, bottom: 1500 }
  :cloak       => Habitat { favorite: 0, top: 900, bottom: 1600 }
  :angler      => Habitat { favorite: 0, top: 1800, bottom: 2400 }
  :eel         => Habitat { favorite: 0, top: 2350, bottom: 3000 }
  :chain       => Habitat { favorite: 0, top: 2900, bottom: 3500 }
  :octopus     => Habitat { favorite: 0, top: 3850, bottom: 4500 }
  :jelly       => Habitat { favorite: 0, top: 4800, bottom: 5500 }
  :snailfish   => Habitat { favorite: 0, top: 6000, bottom: 7000 }
  :sea_pig     => Habitat { favorite: 0, top: 7000, bottom: 7000 }
}

// A predator hunts this many meters above and below its own layer.
pub data Hunt { predator: Species, prey: Species, range: Depth }

pub const food_web = [
  Hunt { predator: :sailjack, prey: :sprat, range: 20 },
  Hunt { predator: :sailjack, prey: :wrasse, range: 22 },
  Hunt { predator: :sailjack, prey: :lanternfish, range: 20 },
  Hunt { predator: :lanternfish, prey: :krill, range: 40 },
  Hunt { predator: :comb, prey: :krill, range: 30 },
  Hunt { predator: :squid, prey: :lanternfish, range: 80 },
  Hunt { predator: :squid, prey: :hatchet, range: 110 },
  Hunt { predator: :dragon, prey: :hatchet, range: 110 },
  Hunt { predator: :dragon, prey: :prawn, range: 110 },
  Hunt { predator: :whale, prey: :squid, range: 300 },
  Hunt { predator: :whale, prey: :cloak, range: 300 },
]

data Threat { depth: Depth, range: Depth }

// The depth in a habitat whose light is nearest to the favorite. An animal that likes the dark
// waits just where the light runs out.
fn favorite_depth(home: Habitat, minute: Minute) -> Depth {
  claim home.top <= result <= home.bottom
  claim every other in home.top..=home.bottom {
    (skylight(result, minute).brightness() - home.favorite).abs()
      <= (skylight(other, minute).brightness() - home.favorite).abs()
  }

  // The brightest color is blue, which loses one level a meter.
  (sky_level(minute) - home.favorite).clamp(home.top, home.bottom)
}

fn is_refuge(depth: Int, home: Habitat, threats: [Threat]) -> Bool {
  home.top <= depth <= home.bottom
    and threats.all(threat => (depth - threat.depth).abs() >= threat.range)
}

// The safe depth that's nearest to the wanted one. In a tie, the animals go deeper.
fn nearest_refuge(wanted: Depth, home: Habitat, threats: [Threat]) -> Depth? {
  require home.top <= wanted <= home.bottom
  claim if result is some(found) { is_refuge(found, home, threats) }
  claim every other: Depth {
    if is_refuge(other, home, threats) {
      result is some(found) and (found - wanted).abs() <= (other - wanted).abs()
    }
  }

  for gap in 0..=home.bottom - home.top {
    if is_refuge(wanted + gap, home, threats) { return wanted + gap }
    if is_refuge(wanted - gap, home, threats) { return wanted - gap }
  }

  none
}

// A predator always has a lower rank than its prey, so the food web has no cycles.
spec fn rank(species: Species) -> Int {
  match species {
    :krill => 3
    :lanternfish | :hatchet => 2
    :sprat | :wrasse | :squid | :prawn | :cloak => 1
    else => 0
  }
}

pub fn layer_depth(species: Species, minute: Minute) -> Depth {
  decreases rank(species)
  claim terminates
  claim never panics except ["deep recursion"]
  claim habitat(species).top <= result <= habitat(species).bottom

  threats = food_web
    .filter(hunt => hunt.prey == species)
    .map(hunt => Threat { depth: layer_depth(hunt.predator, minute), range: hunt.range })

  home = habitat(species)

  // Wherever the predators are, they can't cover a habitat's top, middle and bottom all at once.
  prove is_refuge(home.top, home, threats)
      or is_refuge((home.top + home.bottom) / 2, home, threats)
      or is_refuge(home.bottom, home, threats) by {
    cases species
  }

  nearest_refuge(favorite_depth(home, minute), home, threats)
    else panic("every habitat has room to hide, at every minute")
}

spec fn is_safe(species: Species, depth: Depth, minute: Minute) -> Bool {
  habitat(species).top <= depth <= habitat(species).bottom and every hunt in food_web {
    hunt.prey != species or (depth - layer_depth(hunt.predator, minute)).abs() >= hunt.range
  }
}

// A layer is clear of all its predators' layers, and no such depth is nearer to its favorite.
pub proof fn a_layer_takes_the_best_safe_depth(species: Species, minute: Minute, other: Depth) {
  spec layer = layer_depth(species, minute)
  spec wanted = favorite_depth(habitat(species), minute)
  claim is_safe(species, layer, minute)
  claim if is_safe(species, other, minute) { (layer - wanted).abs() <= (other - wanted).abs() }
}
