import ./clock { minutes_a_day }
import ./samples { noon }

fn depths_through_the_day(species: Species) -> List<Depth> {
  [0, 6, 12, 18].map(hour => layer_depth(species, hour * 60))
}

test "squid follow their brightness down at dawn and up at dusk" {
  expect depths_through_the_day(:squid) == [170, 420, 670, 420]
}

test "prey leave their favorite light to keep clear of a predator" {
  // Prawns like 930 m at noon, but dragons are at 1,000 m.
  expect depths_through_the_day(:prawn) == [390, 640, 890, 640]

  // Cloak squid like the edge of the dark, but so do whales.
  expect depths_through_the_day(:cloak) == [1000, 1050, 1300, 1050]

  // At night wrasse have no room above the sailjacks, so they duck below them.
  expect layer_depth(:wrasse, 0) == 52
}

test "below the reach of the sky, the hour makes no difference" {
  expect depths_through_the_day(:angler) == [1800, 1800, 1800, 1800]
}

test "at every minute, each layer is in its habitat and clear of its predators" {
  for minute in 0..minutes_a_day {
    for species in Species.all {
      expect habitat(species).top <= layer_depth(species, minute) <= habitat(species).bottom
    }

    for hunt in food_web {
      expect (layer_depth(hunt.prey, minute) - layer_depth(hunt.predator, minute)).abs()
        >= hunt.range
    }
  }
}

test "every species that the sky can reach is shallower at midnight than at noon" {
  for species in Species.all.filter(species => habitat(species).top < 1000) {
    expect layer_depth(species, 0) < layer_depth(species, noon)
  }
}
