import ./light { skylight }
import ./samples { noon }

fn in_the_dark(lamp: Lamp, distance: Size = 100) -> Lighting {
  Lighting { sky: skylight(2000, noon), lamp: lamplight(lamp, distance) }
}

fn lamps_that_scare(species: Species) -> List<Lamp> {
  Lamp.all.filter(lamp => is_startled(species, in_the_dark(lamp)))
}

fn lamps_that_show(species: Species) -> List<Lamp> {
  Lamp.all.filter(lamp => is_visible(species, in_the_dark(lamp)))
}

test "a shy animal is scared by just the lamps that it can see" {
  expect lamps_that_scare(:squid) == [:white]
  expect lamps_that_scare(:dragon) == [:white, :red]
  expect lamps_that_scare(:angler) == []
  expect lamps_that_scare(:jelly) == []
}

test "a white lamp scares from twice as far off as a red one" {
  expect is_startled(:dragon, in_the_dark(:white, distance: 300))
  expect not is_startled(:dragon, in_the_dark(:white, distance: 301))
  expect is_startled(:dragon, in_the_dark(:red, distance: 150))
  expect not is_startled(:dragon, in_the_dark(:red, distance: 151))
}

test "a lamp that the day outshines scares nothing" {
  lamp = lamplight(:white, 100)
  expect not is_startled(:ray, Lighting { sky: skylight(30, noon), lamp })
  expect is_startled(:ray, Lighting { sky: skylight(30, 0), lamp })
}

test "an animal shows in the colors that it reflects, or by its glow" {
  expect lamps_that_show(:prawn) == [:white, :red]
  expect lamps_that_show(:jelly) == [:white]
  expect lamps_that_show(:chain) == [:off]
  expect lamps_that_show(:angler) == [:white, :red, :off]
}

test "a red animal is hidden in blue daylight" {
  twilight = Lighting { sky: skylight(400, noon), lamp: lamplight(:off, 0) }
  expect not is_visible(:prawn, twilight)
  expect is_visible(:hatchet, twilight)
}

test "bright daylight drowns a glow" {
  lamp = lamplight(:off, 0)
  expect not is_visible(:comb, Lighting { sky: skylight(350, noon), lamp })
  expect is_visible(:comb, Lighting { sky: skylight(351, noon), lamp })
}
