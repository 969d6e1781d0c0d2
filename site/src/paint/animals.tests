import test_tabs { BrowserTab, becomes_true }
import ../diving { color_beside, day_depth, dive_to, open_at, open_ocean }

with test_tabs

// How many points of a grid in the ring are much bluer than the water just as far to the other side
// of the submarine, whose own part of the ring is left out.
fn count_bright_points(tab: BrowserTab) -> Int {
  var count = 0
  for down in -132..=132 by 7 {
    for right in 6..=132 by 7 {
      is_on_submarine = right < 72 and down.abs() < 44
      if is_on_submarine or right * right + down * down > 134 * 134 { continue }
      blues = [right, -right].map(it => color_beside(tab, F64(it), F64(down)).b)
      if (blues[0] - blues[1]).abs() > 40 { count += 1 }
    }
  }

  count
}

test "an animal is on the canvas as she meets it, by its glow, by her lamp or by daylight" {
  set_time_limit(3m)
  (species, lamp) =
    each((Species.comb, "No lamp"), (Species.jelly, "White lamp"), (Species.ray, "No lamp"))
  tab = open_at("Noon", lamp)
  dive_to(tab, day_depth(species))
  expect becomes_true(30s, () => tab.is_visible("New animal: {species.label}!"))
  expect count_bright_points(tab) >= 8  // A comb is only a few thin lines.
}

test "empty water has no such points, apart from a bubble or a flake of snow" {
  set_time_limit(3m)
  tab = open_ocean()
  tab.click("White lamp")
  dive_to(tab, 5400)
  expect count_bright_points(tab) <= 2
}
