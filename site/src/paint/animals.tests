import test_tabs { BrowserTab, becomes_true }
import ../diving { color_beside, open_at, open_ocean, sink }
import ../rules/column { y_at }

with test_tabs

// How many points of a grid in the ring are much bluer than the water just as far to the other side
// of the submarine, whose own part of the ring is left out.
fn count_bright_points(tab: BrowserTab) -> Int {
  var count = 0
  for down in -132..=132 by 7 {
    for right in 6..=132 by 7 {
      is_on_submarine = right < 72 and down.abs() < 44
      if is_on_submarine or right * right + down * down > 134 * 134 { continue }
      blues = [right, -right].map(it => color_beside(tab, F64(it), F64(down)).b)
      if (blues[0] - blues[1]).abs() > 40 { count += 1 }
    }
  }

  count
}

test "an animal is on the canvas as she meets it, by its glow, by her lamp or by daylight" {
  set_time_limit(3m)
  (name, lamp, depth) = each(
    ("Ghost comb", "No lamp", 430),
    ("Sapphire jelly", "White lamp", 4800),
    ("Kite ray", "No lamp", 175),
  )
  tab = open_at("Noon", lamp)
  sink(tab, y_at(depth))
  expect becomes_true(30s, () => tab.is_visible("New animal: {name}!"))
  expect count_bright_points(tab) >= 8  // A comb is only a few thin lines.
}

test "empty water has no such points, apart from a bubble or a flake of snow" {
  set_time_limit(3m)
  tab = open_ocean()
  tab.click("White lamp")
  sink(tab, y_at(5400))
  expect count_bright_points(tab) <= 2
}
