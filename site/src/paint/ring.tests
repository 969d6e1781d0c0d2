import test_tabs { BrowserTab }
import ../diving { color_beside, dive_to, open_ocean, sea }

with test_tabs

// Out of 157 points around the submarine. That number keeps them out of step with the dashes.
fn count_dashes(tab: BrowserTab, radius: F64) -> Int {
  pixels = radius * tab.bounding_box(sea).height / 700.0
  angles = List.filled_by(157, i => tau * F64(i) / 157.0)
  angles.count(angle => color_beside(tab, pixels * angle.cos(), pixels * angle.sin()).r > 60)
}

test "the ring that's drawn is the one that animals count in" {
  set_time_limit(3m)
  tab = open_ocean()
  dive_to(tab, 5400)
  expect count_dashes(tab, 140.0) > 20
  expect count_dashes(tab, 136.0) == 0 and count_dashes(tab, 144.0) == 0
}
