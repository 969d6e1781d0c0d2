import test_tabs { BrowserTab, TestColor, becomes_true, wait }
import ../diving { all_stars_but, dive_to, follow, open_ocean, sea }
import ../rules/column { floor_depth, floor_y }
import ../rules/scene { Scene }

with test_tabs

fn on_the_floor() -> BrowserTab {
  tab = open_ocean(saved: all_stars_but(:sprat))
  tab.click("Red lamp")
  dive_to(tab, floor_depth)
  tab
}

// The color at every other drawn unit from `left` to `right`, this far above the floor.
fn row(tab: BrowserTab, height: F64, left: Int, right: Int) -> List<TestColor> {
  water = tab.bounding_box(sea)
  scene = Scene { minute: 0, lamp: :red, submarine: Point { y: floor_y } }
  frame = Frame(scene, 0.0, water.width, water.height)
  List.filled_by((right - left) / 2, i => {
    pixel = frame.pixel_of(Point { x: F64(left + i * 2), y: floor_y - height })
    tab.color_at(sea, pixel.x, pixel.y)
  })
}

fn is_her_face(color: TestColor) -> Bool { (color.r, color.g, color.b) == (0xc9, 0x8d, 0x62) }

fn is_piglet(color: TestColor) -> Bool { color.r > 170 and color.g < 80 }

test "as a piglet crosses her in red light, her face shows, and the hull is dark with a pale edge" {
  set_time_limit(3m)
  tab = on_the_floor()
  expect becomes_true(
    60s,
    () => row(tab, 0.0, 40, 44).all(is_piglet) and row(tab, 0.0, -6, -2).all(is_piglet),
  )
  expect row(tab, -4.0, 6, 22).any(is_her_face)
  expect row(tab, 0.0, -50, -46).any(color => color.g > 150)
  expect row(tab, 0.0, -44, -40).all(color => color.r < 100)
}

test "while she follows a piglet, her face is in the window, and the piglet is whole below her" {
  set_time_limit(3m)
  tab = on_the_floor()
  follow(tab, :sea_pig)
  wait(3s)
  face = -200 + 2 * (row(tab, 89.0, -200, 200).find_where(is_her_face) else panic("she shows"))
  expect row(tab, 0.0, face - 110, face + 110).count(is_piglet) >= 25
  expect not row(tab, 45.0, face - 110, face + 110).any(is_piglet)
}
