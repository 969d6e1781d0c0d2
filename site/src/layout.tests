// What small windows cut off or cover.
import test_tabs { BrowserTab, becomes_true, css, wait }
import ./diving { open_ocean, sea, sink, text_of }

with test_tabs

// She has just met a krill, which has the longest story.
fn at_the_krill(width: Int, height: Int) -> BrowserTab {
  tab = open_ocean(width, height)
  sink(tab, 2880.0)
  expect becomes_true(20s, () => text_of(tab, ".hint").starts_with("Spark krill: "))
  tab
}

test "on a short phone, a toast doesn't hide the water just over the submarine" {
  set_time_limit(3m)
  tab = at_the_krill(320, 480)
  (toast, water) = (tab.bounding_box(css(".toast")), tab.bounding_box(sea))
  expect toast.y + toast.height < water.height * 0.46 - 60.0
}

test "nothing is sighted in a window that has no room for the ocean" {
  set_time_limit(3m)
  tab = open_ocean()
  tab.click("Stop the clock")
  sink(tab, 5220.0)
  tab.resize(1280, 60)
  tab.press("r")
  wait(20s)
  expect tab.stored(:unsent, "chart") is none
  tab.resize(1280, 800)
  expect becomes_true(20s, () => tab.stored(:unsent, "chart") is not none)
}
