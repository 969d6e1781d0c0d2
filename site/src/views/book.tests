import random
import test_tabs { BrowserTab, becomes_true, css, wait }
import ../diving { all_finds_but, day_depth, dive_to, earlier_finds, finds, open_ocean, text_of }
import ../rules/species { Species }

with test_tabs

fn tile(name: Str) -> Text { css("dialog button[aria-label='{name}']") }

test "a species' page sums up its own sightings, and the others fade" {
  tab = open_ocean(saved: earlier_finds)
  tab.click("Arrow squid")
  expect text_of(tab, "dialog .progress") == "2 of 21 met"
  expect text_of(tab, ".tally") == "3 sightings, from 170 m to 660 m"
  expect text_of(tab, ".species li") == "170 m, 12:00 am | 660 m, 12:00 pm | 400 m, 6:00 pm"
  expect text_of(tab, ".predators") == "Keeps away from: Mystery animal 12"
  expect tab.name_of(css("dialog .mark.faded")) == "Candle angler, 1,800 m, 6:00 am"

  tab.click(tile("Candle angler"))
  expect text_of(tab, ".tally") == "1 sighting, at 1,800 m"
  expect tab.count(css(".mark.faded")) == 3
  tab.click(tile("Candle angler"))
  expect tab.count(css(".mark.faded")) == 0
}

// All that a species' page shows when it's opened with the keyboard.
fn page_of(tab: BrowserTab, name: Str) -> Text {
  tab.press_in(css("aside button[aria-label='{name}']"), "enter")
  page = text_of(tab, ".species")
  tab.press("escape")
  page
}

test "with only a keyboard, she can find out when and where she saw a squid" {
  expect page_of(open_ocean(saved: earlier_finds), "Arrow squid").contains("400 m, 6:00 pm")
}

const catching_fright = "When one takes fright, its neighbors bolt too."

test "the lanternfish's page says that its fright is catching, and the unmet krill's doesn't" {
  tab = open_ocean(saved: finds([(:lanternfish, 90, 0)]))
  expect page_of(tab, "Penny lanternfish").contains(catching_fright)
  expect not page_of(tab, "Mystery animal 6").contains(catching_fright)
}

test "once she has met them all, only the krill's page and the lanternfish's say so" {
  set_time_limit(3m)
  tab = open_ocean(saved: all_finds_but(none))
  expect Species.all.filter(it => page_of(tab, it.label).contains(catching_fright))
    == [:krill, :lanternfish]
}

// Opening a tab is slow, so this draws one large chart in place of many small ones.
test "on a random chart, a keyboard can read all that each mark's tooltip says" {
  set_time_limit(3m)
  var dice = random.new(1)
  marks = [(Species.sprat, 0, 0), (:sprat, 0, 0), (:sea_pig, 7000, 1439)]
    + List.filled_by(100, _ => (Species.all[dice.below(21)], dice.below(7001), dice.below(1440)))
  tab = open_ocean(saved: finds(marks))
  var pages = Map<Text, Text>()
  for number in 1..=marks.size {
    tip = tab.attribute(css("aside .mark:nth-child({number})"), "data-tip") else panic("it has one")
    (name, some(details)) = tip.cut(',') else panic("it begins with a name")
    if not pages.has(name) { pages[name] = page_of(tab, name) }
    expect pages.get(name)?.contains(details) == true
  }
}

test "an animal that hasn't been met has a clue for this hour, but no name" {
  tab = open_ocean()
  tab.click("Mystery animal 9")
  expect text_of(tab, ".species")
    == "Mystery animal 9 Right now it's in the twilight zone. "
      + "It's shy of white light, but it can't see red."
  tab.click("Close the logbook")
  tab.click("Night")
  tab.click("Mystery animal 9")
  expect text_of(tab, ".tally") == "Right now it's in the sunlit zone."
}

test "while the logbook hides the ocean, time stands still and nothing is seen" {
  set_time_limit(3m)
  tab = open_ocean()
  dive_to(tab, day_depth(:squid))
  tab.click("Noon")
  tab.click("Red lamp")
  tab.click("Logbook")
  wait(20s)
  expect tab.count(css(".mark")) == 0
  tab.press("escape")
  expect text_of(tab, ".time").starts_with("12:0")
  expect becomes_true(20s, () => tab.count(css(".mark")) > 0)
}

test "starting a new chart asks first" {
  tab = open_ocean(saved: earlier_finds)
  tab.click("Logbook")
  tab.click("Start a new chart")
  tab.click("Keep it")
  expect tab.count(css("dialog .mark")) == 4
  tab.click("Start a new chart")
  tab.press("escape")
  expect tab.stored(:unsent, "chart") == earlier_finds
  tab.click("Start a new chart")
  tab.click("Erase it")
  expect tab.count(css(".mark")) == 0 and tab.is_disabled("Start a new chart")
  tab.reload()
  expect text_of(tab, "aside .progress") == "0 of 21"
}

test "picking an animal leaves every picture where it was, however long its page is" {
  set_time_limit(3m)
  (width, height) = each((1280, 800), (390, 800), (390, 1000), (844, 390), (320, 256))
  tab = open_ocean(
    width,
    height,
    saved: finds(List.filled_by(48, i => (Species.squid, 6660, i * 30))),
  )
  tab.click("Logbook")

  for name in ["Arrow squid", "Mystery animal 10", "Arrow squid", "Arrow squid"] {
    tab.hover(tile(name))  // In a short window, this scrolls to it.
    places = tab.bounding_boxes(css("dialog .collection button"))
    tab.click(tile(name))
    expect tab.bounding_boxes(css("dialog .collection button")) == places
    expect not tab.overflows_horizontally(css("dialog, dialog header, .leaf, .stamp"))
  }
}
