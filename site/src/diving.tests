// Steps that the page tests share.
import json
import test_tabs { BrowserTab, TestColor, becomes_true, css, open_blank_tab, wait }
import ./rules/chart { Chart }
import ./rules/column { Depth, floor_y, y_at }
import ./rules/sighting { Sighting }
import ./rules/species { Species }

pub const sea = css("canvas")

pub const earlier_finds = `{"sightings": [`
  + `{"species": "squid", "depth": 660, "minute": 720},`
  + `{"species": "angler", "depth": 1800, "minute": 360},`
  + `{"species": "squid", "depth": 170, "minute": 0},`
  + `{"species": "squid", "depth": 400, "minute": 1080}]}`

// No ocean is 9,000 m deep.
pub const damaged_finds = `{"sightings": [`
  + `{"species": "squid", "depth": 660, "minute": 720},`
  + `{"species": "angler", "depth": 9000, "minute": 360},`
  + `{"species": "krill", "depth": 280, "minute": 720}]}`

// A saved chart that has these species, depths and minutes.
pub fn finds(sightings: [(Species, Int, Int)]) -> Text {
  rows = sightings.map(
    ((species, depth, minute)) => json.fill(
      `{"species": ?, "depth": ?, "minute": ?}`,
      species.name,
      depth,
      minute,
    )
  )
  `{"sightings": [` + rows.join(",") + "]}"
}

// She has met everyone, and has every stamp but this species' three by daylight.
pub fn all_stars_but(missing: Species?) -> Text {
  finds(Species.all.flat_map(species => {
    minutes: List<Int> = if missing == species { [0] } else { [0, 300, 720, 1020] }
    minutes.map(minute => (species, 5, minute))
  }))
}

pub fn all_finds_but(missing: Species?) -> Text {
  finds(Species.all.filter(species => missing != species).map(species => (species, 5, 0)))
}

// Painting is most of what these tests cost, so they take as few frames as the page allows.
pub fn open_ocean(width: Int = 1280, height: Int = 800, saved: Str? = none) -> BrowserTab {
  tab = open_blank_tab()
  tab.resize(width, height)
  tab.set_frame_rate(5)
  tab.visit("/")
  if saved is not none {
    tab.store(:unsent, "chart", saved)  // Only an open page can find this area.
    tab.reload()
  }

  wait(600ms)
  tab
}

// She has stopped the clock and pressed the button for that time, and any for a lamp.
pub fn open_at(
  time: Str,
  lamp: Str? = none,
  width: Int = 1280,
  height: Int = 800,
  saved: Str? = none,
) -> BrowserTab {
  tab = open_ocean(width, height, saved)
  for button in ["Stop the clock", time] { tab.click(button) }
  if lamp is some(button) { tab.click(button) }
  tab
}

// Where each species is from 8 am to 4 pm. It's written out, so that a layer that moves is noticed.
pub table day_depth(species: Species) -> Depth {
  :sprat       => 9
  :turtle      => 19
  :wrasse      => 60
  :sailjack    => 115
  :ray         => 175
  :krill       => 280
  :comb        => 430
  :lanternfish => 580
  :squid       => 670
  :hatchet     => 780
  :prawn       => 890
  :whale       => 1000
  :dragon      => 1000
  :cloak       => 1300
  :angler      => 1800
  :eel         => 2350
  :chain       => 2900
  :octopus     => 3850
  :jelly       => 4800
  :snailfish   => 6000
  :sea_pig     => 7000
}

// No time passes, so she doesn't really go by way of the surface.
pub fn scroll_to(tab: BrowserTab, depth: Depth) {
  tab.scroll_by(sea, 0.0, -floor_y)
  tab.scroll_by(sea, 0.0, y_at(depth))
}

pub fn dive_to(tab: BrowserTab, depth: Depth) {
  scroll_to(tab, depth)
  wait(3s)
}

// It has to be day, with a lamp that suits the species.
pub fn meet(tab: BrowserTab, species: Species) {
  scroll_to(tab, day_depth(species))
  expect becomes_true(20s, () => tab.is_visible("New animal: {species.label}!"))
}

pub fn text_of(tab: BrowserTab, selector: Str) -> Text { tab.texts(css(selector)).join(" | ") }

pub fn hint(tab: BrowserTab) -> Text { text_of(tab, ".hint") }

// The caption of each mark on the chart that's shown. The logbook has to be closed.
pub fn marks(tab: BrowserTab) -> List<Text> {
  List.filled_by(tab.count(css(".mark")), i => tab.name_of(css(".mark:nth-child({i + 1})")))
}

// The marks on the chart that's saved.
pub fn kept(tab: BrowserTab) -> List<Sighting> {
  text = tab.stored(:unsent, "chart") else return []
  json.decode<Chart>(text).sightings
}

// The color this many pixels right of and below a submarine that hasn't been steered sideways.
pub fn color_beside(tab: BrowserTab, right: F64, down: F64) -> TestColor {
  box = tab.bounding_box(sea)
  tab.color_at(sea, box.width / 2.0 + right, box.height * 0.46 + down)
}

pub fn depth_of(tab: BrowserTab) -> Int {
  words = tab.name_of(sea).replace("The ocean at ", "").replace(",", "").replace(" m", "")
  words.to_int() else panic("it's a depth")
}

pub fn follow(tab: BrowserTab, species: Species) {
  for button in ["Logbook", css("dialog button[aria-label='{species.label}']"), "Follow it"] {
    tab.click(button)
  }
}

// This leaves the logbook open.
pub fn erase_chart(tab: BrowserTab) {
  for button in ["Logbook", "Start a new chart", "Erase it"] { tab.click(button) }
}
