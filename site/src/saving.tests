// The chart in the browser's storage. saving_model.tests tries these steps in random orders.
import random
import test_tabs { BrowserTab, TabStorageArea, becomes_true, css }
import ./diving {
  damaged_finds, day_depth, dive_to, earlier_finds, erase_chart, finds, hint, kept, marks, meet,
  open_at, open_ocean, scroll_to, text_of,
}
import ./rules/species { Species }

with test_tabs

test "sightings outlast a reload" {
  set_time_limit(3m)
  tab = open_at("Noon", "Red lamp")
  dive_to(tab, day_depth(:squid))
  expect becomes_true(20s, () => text_of(tab, "aside .progress") == "1 of 21")
  tab.reload()
  expect text_of(tab, "aside .progress") == "1 of 21"
}

// A killed browser can lose the latest saves in any other area.
fn is_safe_from_a_crash(tab: BrowserTab) -> Bool {
  TabStorageArea.all.all(area => area == :unsent or tab.stored_keys(area) == [])
}

test "whatever she does, it's saved only where a crash can't undo it" {
  set_time_limit(3m)
  tab = open_at("Noon", "Red lamp")
  dive_to(tab, day_depth(:squid))
  expect becomes_true(20s, () => kept(tab) != [])
  expect is_safe_from_a_crash(tab)
  erase_chart(tab)
  expect is_safe_from_a_crash(tab)
  tab.run_random_steps(20)
  expect is_safe_from_a_crash(tab)
}

test "two tabs that dive at once share one chart" {
  set_time_limit(3m)
  (first, second) = (open_ocean(), open_ocean())
  dive_to(first, day_depth(:wrasse))
  dive_to(second, day_depth(:comb))
  expect becomes_true(
    20s,
    () => [Species.wrasse, :comb].all(species => kept(first).any(it => it.species == species)),
  )
  expect text_of(first, "aside .progress") == "2 of 21"
    and text_of(second, "aside .progress") == "2 of 21"
}

test "a new sighting is saved after the earlier ones, which stay as they were" {
  set_time_limit(3m)
  tab = open_ocean(saved: earlier_finds)
  earlier = kept(tab)
  dive_to(tab, day_depth(:wrasse))
  expect becomes_true(20s, () => kept(tab).size > 4)
  expect kept(tab)[..4] == earlier and kept(tab)[4].species == :wrasse
}

fn with_an_inherited_chart() -> BrowserTab {
  tab = open_ocean()
  tab.store(:local, "chart", earlier_finds)
  tab.reload()
  expect text_of(tab, "aside .progress") == "2 of 21"
  tab
}

test "a chart from an earlier version of the page is carried on, and left for a rollback" {
  set_time_limit(3m)
  tab = with_an_inherited_chart()
  dive_to(tab, day_depth(:wrasse))
  expect becomes_true(20s, () => kept(tab) != [])
  expect kept(tab)[..4] == json.decode<Chart>(earlier_finds).sightings
  tab.reload()
  expect text_of(tab, "aside .progress") == "3 of 21"
  expect tab.stored(:local, "chart") == earlier_finds
}

// Loading a damaged chart.

const partly_read = "Part of your chart couldn't be read."
const not_read = "Your chart couldn't be read."

// The count of animals met, and then any message.
fn report(tab: BrowserTab) -> List<Text> {
  [text_of(tab, "aside .progress")] + tab.texts(css(".toast")).map(it => it.replace("×", "").trim())
}

test "one impossible mark costs her only that mark, and she's told until the chart is next saved" {
  set_time_limit(3m)
  tab = open_ocean(saved: damaged_finds)
  expect report(tab) == ["2 of 21", partly_read]
  expect marks(tab) == ["Arrow squid, 660 m, 12:00 pm", "Spark krill, 280 m, 12:00 pm"]

  tab.click("Stop the clock")
  dive_to(tab, day_depth(:wrasse))
  expect becomes_true(20s, () => tab.is_visible("New animal: Ember wrasse!"))
  tab.reload()
  expect report(tab) == ["3 of 21"]
}

test "if nothing can be read, she starts with an empty chart and is told" {
  expect report(open_ocean(saved: "oops")) == ["0 of 21", not_read]
}

test "a first visit, a whole chart and an erased one get no message" {
  expect report(open_ocean()) == ["0 of 21"]
  tab = open_ocean(saved: earlier_finds)
  expect report(tab) == ["2 of 21"]
  erase_chart(tab)
  tab.reload()
  expect report(tab) == ["0 of 21"]
}

// Two of these are alike, and the sprat's is forged.
const possible_marks: List<(Text, Text)> = [
  (`{"species": "squid", "depth": 660, "minute": 720}`, "Arrow squid, 660 m, 12:00 pm"),
  (`{"minute": 721, "depth": 661, "species": "squid"}`, "Arrow squid, 661 m, 12:01 pm"),
  (`{"species": "sprat", "depth": 7000, "minute": 1439}`, "Sunsprat, 7,000 m, 11:59 pm"),
  (`{"species": "eel", "depth": 0, "minute": 0, "note": 1}`, "Pouchmouth eel, 0 m, 12:00 am"),
]

const impossible_marks: List<Text> = [
  `{"species": "kraken", "depth": 660, "minute": 720}`,
  `{"species": "Squid", "depth": 660, "minute": 720}`,
  `{"species": "squid", "depth": 7001, "minute": 720}`,
  `{"species": "squid", "depth": -1, "minute": 720}`,
  `{"species": "squid", "depth": 660.5, "minute": 720}`,
  `{"species": "squid", "depth": "660", "minute": 720}`,
  `{"species": "squid", "depth": 99999999999999999999, "minute": 720}`,
  `{"species": "squid", "depth": 660, "minute": 1440}`,
  `{"species": "squid", "depth": 660, "minute": null}`,
  `{"species": "squid", "depth": 660}`,
  `{"species": "squid", "depth": 660, "depth": 9000, "minute": 720}`,
  `{}`,
  `[]`,
  `null`,
  `7`,
  `"squid"`,
  // With one of these in it, the chart isn't even JSON.
  `{"species": "squid", "depth": NaN, "minute": 720}`,
  `{"species": "squid", "depth": 660, "minute": 72`,
  `{"species": "squ`,
  `"depth": 660, "minute": 720}`,
]

test "whatever is wrong with a mark, and wherever it is, she keeps just the possible ones" {
  set_time_limit(3m)
  area = each(TabStorageArea.unsent, :local)
  tab = open_ocean()
  var dice = random.new(u64(Int(area)))
  for bad in impossible_marks {
    good = List.filled_by(dice.below(6), _ => possible_marks[dice.below(possible_marks.size)])
    var rows = good.map(mark => mark.0)
    for _ in 0..=dice.below(2) { rows.insert(dice.below(rows.size + 1), bad) }
    tab.store(area, "chart", `{"sightings": [` + rows.join(",") + "]}")
    tab.reload()
    expect (bad, marks(tab)) == (bad, good.map(mark => mark.1))
    expect report(tab)[1..] == [if good.is_empty() { not_read } else { partly_read }]
  }
}

test "only the chart in use is read, and only that one's damage is reported" {
  tab = with_an_inherited_chart()
  tab.store(:unsent, "chart", "oops")
  tab.reload()
  expect report(tab) == ["0 of 21", not_read]
  tab.store(:local, "chart", "oops")
  tab.store(:unsent, "chart", earlier_finds)
  tab.reload()
  expect report(tab) == ["2 of 21"]
}

test "damage at the start of a chart costs her only the marks that it touches" {
  set_time_limit(3m)
  text = `{"sightinXs":[{"species":"squid","depth":660,"minute":720},`
    + `{"species":"krill","depth":280,"minute":720}]}`
  both: List<Text> = ["Arrow squid, 660 m, 12:00 pm", "Spark krill, 280 m, 12:00 pm"]
  for (cut, lost) in [(0, 0), (4, 0), (14, 0), (15, 1)] {
    tab = open_ocean(saved: text[cut..])
    expect marks(tab) == both[lost..] and report(tab) == ["{2 - lost} of 21", partly_read]
    tab.close()
  }
}

// Erasing.

test "erasing such a chart erases the earlier version's copy too" {
  tab = with_an_inherited_chart()
  erase_chart(tab)
  tab.reload()
  expect text_of(tab, "aside .progress") == "0 of 21"
  expect tab.stored(:local, "chart") is none and tab.stored(:unsent, "chart") == `{"sightings":[]}`
}

test "a chart that's erased in one tab isn't brought back by a sighting in another" {
  set_time_limit(3m)
  (eraser, diver) = (open_ocean(), open_ocean(saved: earlier_finds))
  erase_chart(eraser)
  expect kept(diver) == []
  dive_to(diver, day_depth(:wrasse))
  expect becomes_true(20s, () => kept(diver) != [])
  expect kept(diver).all(it => it.species == :wrasse)
  expect text_of(diver, "aside .progress") == "1 of 21"
}

// Each key in the browser's storage that has a sighting under it.
fn traces(tab: BrowserTab) -> List<(TabStorageArea, Text)> {
  TabStorageArea.all
    .flat_map(area => tab.stored_keys(area).map(key => (area, key)))
    .filter(((area, key)) => tab.stored(area, key)?.contains("species") == true)
}

// She erases a damaged chart just as the wrasse's story comes up.
fn erased_beside_a_wrasse() -> BrowserTab {
  tab = open_at("Noon", saved: damaged_finds)
  scroll_to(tab, day_depth(:wrasse))
  expect becomes_true(20s, () => hint(tab).starts_with("Ember wrasse: "))
  expect traces(tab) != []
  erase_chart(tab)
  tab
}

test "erasing a damaged chart leaves no sighting in the browser" {
  set_time_limit(3m)
  expect traces(erased_beside_a_wrasse()) == []
}

test "whatever this page or an earlier one has stored, erasing leaves no sighting under any key" {
  set_time_limit(3m)
  tab = open_ocean()
  charts: List<Text?> = [none, earlier_finds, damaged_finds, earlier_finds[3..]]
  for current in charts {
    for inherited in charts {
      for (area, chart) in [(TabStorageArea.unsent, current), (TabStorageArea.local, inherited)] {
        tab.store(area, "chart", chart)
        for key in ["chart.replaced", "chart.unread"] { tab.store(area, key, earlier_finds) }
      }

      tab.reload()
      if current is none and inherited is none { continue }  // There's no chart to erase.
      erase_chart(tab)
      expect traces(tab) == []
    }
  }
}

test "erasing leaves nothing even if the browser is full, and her last sighting wasn't saved" {
  set_time_limit(3m)
  tab = open_ocean(saved: each(earlier_finds, earlier_finds[3..]))
  tab.set_storage_full(true)
  dive_to(tab, day_depth(:wrasse))
  expect becomes_true(20s, () => warns(tab))
  erase_chart(tab)
  expect traces(tab) == [] and tab.count(css(".mark")) == 0
}

test "erasing stops the hint from naming the wrasse at once" {
  set_time_limit(3m)
  expect hint(erased_beside_a_wrasse()) == "Who's that? Tap it, and keep it inside your ring."
}

test "so does erasing in another tab" {
  set_time_limit(3m)
  (eraser, diver) = (open_ocean(), open_ocean())
  scroll_to(diver, day_depth(:wrasse))
  expect becomes_true(20s, () => hint(diver).starts_with("Ember wrasse: "))
  erase_chart(eraser)
  expect text_of(diver, "aside .progress") == "0 of 21"
  expect not hint(diver).contains("wrasse")
}

// A save that fails.

fn warns(tab: BrowserTab) -> Bool { tab.screen().contains("couldn't be saved") }

test "the chart still grows when the browser can't save it, and the next save catches up" {
  set_time_limit(3m)
  tab = open_at("Noon", "No lamp")
  dive_to(tab, day_depth(:squid))
  tab.set_storage_full(true)
  tab.click("Red lamp")
  expect becomes_true(20s, () => text_of(tab, "aside .progress") == "1 of 21")
  expect kept(tab) == [] and warns(tab)

  tab.set_storage_full(false)
  tab.type("Time of day", "780")
  expect becomes_true(20s, () => kept(tab).map(it => it.minute) == [720, 780])
}

test "another tab's mark takes the place of an unsaved one that's like it, and the warning goes" {
  set_time_limit(3m)
  tab = open_at("Noon", "Red lamp")
  tab.set_storage_full(true)
  meet(tab, :sea_pig)
  tab.click("No lamp")
  expect marks(tab) == ["Trench piglet, 7,000 m, 12:00 pm"] and warns(tab)

  tab.set_storage_full(false)
  other = open_at("Noon", "Red lamp")
  other.type("Time of day", "750")
  meet(other, :sea_pig)
  expect marks(tab) == ["Trench piglet, 7,000 m, 12:30 pm"] and not warns(tab)
  tab.reload()
  expect marks(tab) == ["Trench piglet, 7,000 m, 12:30 pm"] and not warns(tab)
}

// The first tab meets the wrasse, unless it's in `saved`, and can't save the krill. There's room
// again when `meanwhile` acts in a second tab, and then the first meets two more.
fn after_a_failed_save(meanwhile: fn(BrowserTab), saved: Str? = none) -> BrowserTab {
  tab = open_at("Noon", saved: saved)
  if saved is none { meet(tab, :wrasse) } else { scroll_to(tab, day_depth(:wrasse)) }
  tab.set_storage_full(true)
  meet(tab, :krill)
  expect warns(tab)
  tab.set_storage_full(false)
  tab.press("w")  // Or she would go on seeing the krill, and meet it again once it's erased.

  other = open_at("Noon")
  meanwhile(other)
  other.close()

  tab.press("r")
  meet(tab, :lanternfish)
  meet(tab, :squid)
  tab
}

fn expect_to_keep(tab: BrowserTab, species: [Species]) {
  shown = marks(tab)
  expect Species.all.filter(it => shown.any(mark => mark.starts_with(it.label))) == species
  expect not warns(tab)
  tab.reload()
  expect marks(tab) == shown
}

test "after a failed save, the next keeps this tab's marks and another's" {
  set_time_limit(3m)
  tab = after_a_failed_save(other => meet(other, :comb))
  expect_to_keep(tab, [:wrasse, :krill, :comb, :lanternfish, :squid])
}

test "after a failed save, erasing in another tab takes the unsaved marks, and not later ones" {
  set_time_limit(3m)
  expect_to_keep(after_a_failed_save(erase_chart), [:lanternfish, :squid])
}

test "after a failed save, the text of a damaged chart that's erased doesn't come back" {
  set_time_limit(3m)
  damaged = `{"sightings":[{"species":"wrasse","depth":60,"minute":720},{}]}`
  tab = after_a_failed_save(erase_chart, saved: damaged)
  expect traces(tab) == [(:unsent, "chart")]
  expect kept(tab).map(it => it.species) == [:lanternfish, :squid]
}

test "a tab that was frozen while another saved or erased finds out before it saves" {
  set_time_limit(3m)
  tab = open_at("Noon", saved: finds([(:angler, 1800, 0)]))
  tab.set_storage_full(true)
  meet(tab, :wrasse)
  tab.set_storage_full(false)

  was_erased = each(false, true)
  others: List<Species> = if was_erased { [:eel] } else { [:angler, :eel] }
  tab.store(:unsent, "chart", finds(others.map(it => (it, 1800, 0))), is_heard: false)
  meet(tab, :krill)
  expect_to_keep(tab, if was_erased { [:krill, :eel] } else { [:wrasse, :krill, :angler, :eel] })
}
