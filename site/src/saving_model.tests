// Two tabs and a browser that fills up, against a plain model of what each tab should show.
import random
import test_tabs { BrowserTab, TabStorageArea, becomes_true, css, wait }
import ./diving { erase_chart, finds, marks, open_ocean, scroll_to }
import ./rules/chart { read_chart }
import ./rules/clock { Minute, time_text }
import ./rules/column { floor_depth }

with test_tabs

type Step = see | fill | make_room | erase | reload | dismiss

// A mark is known by its minute, since each in a walk has an hour of its own.
data Model {
  saved: List<Minute>,
  unsaved: List<List<Minute>> = [[], []],  // For each tab.
  is_told: List<Bool> = [false, false],
  is_full: Bool = false,
  hour: Int = 0,
}

fn Model.shown(self, who: Int) -> List<Minute> { @saved + @unsaved[who] }

fn Model.take_step(edit self, who: Int, step: Step) {
  match step {
    :see => {
      @hour += 1
      @unsaved[who].push(@hour * 60)
      if not @is_full { @saved.append(replace(edit @unsaved[who], [])) }
      @is_told[who] = @is_full
    }
    :fill => @is_full = true
    :make_room => @is_full = false
    :erase => self = Model { saved: [], is_full: @is_full, hour: @hour }
    :reload => {
      @unsaved[who].clear()
      @is_told[who] = false
    }
    :dismiss => @is_told[who] = false
  }
}

const notice = "Your changes couldn't be saved on this device."

// Nothing shows on the floor without a lamp, and a piglet is always in her ring.
fn settle_on_the_floor(tab: BrowserTab) {
  tab.press("c")
  scroll_to(tab, floor_depth)
  wait(2s)
}

fn act(tab: BrowserTab, step: Step, hour: Int) {
  match step {
    :see => {
      before = tab.count(css(".mark"))
      tab.type("Time of day", "{hour * 60}")
      tab.press("r")
      expect becomes_true(20s, () => tab.count(css(".mark")) > before)
      tab.press("n")
    }
    :fill | :make_room => tab.set_storage_full(step == :fill)
    :erase => {
      erase_chart(tab)
      tab.click("Close the logbook")
    }
    :reload => {
      tab.reload()
      settle_on_the_floor(tab)
    }
    :dismiss => tab.click(css("[role=alert] button", text: "Dismiss"))
  }
}

// The minute of each mark that's under any key.
fn minutes_stored(tab: BrowserTab) -> List<Minute> {
  TabStorageArea.all
    .flat_map(area => tab.stored_keys(area).filter_map(key => tab.stored(area, key)))
    .flat_map(text => read_chart(text).sightings.map(it => it.minute))
}

// Each step is in tab 0 or 1. At the start, `area` has `text`, whose one possible mark is at
// midnight.
fn walk(steps: [(Int, Step)], area: TabStorageArea = :unsent, text: Str? = none) {
  tabs = [open_ocean(1280, 600), open_ocean(1280, 600)]
  tabs[0].store(area, "chart", text)
  for tab in tabs {
    act(tab, :reload, 0)
    tab.hide()  // Painting is slow.
  }

  var model = Model { saved: if text is none { [] } else { [0] } }
  for (who, step) in steps {
    if step == :erase and model.shown(who).is_empty() { continue }
    if step == :dismiss and not model.is_told[who] { continue }
    model.take_step(who, step)
    tabs[who].show()
    act(tabs[who], step, model.hour)
    tabs[who].hide()

    for i, tab in tabs {
      expect marks(tab) == model.shown(i).map(it => "Trench piglet, 7,000 m, {time_text(it)}")
      expect tab.is_visible(notice) == model.is_told[i]
    }

    expect Set.of(minutes_stored(tabs[0])) == Set.of(model.saved)
  }
}

const likely_steps: List<Step> = [
  :see, :see, :see, :see, :see, :fill, :fill, :make_room, :make_room, :erase, :dismiss, :reload,
]

test "whatever two tabs do, a mark is saved or she's told, and an erased one never comes back" {
  set_time_limit(10m)
  start = each(0..3)
  var dice = random.new(u64(start))
  steps = List.filled_by(36, _ => (dice.below(2), likely_steps[dice.below(likely_steps.size)]))
  match start {
    0 => walk(steps)
    1 => walk(steps, text: finds([(:sea_pig, 7000, 0), (:sea_pig, 9000, 0)]))  // It's damaged.
    else => walk(steps, area: :local, text: finds([(:sea_pig, 7000, 0)]))
  }
}

test "she's told again if a later save fails too" {
  set_time_limit(3m)
  walk([(0, :fill), (0, :see), (0, :dismiss), (0, :see), (0, :make_room), (0, :see)])
}

test "erasing takes another tab's unsaved marks, even if nothing could ever be stored" {
  set_time_limit(3m)
  walk([(0, :fill), (0, :see), (1, :see), (1, :erase), (0, :make_room), (0, :see)])
}
