// The diver's chart, which the browser keeps between visits and shares between tabs.
//
// A tab shows the saved chart, and then any marks of its own that it couldn't save:
//
//     saved = what's stored now, or else what an earlier version of the page left (`inherited`)
//     chart = saved, with this tab's `draft` laid over it
//
// A sighting is saved through `writer`, along with all of `chart`. That empties the draft if it
// works, and adds to it if it fails. Erasing in any tab empties it too, by way of `erasures`.
import browser
import json
import storage
import ./rules/chart as rules { Chart, Draft, is_damaged, read_chart }
import ./rules/sighting { Sighting }

const chart_key = "chart"

// Stet sets text aside under these when a slot saves over something that it couldn't wholly read.
const copy_keys: List<Text> = ["{chart_key}.replaced", "{chart_key}.unread"]

// A killed browser can lose a minute of saves in any area but :unsent. Earlier versions of the page
// used :local, and that chart stands in until the first save.
live inherited = storage.slot(chart_key, Chart(), from_text: read_any_text)
live saved = storage.slot(chart_key, @inherited.value, from_text: read_any_text, area: :unsent)

// After a failed save, a slot stops hearing other tabs. So this one writes, and `saved` only reads.
live writer =
  storage.slot(chart_key, Chart(), from_text: read_any_text, area: :unsent, shows_notice: false)

var draft: Draft? = none
var is_warning_dismissed = false

// A full browser can't store the news of an erasure, so the tabs tell each other.
var erasures = BroadcastChannel("chart erased")

pub live chart = @draft?.laid_over(@saved.value) else @saved.value
pub live warns_of_unsaved = @chart != @saved.value and not @is_warning_dismissed

// A slot wants an optional, and would take none as a reason to show its default. This never gives
// none, so a damaged chart keeps its possible marks, and the inherited one doesn't take its place.
fn read_any_text(text: Str) -> Chart? { read_chart(text) }

// Whether the chart in use has lost anything in being read.
pub fn has_damage() -> Bool {
  text = Storage.get(:unsent, chart_key) else Storage.get(:local, chart_key) else return false
  is_damaged(text)
}

// The claims in app.stet let only this and `erase_everywhere` write to the browser's storage, and
// say when they may.
pub fn save_sighting(sighting: Sighting) {
  read_again()  // A tab that was frozen may have missed another's saves.
  var longer = copy @chart
  longer.add(sighting)
  @writer.set(longer)
  @draft = if @writer.has_failed { Draft(longer, @saved.value) } else { none }
  @is_warning_dismissed = false
  read_again()
}

pub fn dismiss_warning() { @is_warning_dismissed = true }

// So that the draft goes for good, if what another tab has saved since is then erased.
task keep_up_with_other_tabs {
  restart on @saved.value

  if @draft is not none { @draft = Draft(@chart, @saved.value) }
}

pub fn erase_everywhere() {
  drop_every_draft()
  remove_every_copy()

  // A crash could bring back the inherited chart, which mustn't stand in again. `writer` won't do
  // for this, since a slot may skip a save that changes nothing.
  _ = Storage.set(:unsent, chart_key, json.encode(Chart()))
  read_again()
}

fn drop_every_draft() {
  @draft = none
  @erasures.post_message(none)
}

task hear_of_erasures {
  loop {
    _ = await @erasures.next_message()
    @draft = none
  }
}

// Removing works even in a full browser. The inherited chart goes first, so that no other tab falls
// back on it.
fn remove_every_copy() {
  for key in copy_keys + [chart_key] {
    _ = Storage.set(:local, key, none)
    _ = Storage.set(:unsent, key, none)
  }
}

fn read_again() {
  @inherited.read_again()
  @saved.read_again()
}
