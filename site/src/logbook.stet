// The diver's chart, which the browser keeps between visits.
import browser
import json
import storage
import widgets/dialog
import widgets/toasts
import ./rules/chart { Chart, Draft, is_damaged, read_chart }
import ./rules/sighting { Sighting }
import ./rules/species { Species }
import ./rules/stamps { has_star }

// A killed browser can lose a minute of saves in any area but :unsent. A chart that an earlier
// version of the page left in :local stands in until the first save.
live inherited = storage.slot("chart", Chart(), from_text: from_text)
live saved = storage.slot("chart", @inherited.value, from_text: from_text, area: :unsent)

// After a failed save, a slot stops hearing other tabs. So this one writes, and `saved` only reads.
live writer =
  storage.slot("chart", Chart(), from_text: from_text, area: :unsent, shows_notice: false)

var draft: Draft? = none
var is_warning_dismissed = false

// A full browser can't store the news of an erasure, so the tabs tell each other.
var erasures = BroadcastChannel("chart erased")

fn from_text(text: Str) -> Chart? { read_chart(text) }

task hear_of_erasures {
  loop {
    _ = await @erasures.next_message()
    @draft = none
  }
}

// So that the draft goes for good, if what another tab has saved since is then erased.
task keep_up_with_other_tabs {
  restart on @saved.value

  if @draft is not none { @draft = Draft(@entries, @saved.value) }
}

task report_damage {
  text = Storage.get(:unsent, "chart") else Storage.get(:local, "chart") else return
  if not is_damaged(text) { return }
  what = if @entries.sightings.is_empty() { "Your chart" } else { "Part of your chart" }
  toasts.show("{what} couldn't be read.", duration: 8s)
}

pub var is_open = false
pub var chosen: Species? = none

pub live entries = @draft?.laid_over(@saved.value) else @saved.value
pub live warns_of_unsaved = @entries != @saved.value and not @is_warning_dismissed
pub live progress = "{@entries.met_count()} of {Species.all.size}"
pub live starred = Species.all.filter(species => has_star(@entries, species))
pub live days_charted = "{@starred.size} of {Species.all.size} days charted"

pub fn record(sighting: Sighting) {
  is_first = not @entries.has_met(sighting.species)
  had_star = @starred.has(sighting.species)
  save_sighting(sighting)
  if is_first {
    toasts.show(greeting(sighting.species), kind: :success, duration: 4s)
  } else if not had_star and @starred.has(sighting.species) {
    toasts.show("You've charted the {sighting.species.label}'s day!", kind: :success, duration: 4s)
  }
}

fn greeting(species: Species) -> Text {
  if @entries.met_count() < Species.all.size { return "New animal: {species.label}!" }
  "{species.label}! Now you've met them all!"
}

// An animal's name is a secret until it has been seen.
pub fn known_name(species: Species) -> Text {
  if @entries.has_met(species) { species.label } else { "Mystery animal {Int(species) + 1}" }
}

pub fn open(species: Species?) {
  @is_open = true
  @chosen = species
}

pub fn close() {
  @is_open = false
  @chosen = none
}

pub fn dismiss_warning() { @is_warning_dismissed = true }

pub action erase() {
  skip if running

  is_sure = await dialog.confirm(
    "Erase your chart?",
    detail: "All your sightings will be gone for good.",
    accept: "Erase it",
    decline: "Keep it",
    is_destructive: true,
  )
  if is_sure { save_empty_chart() }
}

// The claims in app.stet let only these two write to the browser's storage, and say when they may.
fn save_sighting(sighting: Sighting) {
  read_again()
  var chart = copy @entries
  chart.add(sighting)
  @writer.set(chart)
  @draft = if @writer.has_failed { Draft(chart, @saved.value) } else { none }
  @is_warning_dismissed = false
  read_again()
}

fn save_empty_chart() {
  @draft = none
  @erasures.post_message(none)
  @writer.set(Chart())

  // That can fail, or leave text that reads as an empty chart, or set a copy of the old one aside.
  for name in ["chart", "chart.replaced", "chart.unread"] {
    _ = Storage.set(:unsent, name, none)
    _ = Storage.set(:local, name, none)
  }

  // A crash could bring back the chart in :local, which mustn't stand in again.
  _ = Storage.set(:unsent, "chart", json.encode(Chart()))
  read_again()
}

// A tab that was frozen may have missed another's saves.
fn read_again() {
  @inherited.read_again()
  @saved.read_again()
}
