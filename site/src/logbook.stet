// The open logbook, and what she's told about her chart. saving.stet keeps the chart itself.
import widgets/dialog
import widgets/toasts
import ./rules/sighting { Sighting }
import ./rules/species { Species }
import ./rules/stamps { has_star }
import ./saving

pub var is_open = false
pub var chosen: Species? = none

pub live progress = "{saving.chart.met_count()} of {Species.all.size}"
pub live starred = Species.all.filter(species => has_star(saving.chart, species))
pub live days_charted = "{@starred.size} of {Species.all.size} days charted"

task report_damage {
  if not saving.has_damage() { return }
  what = if saving.chart.sightings.is_empty() { "Your chart" } else { "Part of your chart" }
  toasts.show("{what} couldn't be read.", duration: 8s)
}

pub fn record(sighting: Sighting) {
  is_first = not saving.chart.has_met(sighting.species)
  had_star = @starred.has(sighting.species)
  saving.save_sighting(sighting)
  if is_first {
    toasts.show(greeting(sighting.species), kind: :success, duration: 4s)
  } else if not had_star and @starred.has(sighting.species) {
    toasts.show("You've charted the {sighting.species.label}'s day!", kind: :success, duration: 4s)
  }
}

fn greeting(species: Species) -> Text {
  if saving.chart.met_count() < Species.all.size { return "New animal: {species.label}!" }
  "{species.label}! Now you've met them all!"
}

// An animal's name is a secret until it has been seen.
pub fn known_name(species: Species) -> Text {
  if saving.chart.has_met(species) { species.label } else { "Mystery animal {Int(species) + 1}" }
}

pub fn open(species: Species?) {
  @is_open = true
  @chosen = species
}

pub fn close() {
  @is_open = false
  @chosen = none
}

pub action erase() {
  skip if running

  is_sure = await dialog.confirm(
    "Erase your chart?",
    detail: "All your sightings will be gone for good.",
    accept: "Erase it",
    decline: "Keep it",
    is_destructive: true,
  )
  if is_sure { saving.erase_everywhere() }
}
