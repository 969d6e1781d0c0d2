// The diver's chart, which the browser keeps between visits.
import storage
import widgets/toasts
import ./rules/chart { Chart }
import ./rules/sighting { Sighting }
import ./rules/species { Species }

live saved = storage.slot("chart", Chart())

pub live entries = @saved.value
pub live progress = "{@entries.met_count()} of {Species.all.size}"

pub fn record(sighting: Sighting) {
  is_first = not @entries.has_met(sighting.species)
  @saved.change(it => it.add(sighting))
  if is_first {
    toasts.show(greeting(sighting.species), kind: :success, duration: 4s)
  }
}

fn greeting(species: Species) -> Text {
  if @entries.met_count() < Species.all.size { return "New animal: {species.label}!" }
  "{species.label}! Now you've met them all!"
}
