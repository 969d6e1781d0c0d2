// The chart of who lives where at each hour.
import json { Json }
import ./clock { hour_of }
import ./column { Depth, band_at }
import ./sighting { Sighting }
import ./species { Species }

// The sightings are in the order that they were made.
pub type Chart { pub readonly sightings: List<Sighting> }
  // Nothing that's done to a chart moves a mark or takes one off.
  claim every method { (old @sightings).is_prefix_of(@sightings) }

pub Chart is Json

pub fn Chart.new() -> Chart {
  claim result.sightings.is_empty()

  Chart { sightings: [] }
}

// All the possible marks in a saved chart, however damaged the rest of it is.
pub fn read_chart(text: Str) -> Chart {
  json.try_decode<Chart>(text) else Chart { sightings: items_in(text).flat_map(marks_in) }
}

pub fn is_damaged(text: Str) -> Bool { json.try_decode<Chart>(text) is none }

pub proof fn a_saved_chart_reads_back(chart: Chart) {
  claim read_chart(json.encode(chart)) == chart and not is_damaged(json.encode(chart))
}

data Unchecked is Json { sightings: List<json.RawJson> }

// The items in the chart's list, or the whole text if there's no telling where that is.
fn items_in(text: Str) -> List<Text> {
  chart = json.try_decode<Unchecked>(text) else return [text]
  chart.sightings.map(it => it.json())
}

// Whatever is around it, a mark that's intact is between a pair of braces.
fn marks_in(text: Str) -> List<Sighting> {
  if json.try_decode<Sighting>(text) is some(mark) { return [mark] }
  pieces = text.split('{').list()[1..]
  pieces.filter_map(piece => json.try_decode<Sighting>("\{" + piece[..=try piece.find('}')]))
}

// So that marks don't pile up, a species gets just one for each hour in each band of depth.
pub fn Chart.has_one_like(self, sighting: Sighting) -> Bool {
  claim result == any other in @sightings {
    other.species == sighting.species
      and other.minute / 60 == sighting.minute / 60
      and band_at(other.depth) == band_at(sighting.depth)
  }

  @sightings.any(
    other => other.species == sighting.species
      and hour_of(other.minute) == hour_of(sighting.minute)
      and band_at(other.depth) == band_at(sighting.depth)
  )
}

pub fn Chart.add(edit self, sighting: Sighting) {
  // The chart gains that very sighting or nothing, and never loses one.
  claim @sightings
    == if old @has_one_like(sighting) { old @sightings } else { old @sightings + [sighting] }
  claim @has_one_like(sighting) and @has_met(sighting.species)

  if not @has_one_like(sighting) { @sightings.push(sighting) }
}

// The marks that a tab couldn't save, and the chart that was saved at the time.
pub type Draft { base: Chart, unsaved: List<Sighting> }

pub fn Draft.new(shown: Chart, saved: Chart) -> Draft {
  claim result.base == saved
  claim every mark in shown.sightings { saved.sightings.has(mark) or result.unsaved.has(mark) }
  claim every mark in result.unsaved { shown.sightings.has(mark) and not saved.sightings.has(mark) }

  kept = Set.of(saved.sightings)
  Draft { base: saved, unsaved: shown.sightings.filter(mark => not kept.has(mark)) }
}

// The chart that's saved now, followed by the draft's own marks. Only erasing takes a mark off a
// saved chart, and then those go too.
pub fn Draft.laid_over(self, saved: Chart) -> Chart {
  spec was_erased = not @base.sightings.is_prefix_of(saved.sightings)
  claim saved.sightings.is_prefix_of(result.sightings)
  claim if was_erased {
    result == saved
  } else {
    every mark in @unsaved { result.has_one_like(mark) }
  }

  claim every mark in result.sightings { saved.sightings.has(mark) or @unsaved.has(mark) }

  var merged = copy saved
  if not saved.sightings.starts_with(@base.sightings) { return merged }
  for mark in @unsaved {
    if not merged.has_one_like(mark) { merged.sightings.push(mark) }
  }

  merged
}

pub fn Chart.has_met(self, species: Species) -> Bool {
  claim result == any sighting in @sightings { sighting.species == species }

  @sightings.any(sighting => sighting.species == species)
}

pub fn Chart.met_count(self) -> Size { Species.all.count(species => @has_met(species)) }

pub fn Chart.sightings_of(self, species: Species) -> List<Sighting> {
  @sightings.filter(sighting => sighting.species == species)
}

// The shallowest and the deepest that a species has been seen.
pub fn Chart.depth_range(self, species: Species) -> (Depth, Depth)? {
  depths = @sightings_of(species).map(sighting => sighting.depth)
  (try depths.min(), try depths.max())
}
