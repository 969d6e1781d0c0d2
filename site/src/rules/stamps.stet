// How much of each species' day is on the chart.
import ./chart { Chart }
import ./clock { Minute, dawn_start, dusk_end, twilight_length }
import ./column { Depth }
import ./migration { layer_depth }
import ./species { Species }

pub table DayPart | label: Str {
  dawn            | "Dawn"
  day             | "Day"
  dusk            | "Dusk"
  night           | "Night"
}

pub fn part_at(minute: Minute) -> DayPart {
  claim result == match minute / 60 {
    4..=7 => DayPart.dawn
    8..=15 => :day
    16..=19 => :dusk
    else => :night
  }

  if minute < dawn_start or minute >= dusk_end { return :night }
  if minute < dawn_start + twilight_length { return :dawn }
  if minute < dusk_end - twilight_length { :day } else { :dusk }
}

// The depth of her newest sighting of a species in this part of the day.
pub fn stamp(chart: Chart, species: Species, part: DayPart) -> Depth? {
  spec marks = chart.sightings
  claim (result is not none)
    == any mark in marks { mark.species == species and part_at(mark.minute) == part }

  claim if result is some(depth) {
    any i, mark in marks {
      mark.species == species
        and part_at(mark.minute) == part
        and mark.depth == depth
        and every later in i + 1..marks.size {
          marks[later].species != species or part_at(marks[later].minute) != part
        }
    }
  }

  chart.sightings.last_where(it => it.species == species and part_at(it.minute) == part)?.depth
}

pub fn has_star(chart: Chart, species: Species) -> Bool {
  claim result == every part: DayPart {
    any mark in chart.sightings { mark.species == species and part_at(mark.minute) == part }
  }

  DayPart.all.all(part => stamp(chart, species, part) is not none)
}

// This goes by the layer, since her own marks may be of strays.
pub fn secret(species: Species) -> Str {
  if layer_depth(species, 12 * 60) - layer_depth(species, 0) >= 50 {
    "It climbs at dusk and sinks at dawn."
  } else {
    "It stays at about the same depth all day."
  }
}
