// How much of each species' day is on the chart.
import ./chart { Chart }
import ./clock { Minute, dawn_start, dusk_end, twilight_length }
import ./column { Depth }
import ./migration { layer_depth }
import ./species { Species }

pub table DayPart | label: Str | when: Str {
  dawn            | "Dawn"     | "at dawn"
  day             | "Day"      | "by day"
  dusk            | "Dusk"     | "at dusk"
  night           | "Night"    | "at night"
}

pub fn part_at(minute: Minute) -> DayPart {
  claim result == match minute / 60 {
    4..=7 => DayPart.dawn
    8..=15 => :day
    16..=19 => :dusk
    else => :night
  }

  if minute < dawn_start or minute >= dusk_end { return :night }
  if minute < dawn_start + twilight_length { return :dawn }
  if minute < dusk_end - twilight_length { :day } else { :dusk }
}

// The depth of her newest sighting of a species in this part of the day.
pub fn stamp(chart: Chart, species: Species, part: DayPart) -> Depth? {
  spec marks = chart.sightings
  claim (result is not none)
    == any mark in marks { mark.species == species and part_at(mark.minute) == part }

  claim if result is some(depth) {
    any i, mark in marks {
      mark.species == species
        and part_at(mark.minute) == part
        and mark.depth == depth
        and every later in i + 1..marks.size {
          marks[later].species != species or part_at(marks[later].minute) != part
        }
    }
  }

  chart.sightings.last_where(it => it.species == species and part_at(it.minute) == part)?.depth
}

pub fn has_star(chart: Chart, species: Species) -> Bool {
  claim result == every part: DayPart {
    any mark in chart.sightings { mark.species == species and part_at(mark.minute) == part }
  }

  DayPart.all.all(part => stamp(chart, species, part) is not none)
}

pub fn stamp_count(chart: Chart, species: Species) -> Size {
  DayPart.all.count(part => stamp(chart, species, part) is not none)
}

// The first blank stamp, counting on from the part of the day that it is now.
pub fn next_blank(chart: Chart, species: Species, minute: Minute) -> DayPart? {
  claim (result is none) == has_star(chart, species)
  claim if result is some(blank) {
    stamp(chart, species, blank) is none and every other: DayPart {
      parts_until(other, minute) >= parts_until(blank, minute)
        or stamp(chart, species, other) is not none
    }
  }

  now = Int(part_at(minute))
  [0, 1, 2, 3]
    .map(later => DayPart.all[(now + later) % DayPart.all.size])
    .first_where(part => stamp(chart, species, part) is none)
}

spec fn parts_until(part: DayPart, minute: Minute) -> Int {
  (Int(part) - Int(part_at(minute))).floor_mod(4)
}

// This goes by the layer, since her own marks may be of strays.
pub fn secret(species: Species) -> Str {
  if layer_depth(species, 12 * 60) - layer_depth(species, 0) >= 50 {
    "It climbs at dusk and sinks at dawn."
  } else {
    "It stays at about the same depth all day."
  }
}
