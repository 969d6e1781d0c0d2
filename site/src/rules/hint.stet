// The advice that's on the screen, and when it may change.
import ./advice { Tip, asks_for }
import ./animal { Animal }
import ./chart { Chart }
import ./explorer_advice { advise_explorer }
import ./follower_advice { advise_follower }
import ./light { Lamp }
import ./scene { Scene }
import ./species { Species }
import ./stamps { stamp_count }

const reading_time = 2s

// The last four fields are as they were at the latest update.
pub type Hint {
  pub readonly tip: Tip = Tip {},
  shown_at: MonotonicTime,
  lamp: Lamp = :off,
  is_underwater: Bool = false,
  met_count: Size = 0,
  stamps: Size = 0,  // Of the species that she follows.
}
  // It never asks for the lamp that she has on.
  claim not asks_for(@tip.advice, @lamp)
  // There's an animal to mark while it says to tap, and only then.
  claim (@tip.marked() is not none) == (@tip.advice == :tap_it)
  claim @tip.followed is none or @tip.marked() is none

pub fn Hint.new(now: MonotonicTime) -> Hint { Hint { shown_at: now } }

pub fn Hint.update(
  edit self,
  animals: [Animal],
  scene: Scene,
  chart: Chart,
  now: MonotonicTime,
  was_clock_set: Bool = false,
  followed: Animal? = none,
) {
  spec is_following = followed is some(it) and chart.has_met(it.species)
  spec species_followed = if is_following { followed?.species } else { none }
  spec stamps_earned = if species_followed is some(it) { stamp_count(chart, it) } else { 0 }
  spec species_met = Species.all.count(species => chart.has_met(species))
  spec may_change = now - old @shown_at >= 2s
    or scene.lamp != old @lamp
    or was_clock_set
    or species_met != old @met_count
    or (old @tip.advice.named() is some(named) and not chart.has_met(named))
    or species_followed != old @tip.followed
    or stamps_earned != old @stamps
    or scene.is_underwater() != old @is_underwater
  claim @tip
    == if not may_change {
      old @tip
    } else if is_following and followed is some(animal) {
      advise_follower(animal, animals, scene, chart, old @tip)
    } else {
      advise_explorer(animals, scene, chart, old @tip)
    }

  // The two seconds start over with new words, or with another animal to tap.
  claim @shown_at
    == if @tip.advice == old @tip.advice and @tip.marked() == old @tip.marked() {
      old @shown_at
    } else {
      now
    }

  claim @lamp == scene.lamp and @is_underwater == scene.is_underwater()
  claim @met_count == species_met and @stamps == stamps_earned

  // It's about the species that she follows just while she does, and then there's no marker.
  claim @tip.followed == species_followed

  // However the chart has changed, no name is given away.
  claim if @tip.advice.named() is some(species) { chart.has_met(species) }

  met_count = chart.met_count()
  known = if followed is some(it) and chart.has_met(it.species) { followed } else { none }
  stamps = if known is some(it) { stamp_count(chart, it.species) } else { 0 }
  is_outdated = scene.lamp != @lamp
    or was_clock_set
    or met_count != @met_count
    or (@tip.advice.named() is some(species) and not chart.has_met(species))
    or known?.species != @tip.followed
    or stamps != @stamps
    or scene.is_underwater() != @is_underwater
  if is_outdated or now - @shown_at >= reading_time {
    latest = match known {
      some(animal) => advise_follower(animal, animals, scene, chart, @tip)
      none => advise_explorer(animals, scene, chart, @tip)
    }

    if latest.advice != @tip.advice or latest.marked() != @tip.marked() { @shown_at = now }
    @tip = latest
  }

  @lamp = scene.lamp
  @is_underwater = scene.is_underwater()
  @met_count = met_count
  @stamps = stamps
}
