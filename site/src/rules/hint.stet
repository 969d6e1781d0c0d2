// The advice that's on the screen, and when it may change.
import ./advice { Tip, advise, asks_for }
import ./animal { Animal }
import ./chart { Chart }
import ./light { Lamp }
import ./scene { Scene }
import ./species { Species }

const reading_time = 2s

// The last three fields are as they were at the latest update.
pub type Hint {
  pub readonly tip: Tip = Tip {},
  shown_at: MonotonicTime,
  lamp: Lamp = :off,
  is_underwater: Bool = false,
  met_count: Size = 0,
}
  // It never asks for the lamp that she has on.
  claim not asks_for(@tip.advice, @lamp)
  // There's an animal to mark while it says to tap, and only then.
  claim (@tip.marked() is not none) == (@tip.advice == :get_closer)

pub fn Hint.new(now: MonotonicTime) -> Hint { Hint { shown_at: now } }

pub fn Hint.update(
  edit self,
  animals: [Animal],
  scene: Scene,
  chart: Chart,
  now: MonotonicTime,
  was_clock_set: Bool = false,
) {
  spec species_met = Species.all.count(species => chart.has_met(species))
  spec may_change = now - old @shown_at >= 2s
    or scene.lamp != old @lamp
    or was_clock_set
    or species_met != old @met_count
    or (old @tip.advice is :admire(named) and not chart.has_met(named))
    or scene.is_underwater() != old @is_underwater
  claim @tip == if may_change { advise(animals, scene, chart, old @tip) } else { old @tip }

  // The two seconds start over with new words, or with another animal to tap.
  claim @shown_at
    == if @tip.advice == old @tip.advice and @tip.marked() == old @tip.marked() {
      old @shown_at
    } else {
      now
    }

  claim @lamp == scene.lamp and @is_underwater == scene.is_underwater()
  claim @met_count == species_met

  // However the chart has changed, no name is given away.
  claim if @tip.advice is :admire(species) { chart.has_met(species) }

  met_count = chart.met_count()
  is_outdated = scene.lamp != @lamp
    or was_clock_set
    or met_count != @met_count
    or (@tip.advice is :admire(species) and not chart.has_met(species))
    or scene.is_underwater() != @is_underwater
  if is_outdated or now - @shown_at >= reading_time {
    latest = advise(animals, scene, chart, @tip)
    if latest.advice != @tip.advice or latest.marked() != @tip.marked() { @shown_at = now }
    @tip = latest
  }

  @lamp = scene.lamp
  @is_underwater = scene.is_underwater()
  @met_count = met_count
}
