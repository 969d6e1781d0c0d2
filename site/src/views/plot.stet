// The chart, with the hour across and the depth down. Each mark is one sighting.
import ../rules/clock { Minute, minutes_a_day }
import ../rules/column { Depth, depth_text, percent_down }
import ../rules/light { Color, sky_reach }
import ../rules/sighting { Sighting }
import ../rules/species { Species }
import ../voyage
import ./portrait { Portrait }

const depth_ticks: List<Depth> = [0, 100, 200, 400, 600, 800, 1000, 3000, 7000]
const hour_ticks = [(0, "midnight"), (6, "6 am"), (12, "noon"), (18, "6 pm")]

fn percent_across(minute: Minute) -> F64 { (F64(minute) * 100.0 / F64(minutes_a_day)).round_to(2) }

// With a `chosen` species, the others fade back.
pub view Plot(sightings: [Sighting], chosen: Species? = none) {
  <div class="plot" role="group" aria-label="Your sightings, by hour and depth">
    <SkyReach/>
    for depth in depth_ticks {
      <div class="depth-tick" style.top="{percent_down(depth)}%">
        <span>{depth_text(depth)}</span>
      </div>
    }
    for (hour, label) in hour_ticks key hour {
      <div class="hour-tick" style.left="{percent_across(hour * 60)}%"><span>{label}</span></div>
    }
    <div class="marks">
      for i, sighting in sightings key i {
        <Mark sighting={sighting} is_faded={chosen is not none and chosen != sighting.species}/>
      }
    </div>
    if sightings.is_empty() {
      <p>"Nothing yet. Each animal you spot leaves its picture here."</p>
    }
    <div
      class="you"
      data-tip="You are here"
      style.left="{percent_across(voyage.minute)}%"
      style.top="{percent_down(voyage.depth)}%"
    ></div>
  </div>
}

view Mark(sighting: Sighting, is_faded: Bool) {
  live caption = "{sighting.species.label}, {sighting.where_and_when()}"

  <div
    class="mark"
    class.faded={is_faded}
    role="img"
    aria-label={@caption}
    data-tip={@caption}
    style.left="{percent_across(sighting.minute)}%"
    style.top="{percent_down(sighting.depth)}%"
  >
    <Portrait species={sighting.species}/>
  </div>
}

// The backdrop shows how deep each color gets, so that she can see the layers follow the light.
view SkyReach() {
  <svg class="reach" viewBox="0 0 100 100" preserveAspectRatio="none" aria-hidden="true">
    for color in Color.all.reversed() {
      <path class="reach-{color.name}" d={reach_outline(color)}/>
    }
  </svg>
  for color in Color.all {
    <span class="reach-label" style.top="{percent_down(sky_reach(color, 0))}%">
      "{color.name} light ends"
    </span>
  }
}

fn reach_outline(color: Color) -> Text {
  var outline = "M0 0"
  for minute in 0..minutes_a_day by 20 {
    outline.add("L{percent_across(minute)} {percent_down(sky_reach(color, minute))}")
  }

  outline + "H100V0z"
}
