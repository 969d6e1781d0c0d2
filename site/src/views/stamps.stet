// Where she last saw a species in each part of the day.
import icons { Icon }
import ../rules/column { depth_text }
import ../rules/species { Species }
import ../rules/stamps { DayPart, stamp }
import ../saving

pub view Stamps(species: Species) {
  <dl class="stamps" aria-label="Stamps">
    for part in DayPart.all {
      depth = stamp(saving.chart, species, part)
      <div class="stamp stamp-{part.name}" class.blank={depth is none}>
        <dt>
          <Icon
            name={match part {
              :dawn => icons.sunrise
              :day => icons.sun
              :dusk => icons.sunset
              :night => icons.moon
            }}
          />
          {part.label}
        </dt>
        <dd>{depth.map(depth_text) else "not yet"}</dd>
      </div>
    }
  </dl>
}
