// A button for each species, which opens its page in the logbook.
import ../logbook
import ../rules/species { Species }
import ../saving
import ./portrait { Portrait, Star }

pub view Collection() {
  <div class="collection" role="group" aria-label="Animals">
    for species in Species.all {
      is_met = saving.chart.has_met(species)
      is_chosen = logbook.chosen == species
      has_star = logbook.starred.has(species)
      <button
        class="plain"
        class.met={is_met}
        aria-label={logbook.known_name(species)}
        aria-description={if has_star { "It has a star." } else { none }}
        aria-pressed={is_chosen}
        data-tip={logbook.known_name(species)}
        on.click={logbook.open(if is_chosen { none } else { species })}
      >
        <Portrait species={species} is_secret={not is_met}/>
        if has_star { <Star/> }
      </button>
    }
  </div>
}
