import ../logbook
import ../rules/species { Species }
import ./portrait { Portrait }

// An animal's name is a secret until it has been seen.
fn known_name(species: Species) -> Text {
  if logbook.entries.has_met(species) { species.label } else { "Mystery animal {Int(species) + 1}" }
}

pub view Collection() {
  <ul class="collection" aria-label="Animals">
    for species in Species.all {
      <li class.met={logbook.entries.has_met(species)} aria-label={known_name(species)}>
        <Portrait species={species}/>
      </li>
    }
  </ul>
}
