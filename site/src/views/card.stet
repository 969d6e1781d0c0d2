// The field guide's page for one species.
import ../logbook
import ../rules/column { depth_text, zone_at }
import ../rules/guide { lamp_clue, story }
import ../rules/migration { food_web, layer_depth }
import ../rules/species { Species, bolts_together }
import ../rules/stamps as rules { secret }
import ../saving
import ../voyage
import ./portrait { Portrait, Star }
import ./stamps { Stamps }

pub view Card(species: Species) {
  live sightings = saving.chart.sightings_of(species).sorted_by(it => (it.minute, it.depth))
  live has_star = logbook.starred.has(species)
  live predators =
    food_web.filter(hunt => hunt.prey == species).map(hunt => logbook.known_name(hunt.predator))

  <article class="species">
    <div class="picture">
      <Portrait species={species} is_secret={not saving.chart.has_met(species)}/>
      if @has_star { <Star/> }
    </div>
    <div class="heading">
      <h3>{logbook.known_name(species)}</h3>
      if saving.chart.has_met(species) {
        <button class="follow" on.click={voyage.follow(species)}>"Follow it"</button>
      }
    </div>
    if saving.chart.depth_range(species) is some((top, bottom)) {
      <Stamps species={species}/>
      if @has_star { <p class="habit">{secret(species)}</p> }
      <p>{story(species)}</p>
      if bolts_together(species) { <p>"When one takes fright, its neighbors bolt too."</p> }
      <p class="tally">
        {@sightings.size.with_noun("sighting", "sightings")}
        if top == bottom {
          ", at {depth_text(top)}"
        } else {
          ", from {depth_text(top)} to {depth_text(bottom)}"
        }
      </p>
      if not @predators.is_empty() {
        <p class="predators">"Keeps away from: {@predators.join(", ")}"</p>
      }
    } else {
      <p class="tally">
        "Right now it's in the {zone_at(layer_depth(species, voyage.minute)).name} zone."
      </p>
    }
    <p class="clue">{lamp_clue(species)}</p>
    if not @sightings.is_empty() {
      <ul aria-label="Where and when you saw it">
        for i, sighting in @sightings key i { <li>{sighting.where_and_when()}</li> }
      </ul>
    }
  </article>
}
