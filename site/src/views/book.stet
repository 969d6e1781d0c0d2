// The open logbook, with a large chart and the field guide.
import icons { Icon }
import widgets/dialog
import widgets/shortcuts
import ../keys
import ../logbook
import ../saving
import ./card { Card }
import ./collection { Collection }
import ./plot { Plot }

pub view Book() {
  <dialog.Dialog class="book" aria-label="Your logbook" on.close={logbook.close()}>
    <header>
      <h2>"Your logbook"</h2>
      <div class="score">
        <p class="progress">"{logbook.progress} met"</p>
        <p class="days">{logbook.days_charted}</p>
      </div>
      <button class="icon" aria-label="Close the logbook" on.click={logbook.close()}>
        <Icon name={icons.x}/>
      </button>
    </header>
    <div class="pages">
      <div class="finds">
        <Plot sightings={saving.chart.sightings} chosen={logbook.chosen}/>
      </div>
      <div class="guide">
        <Collection/>
        <section class="leaf" aria-label="Field guide" tabindex="0" key={logbook.chosen}>
          if logbook.chosen is some(species) {
            <Card species={species}/>
          } else {
            <p class="muted">
              "Pick an animal to see where you met it, or pick a shadow to get a clue."
            </p>
            <shortcuts.Sheet
              class="wide-only"
              aria-label="Keys for diving"
              commands={keys.commands}
            />
          }
          <button
            class="ghost small erase"
            disabled={saving.chart.sightings.is_empty()}
            on.click={logbook.erase()}
          >
            "Start a new chart"
          </button>
        </section>
      </div>
    </div>
  </dialog.Dialog>
}
