// What has been found so far, beside the ocean.
import ../logbook
import ../saving
import ../voyage
import ./collection { Collection }
import ./plot { Plot }

pub view Sidebar() {
  <aside aria-label="Your finds">
    <h2>"Who lives where, hour by hour"</h2>
    <Plot sightings={saving.chart.sightings} chosen={voyage.followed}/>
    <header>
      <h2>"Animals met"</h2>
      <div class="score">
        <p class="progress">{logbook.progress}</p>
        <p class="days">{logbook.days_charted}</p>
      </div>
    </header>
    <Collection/>
  </aside>
}
