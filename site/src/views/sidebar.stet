// What has been found so far, beside the ocean.
import ../logbook
import ./collection { Collection }

pub view Sidebar() {
  <aside aria-label="Your finds">
    <header>
      <h2>"Animals met"</h2>
      <p class="progress">{logbook.progress}</p>
    </header>
    <Collection/>
  </aside>
}
