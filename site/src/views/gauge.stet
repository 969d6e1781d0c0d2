// The whole column in miniature, with a button to go to the top of each zone.
import ../rules/column { Zone, percent_down, y_at }
import ../voyage

pub view Gauge() {
  <nav aria-label="Go to a depth">
    for zone in Zone.all {
      <button
        class="plain"
        style.top="{percent_down(zone.top)}%"
        on.click={voyage.sink_to(y_at(zone.top))}
      >
        if zone.top == 0 { "Surface" } else { {zone.label} }
      </button>
    }
    <div class="needle" style.top="{percent_down(voyage.depth)}%"></div>
  </nav>
}
