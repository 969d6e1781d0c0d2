// The depth, and how much of each color gets down to it from the sky.
import ../rules/column { depth_text, zone_at }
import ../rules/light { Color, brightest, skylight }
import ../voyage

pub view Readout() {
  live sky = skylight(voyage.depth, voyage.minute)

  <div class="readout">
    <p class="depth">{depth_text(voyage.depth)}</p>
    <p class="zone">"{zone_at(voyage.depth).label} zone"</p>
    <ul class="colors" aria-label="Light from the sky">
      for color in Color.all {
        level = @sky.level(color)
        <li class="color-{color.name}">
          <span>"{color.name} "</span>
          if level == 0 {
            <span class="gone">"is gone"</span>
          } else {
            <span class="bar" style.width="{(level * 100).ceil_div(brightest)}%"></span>
          }
        </li>
      }
    </ul>
  </div>
}
