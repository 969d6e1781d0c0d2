import icons { Icon }
import widgets/dialog
import widgets/toasts
import widgets/tooltips
import ./keys
import ./logbook
import ./rules/chart { Chart }
import ./rules/column { floor_y }
import ./rules/dive { Dive }
import ./rules/helm { Helm }
import ./rules/ocean { Ocean }
import ./saving
import ./views/book { Book }
import ./views/captions { Hint, Title }
import ./views/controls { Controls }
import ./views/gauge { Gauge }
import ./views/marker { Marker }
import ./views/readout { Readout }
import ./views/sea { Sea }
import ./views/sidebar { Sidebar }
import ./views/warning { Warning }
import ./voyage

// Whatever a handler does, the chart and its saved copy change only by a dive's sighting, or by her
// agreeing to erase it.
claim never uses Storage.set except [saving.save_sighting, saving.erase_everywhere]

claim before saving.save_sighting(sighting) {
  any Dive.play_frame returned seen { seen == sighting }
}

claim before Chart.add(_, sighting) {
  any Dive.play_frame returned seen { seen == sighting }
}

claim before saving.erase_everywhere() { dialog.confirm returned true }

// So no other question's yes will do, and nor will a look from a dive that isn't on the screen.
claim never uses saving.erase_everywhere except [logbook.erase]
claim never uses Dive.play_frame except [voyage.advance]

// The animals swim only in a frame, where a study would notice one leaving her ring.
claim never uses Ocean.advance except [Dive.play_frame]

// Only her asking starts the submarine following.
claim never uses Helm.follow except [voyage.follow, Helm.course]

view Page() {
  <div
    class="dark"
    class.underwater={voyage.depth > 0}
    class.reading={logbook.is_open}
    role="presentation"
    on.keydown={keys.press(event)}
  >
    <main>
      <section class="window" aria-label="The ocean">
        <div class="ocean">
          <Sea/>
          <Title/>
          if voyage.marked is some(animal) { <Marker animal={animal}/> }
          <Gauge/>
        </div>
        if voyage.depth > 0 { <Readout/> }
        <Hint/>
        <div class="corner">
          <button on.click={logbook.open(none)}><Icon name={icons.book_open}/>"Logbook"</button>
        </div>
      </section>
      <Controls/>
      <Sidebar/>
    </main>
    if saving.warns_of_unsaved { <Warning/> }
    if logbook.is_open { <Book/> }
    <dialog.ConfirmDialog/>
    <tooltips.Tooltips/>
    <toasts.ToastList/>
    // Everything else stays put, and this gives the page its length to scroll.
    <div class="scroll-room" style.height="{floor_y}px"></div>
  </div>
}
