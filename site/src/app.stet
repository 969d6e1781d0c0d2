import icons { Icon }
import widgets/dialog
import widgets/toasts
import widgets/tooltips
import ./keys
import ./logbook
import ./rules/column { floor_y }
import ./views/book { Book }
import ./views/captions { Hint, Title }
import ./views/controls { Controls }
import ./views/gauge { Gauge }
import ./views/readout { Readout }
import ./views/sea { Sea }
import ./views/sidebar { Sidebar }
import ./voyage

view Page() {
  <div class="dark" role="presentation" on.keydown={keys.press(event)}>
    <main>
      <section class="window" aria-label="The ocean">
        <Sea/>
        <Title/>
        if voyage.depth > 0 { <Readout/> }
        <Hint/>
        <Gauge/>
        <div class="corner">
          <button on.click={logbook.open(none)}><Icon name={icons.book_open}/>"Logbook"</button>
        </div>
      </section>
      <Controls/>
      <Sidebar/>
    </main>
    if logbook.is_open { <Book/> }
    <dialog.ConfirmDialog/>
    <tooltips.Tooltips/>
    <toasts.ToastList/>
    // Everything else stays put, and this gives the page its length to scroll.
    <div class="scroll-room" style.height="{floor_y}px"></div>
  </div>
}
