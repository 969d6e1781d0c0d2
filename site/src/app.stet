import widgets/toasts
import ./rules/column { floor_y }
import ./views/controls { Controls }
import ./views/readout { Readout }
import ./views/sea { Sea }
import ./views/sidebar { Sidebar }

view Page() {
  <div class="dark">
    <main>
      <section class="window" aria-label="The ocean">
        <Sea/>
        <Readout/>
      </section>
      <Controls/>
      <Sidebar/>
    </main>
    <toasts.ToastList/>
    // Everything else stays put, and this gives the page its length to scroll.
    <div class="scroll-room" style.height="{floor_y}px"></div>
  </div>
}
