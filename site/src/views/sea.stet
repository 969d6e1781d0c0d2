// The canvas, and the loop that moves and paints the dive.
import browser
import ../logbook
import ../paint/animals { Stencils }
import ../paint/frame { Frame }
import ../paint/picture
import ../rules/column { depth_text }
import ../voyage

// A hidden tab gets no frames, so a long gap counts as a short one.
const longest_frame_ms = 200.0

// The hint alone can cover a canvas that's this small.
fn is_a_sliver(canvas: HTMLCanvasElement) -> Bool {
  min(canvas.client_width, canvas.client_height) < 80
}

fn animate(canvas: HTMLCanvasElement) {
  pen = canvas.get_context("2d") else return
  stencils = Stencils()
  var last_frame = await Window.next_frame()
  loop {
    now = await Window.next_frame()
    seconds = min(now - last_frame, longest_frame_ms) / 1000.0
    last_frame = now

    // The dive waits while she can't see the ocean, so that nothing is sighted.
    if logbook.is_open or is_a_sliver(canvas) { continue }
    voyage.advance(seconds)
    picture.paint(pen, stencils, voyage.current, voyage.faces_left, now / 1000.0)
  }
}

fn steer(event: PointerEvent) {
  frame = Frame(voyage.current.scene, 0.0, event.width, event.height)
  voyage.steer_to(frame.place_at(event.x, event.y))
}

pub view Sea() {
  <div role="presentation" on.click={steer(event)}>
    <canvas
      role="img"
      aria-label="The ocean at {depth_text(voyage.depth)}"
      on.mount={await animate(element)}
    ></canvas>
  </div>
}
