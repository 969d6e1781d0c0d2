// The ring in which animals can be studied, and how far the current study has got.
import browser
import math { tau }
import ../art/gallery { drawing_of }
import ../rules/animal { Animal }
import ../rules/dive { Dive, study_seconds }
import ../rules/sighting { ring_radius }
import ./colors { rgb }
import ./frame { Frame }

const dash_count = 60.0

pub fn paint_ring(pen: CanvasRenderingContext2D, frame: Frame, dive: Dive) {
  if not frame.scene.is_underwater() { return }
  turn = frame.seconds * 0.05
  pen.save()
  pen.set_line_dash([3.0, tau * F64(ring_radius) / dash_count - 3.0])
  pen.stroke_style = rgb(0xffffff).css(opacity: 0.45)
  pen.line_width = 2
  pen.begin_path()
  pen.arc(frame.scene.submarine.x, frame.scene.submarine.y, ring_radius, turn, turn + tau)
  pen.stroke()
  pen.restore()
  if dive.study is some(study) {
    paint_progress(pen, dive.ocean.animals[study.index], study.seconds / study_seconds)
  }
}

fn paint_progress(pen: CanvasRenderingContext2D, animal: Animal, share: F64) {
  radius = (drawing_of(animal.species).length * 0.6).clamp(28.0, 84.0)
  pen.line_width = 3.5
  for (turns, opacity) in [(1.0, 0.22), (share, 1.0)] {
    pen.stroke_style = rgb(0xffd166).css(opacity: opacity)
    pen.begin_path()
    pen.arc(animal.position.x, animal.position.y, radius, -tau / 4.0, tau * (turns - 0.25))
    pen.stroke()
  }
}
