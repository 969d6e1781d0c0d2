import browser
import ../art/drawing { Part }
import ../art/gallery { drawing_of }
import ../rules/animal { Animal }
import ../rules/species { Species }
import ./colors { rgb }
import ./frame { Frame }
import ./looks { Look }

// The outlines of every species' parts. They're parsed once, and not in each frame.
pub type Stencils { paths: List<List<Path2D>> }

pub fn Stencils.new() -> Stencils {
  Stencils {
    paths: Species.all.map(species => drawing_of(species).parts.map(part => Path2D(part.outline))),
  }
}

// Large animals go behind small ones, so that a whale can't hide one that's being studied.
pub fn paint_animals(
  pen: CanvasRenderingContext2D,
  frame: Frame,
  stencils: Stencils,
  animals: [Animal],
) {
  var in_view = animals.filter(it => frame.shows(it.position, drawing_of(it.species).length * 0.7))
  in_view.sort_by(it => -drawing_of(it.species).length)
  for animal in in_view {
    paint_animal(pen, frame, stencils.paths[Int(animal.species)], animal)
  }
}

fn paint_animal(pen: CanvasRenderingContext2D, frame: Frame, paths: [Path2D], animal: Animal) {
  drawing = drawing_of(animal.species)
  look = Look(animal.species, frame.scene.lighting_at(animal.position))
  hurry = if animal.is_fleeing { 3.0 } else { 1.0 }
  beat = (frame.seconds * drawing.tempo * hurry + animal.quirk * 40.0).sin()
  size = drawing.length / 100.0 * (0.78 + animal.quirk * 0.36)

  // As it turns around, an animal is seen end on for a moment.
  facing = (animal.velocity.x / animal.cruise).abs().clamp(0.3, 1.0).copysign(animal.velocity.x)
  pitch = animal.velocity.y.atan2(animal.velocity.x.abs() + 70.0)

  pen.save()
  pen.translate(
    animal.position.x,
    animal.position.y + (frame.seconds + animal.quirk * 90.0).sin() * 2.5,
  )
  pen.scale(size * facing, size * (1.0 + beat * drawing.squeeze))
  pen.rotate(pitch)
  for i, part in drawing.parts { paint_part(pen, paths[i], part, look, beat) }
  pen.restore()
}

fn paint_part(pen: CanvasRenderingContext2D, path: Path2D, part: Part, look: Look, beat: F64) {
  pen.save()
  if part.hinge is some(hinge) {
    pen.translate(hinge.x, hinge.y)
    pen.rotate(hinge.swing * beat)
    pen.translate(-hinge.x, -hinge.y)
  }

  match part.ink {
    :fill => {
      pen.fill_style = look.color_of(part.color).css(opacity: part.opacity)
      pen.fill(path)
    }
    :line(width) => stroke(pen, path, width, look.color_of(part.color).css())
    :glow(width) => if look.glow > 0.0 {
      paint_glow(pen, path, width, part.color, look.glow * (0.9 + 0.1 * beat))
    }
  }

  pen.restore()
}

// A few faint, wide strokes make a halo, at far less cost than a blur.
fn paint_glow(pen: CanvasRenderingContext2D, path: Path2D, width: F64, color: Int, strength: F64) {
  pen.global_composite_operation = :lighter
  for (spread, opacity) in [(5.0, 0.04), (3.2, 0.07), (1.9, 0.16), (1.0, 0.9)] {
    stroke(pen, path, width * spread, rgb(color).css(opacity: opacity * strength))
  }
}

fn stroke(pen: CanvasRenderingContext2D, path: Path2D, width: F64, color: Str) {
  pen.line_width = width
  pen.stroke_style = color
  pen.stroke(path)
}
