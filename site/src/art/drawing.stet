// An animal is drawn from SVG outlines, so the canvas and the logbook can share one drawing. Each
// faces right, in a box that runs from -50 to 50 across and from -40 to 40 down.

// A line and a glow each have a width.
pub type Ink = fill | line(F64) | glow(F64)

// A part swings this many radians each way about the point (x, y).
pub data Hinge { x: F64, y: F64, swing: F64 }

pub data Part { ink: Ink, color: Int, outline: Text, opacity: F64 = 1.0, hinge: Hinge? = none }

pub data Drawing {
  length: F64,         // How wide the box is in the ocean.
  tempo: F64,          // In radians a second.
  squeeze: F64 = 0.0,  // How much the whole body pulses.
  parts: List<Part>,
}

pub fn fill(color: Int, outline: Str, opacity: F64 = 1.0) -> Part {
  Part { ink: :fill, color, outline, opacity }
}

pub fn line(color: Int, width: F64, outline: Str) -> Part {
  Part { ink: :line(width), color, outline }
}

pub fn glow(color: Int, width: F64, outline: Str) -> Part {
  Part { ink: :glow(width), color, outline }
}

pub fn Part.hinged(take self, x: F64, y: F64, swing: F64) -> Part {
  Part { ..self, hinge: Hinge { x, y, swing } }
}

// An outline that a line or a glow draws as round dots.
pub fn dots(places: [(Int, Int)]) -> Text { places.map(((x, y)) => "M{x} {y}h.01").join("") }

pub fn eye(x: Int, y: Int, size: F64) -> List<Part> {
  [line(0xf4fbff, size, dots([(x, y)])), line(0x0a1020, size * 0.64, dots([(x, y)]))]
}
