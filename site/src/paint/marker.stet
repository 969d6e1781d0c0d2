// Where the marker goes on the canvas. All of this is in CSS pixels from its top left corner.

// It's big enough for a finger, and the same for every animal, so it says nothing of their shape.
pub const marker_size = 44

pub data Pixel { x: Int, y: Int }
pub data Panel { left: Int, top: Int, right: Int, bottom: Int }

// The canvas's size, and whatever lies over it.
pub data Room { width: Int, height: Int, panels: List<Panel> }

// `corner` is the top left of the marker's square.
pub data Spot { corner: Pixel, is_arrow: Bool }

pub fn Room.spot_for(self, animal: Pixel) -> Spot {
  // If there's anywhere for it on the canvas and under no panel, that's where it is.
  claim every x: Int {
    every y: Int {
      if has_space(self, x, y) { has_space(self, result.corner.x, result.corner.y) }
    }
  }

  // Where it can be, it's right on the animal. It's an arrow just when it isn't around the animal.
  claim if has_space(self, animal.x - 22, animal.y - 22) {
    result.corner.x == animal.x - 22 and result.corner.y == animal.y - 22
  }

  claim result.is_arrow
    == not (0 <= animal.x - result.corner.x < 44 and 0 <= animal.y - result.corner.y < 44)

  wanted = Pixel { x: animal.x - marker_size / 2, y: animal.y - marker_size / 2 }
  corner = @nearest_clear_corner(wanted)
    else Pixel { x: (@width - marker_size) / 2, y: (@height - marker_size) / 2 }
  is_around = 0 <= animal.x - corner.x < marker_size and 0 <= animal.y - corner.y < marker_size
  Spot { corner, is_arrow: not is_around }
}

// The gauge and its names count as one panel. An arrow over or under them would look like the
// gauge's pointer too, so it keeps out of their whole column.
pub fn Room.spot_beside(self, gauge: Panel, animal: Pixel) -> Spot {
  spec is_left_or_right = result.corner.x + 44 <= gauge.left or gauge.right <= result.corner.x
  claim every x: Int {
    every y: Int {
      if has_space(self, x, y) and (x + 44 <= gauge.left or gauge.right <= x) {
        has_space(self, result.corner.x, result.corner.y)
          and (is_left_or_right
            or not result.is_arrow
              and (result.corner.y + 44 <= gauge.top or gauge.bottom <= result.corner.y))
      }
    }
  }

  // As elsewhere, it's right on the animal if it fits there, and an arrow just if it isn't around
  // it.
  spec is_off_the_gauge = animal.x + 22 <= gauge.left
    or gauge.right <= animal.x - 22
    or animal.y + 22 <= gauge.top
    or gauge.bottom <= animal.y - 22
  claim if has_space(self, animal.x - 22, animal.y - 22) and is_off_the_gauge {
    result.corner.x == animal.x - 22 and result.corner.y == animal.y - 22
  }

  claim result.is_arrow
    == not (0 <= animal.x - result.corner.x < 44 and 0 <= animal.y - result.corner.y < 44)

  spot = Room { ..self, panels: @panels + [gauge] }.spot_for(animal)
  if not spot.is_arrow { return spot }
  Room { ..self, panels: @panels + [Panel { ..gauge, top: 0, bottom: @height }] }.spot_for(animal)
}

spec fn has_space(room: Room, x: Int, y: Int) -> Bool {
  0 <= x <= room.width - 44 and 0 <= y <= room.height - 44 and every panel in room.panels {
    x + 44 <= panel.left or panel.right <= x or y + 44 <= panel.top or panel.bottom <= y
  }
}

// Across and down, the nearest is either in line with the wanted one or up against an edge.
fn Room.nearest_clear_corner(self, wanted: Pixel) -> Pixel? {
  claim if has_space(self, wanted.x, wanted.y) { result == wanted }
  claim if result is some(corner) {
    has_space(self, corner.x, corner.y)
  } else {
    every x: Int {
      every y: Int { not has_space(self, x, y) }
    }
  }

  if @is_clear(wanted) { return wanted }
  xs = [wanted.x, @width - marker_size] + @rights() + @panels.map(it => it.left - marker_size)
  ys = [wanted.y, @height - marker_size] + @bottoms() + @panels.map(it => it.top - marker_size)
  var clear = List<Pixel>()
  for i, x in xs {
    invariant every corner in clear { has_space(self, corner.x, corner.y) }
    invariant if clear.is_empty() {
      every a in xs[..i] {
        every b in ys { not has_space(self, a, b) }
      }
    }

    for j, y in ys {
      invariant if clear.is_empty() {
        every b in ys[..j] { not has_space(self, x, b) }
      }

      if @is_clear(Pixel { x, y }) { clear.push(Pixel { x, y }) }
    }
  }

  prove every x: Int {
    every y: Int {
      if has_space(self, x, y) { not clear.is_empty() }
    }
  } by {
    slides_to_an_edge(self, x, y)
  }

  clear.min_by(corner => (corner.x - wanted.x).pow(2) + (corner.y - wanted.y).pow(2))
}

fn Room.rights(self) -> List<Int> { [0] + @panels.map(it => it.right) }

fn Room.bottoms(self) -> List<Int> { [0] + @panels.map(it => it.bottom) }

// A square that's clear stays so as it slides left and up, until it meets an edge each way.
proof fn slides_to_an_edge(room: Room, x: Int, y: Int) {
  decreases max(0, x + y)
  claim if has_space(room, x, y) {
    any a in room.rights() {
      any b in room.bottoms() { has_space(room, a, b) }
    }
  }

  if not has_space(room, x, y) { return }
  if not room.rights().has(x) {
    slides_to_an_edge(room, x - 1, y)
  } else if not room.bottoms().has(y) {
    slides_to_an_edge(room, x, y - 1)
  }
}

fn Room.is_clear(self, corner: Pixel) -> Bool {
  claim result == has_space(self, corner.x, corner.y)

  (right, bottom) = (corner.x + marker_size, corner.y + marker_size)
  min(corner.x, corner.y) >= 0
    and right <= @width
    and bottom <= @height
    and not @panels.any(
      it => corner.x < it.right and it.left < right and corner.y < it.bottom and it.top < bottom
    )
}
