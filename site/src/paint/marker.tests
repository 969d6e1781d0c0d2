type Place = Int where -20 <= it <= 140
type Length = Int where 1 <= it <= 60
type Boxes = List<(Place, Place, Length, Length)> where it.size <= 4

fn gap(corner: Pixel, animal: Pixel) -> Int {
  (corner.x + 22 - animal.x).pow(2) + (corner.y + 22 - animal.y).pow(2)
}

test "the marker is as near to the animal as a search of every pixel can get it" (
  boxes: Boxes,
  x: Place,
  y: Place,
) {
  panels = boxes.map(((left, top, wide, high)) => Panel {
    left,
    top,
    right: left + wide,
    bottom: top + high,
  })

  (room, animal) = (Room { width: 120, height: 100, panels }, Pixel { x, y })
  var gaps = List<Int>()
  for left in 0..=76 {
    for top in 0..=56 {
      is_apart = panels.all(
        it => max(left, it.left) >= min(left + 44, it.right)
          or max(top, it.top) >= min(top + 44, it.bottom)
      )
      if is_apart { gaps.push(gap(Pixel { x: left, y: top }, animal)) }
    }
  }

  if gaps.min() is some(least) { expect gap(room.spot_for(animal).corner, animal) == least }
}

const phone = Room {
  width: 390,
  height: 600,
  panels: [Panel { left: 10, top: 10, right: 140, bottom: 120 }],
}

fn spot_on_a_phone(x: Int, y: Int) -> (Int, Int, Bool) {
  spot = phone.spot_for(Pixel { x, y })
  (spot.corner.x, spot.corner.y, spot.is_arrow)
}

test spot_on_a_phone {
  200, 300   => (178, 278, false)
  389, 300   => (346, 278, false)
  390, 300   => (346, 278, true)
  -500, 9000 => (0, 556, true)
  140, 60    => (140, 38, false)
  139, 60    => (140, 38, true)
}

test "with no room for it anywhere, it's in the middle" {
  expect Room { width: 300, height: 40, panels: [] }.spot_for(Pixel { x: 0, y: 0 }).corner
    == Pixel { x: 128, y: -2 }
}

// On a phone, the gauge begins level with the submarine.
fn beside_the_gauge(x: Int, y: Int) -> (Int, Int, Bool) {
  gauge = Panel { left: 300, top: 270, right: 380, bottom: 560 }
  spot = Room { width: 390, height: 610, panels: [] }.spot_beside(gauge, Pixel { x, y })
  (spot.corner.x, spot.corner.y, spot.is_arrow)
}

test beside_the_gauge {
  500, 400 => (256, 378, true)
  340, 400 => (256, 378, true)
  500, 280 => (256, 258, true)
  500, 150 => (256, 128, true)
  340, 150 => (318, 128, false)
}
