import ./clock { Minute }
import ./column { Depth, depth_at }
import ./light { Lamp, lamplight, sky_level, skylight }
import ./point { Point, distance }
import ./senses { Lighting }

// The submarine goes no further to either side, so the place where animals wrap around never shows.
pub const steering_limit = 440.0

// All that decides the light: the time, the lamp, and where the submarine is holding it.
pub data Scene { minute: Minute, lamp: Lamp, submarine: Point }

pub fn Scene.lighting_at(self, place: Point) -> Lighting {
  // The sky's light fades with the place's own depth, and the lamp's with its own distance.
  spec sky = sky_level(@minute)
  spec depth = depth_at(place.y)
  claim result.sky.red == max(0, sky - 10 * depth)
    and result.sky.green == max(0, sky - 3 * depth)
    and result.sky.blue == max(0, sky - depth)

  spec gap = distance(@submarine, place)
  claim result.lamp.red == (if @lamp == :off { 0 } else { max(0, 1000 - 4 * gap) })
    and result.lamp.green == (if @lamp == :white { max(0, 1000 - 3 * gap) } else { 0 })
    and result.lamp.blue == (if @lamp == :white { max(0, 1000 - 2 * gap) } else { 0 })

  Lighting {
    sky: skylight(depth_at(place.y), @minute),
    lamp: lamplight(@lamp, distance(@submarine, place)),
  }
}

pub fn Scene.depth(self) -> Depth { depth_at(@submarine.y) }

pub fn Scene.is_underwater(self) -> Bool { @depth() > 0 }

test "a place is lit by the sky at its own depth, and by the lamp at its own distance" {
  scene = Scene { minute: 12 * 60, lamp: :white, submarine: Point { x: 10.0, y: 480.0 } }

  // This is 50 m down, and 200 units from the lamp.
  lighting = scene.lighting_at(Point { x: 170.0, y: 600.0 })
  expect lighting.sky.red == 500 and lighting.lamp.red == 200
}
