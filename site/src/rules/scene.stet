import ./clock { Minute }
import ./column { Depth, depth_at }
import ./light { Lamp, lamplight, skylight }
import ./point { Point, distance }
import ./senses { Lighting }

// All that decides the light: the time, the lamp, and where the submarine is holding it.
pub data Scene { minute: Minute, lamp: Lamp, submarine: Point }

pub fn Scene.lighting_at(self, place: Point) -> Lighting {
  Lighting {
    sky: skylight(depth_at(place.y), @minute),
    lamp: lamplight(@lamp, distance(@submarine, place)),
  }
}

pub fn Scene.depth(self) -> Depth { depth_at(@submarine.y) }

pub fn Scene.is_underwater(self) -> Bool { @depth() > 0 }

test "a place is lit by the sky at its own depth, and by the lamp at its own distance" {
  scene = Scene { minute: 12 * 60, lamp: :white, submarine: Point { x: 10.0, y: 480.0 } }

  // This is 50 m down, and 200 units from the lamp.
  lighting = scene.lighting_at(Point { x: 170.0, y: 600.0 })
  expect lighting.sky.red == 500 and lighting.lamp.red == 200
}
