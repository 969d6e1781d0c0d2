import ./clock { Minute }
import ./column { Depth, depth_at }
import ./light { Lamp, lamplight, skylight }
import ./point { Point, distance }
import ./senses { Lighting }

// All that decides the light: the time, the lamp, and where the submarine is holding it.
pub data Scene { minute: Minute, lamp: Lamp, submarine: Point }

pub fn Scene.lighting_at(self, place: Point) -> Lighting {
  Lighting {
    sky: skylight(depth_at(place.y), @minute),
    lamp: lamplight(@lamp, distance(@submarine, place)),
  }
}

pub fn Scene.depth(self) -> Depth { depth_at(@submarine.y) }

pub fn Scene.is_underwater(self) -> Bool { @depth() > 0 }
