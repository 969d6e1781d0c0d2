import ../rules/column { floor_y }
import ../rules/point { Point }
import ../rules/scene { Scene }
import ../rules/sighting { ring_radius }

// Any wider, and the place where animals wrap around would show.
const widest_view = 1700.0

// Any shorter, and an animal could be sighted in a part of the ring that's off the canvas.
const shortest_view = 400.0

const mud_in_view = 250.0

// The part of the ocean that's on the canvas, in drawn units, and the time that animations go by.
pub data Frame {
  scene: Scene,
  seconds: F64,
  zoom: F64,
  left: F64,
  top: F64,
  width: F64,
  height: F64,
}

// The view slides sideways only as far as it must to keep the whole ring on the canvas.
pub fn Frame.new(scene: Scene, seconds: F64, pixels_wide: F64, pixels_high: F64) -> Frame {
  comfortable = min(pixels_wide / 560.0, pixels_high / 700.0)
  zoom = min(max(comfortable, pixels_wide / widest_view), pixels_high / shortest_view)
  (width, height) = (pixels_wide / zoom, pixels_high / zoom)
  slack = width / 2.0 - F64(ring_radius) - 110.0
  middle = scene.submarine.x - scene.submarine.x.clamp(-slack, slack)
  Frame {
    scene,
    seconds,
    zoom,
    left: middle - width / 2.0,
    top: min(scene.submarine.y - height * 0.46, floor_y + mud_in_view - height),
    width,
    height,
  }
}

pub fn Frame.bottom(self) -> F64 { @top + @height }

pub fn Frame.right(self) -> F64 { @left + @width }

pub fn Frame.place_at(self, pixel_x: F64, pixel_y: F64) -> Point {
  Point { x: @left + pixel_x / @zoom, y: @top + pixel_y / @zoom }
}

pub fn Frame.pixel_of(self, place: Point) -> Point {
  Point { x: (place.x - @left) * @zoom, y: (place.y - @top) * @zoom }
}

pub fn Frame.shows(self, place: Point, margin: F64) -> Bool {
  @left - margin < place.x < @right() + margin and @top - margin < place.y < @bottom() + margin
}

// A number from 0 to 1 that looks random, but is the same in every frame.
pub fn scatter(index: Int, salt: Int) -> F64 {
  ((F64(index) * 12.9898 + F64(salt) * 78.233).sin() * 43758.5453).floor_mod(1.0)
}
