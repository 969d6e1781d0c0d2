import ../rules/animal { ocean_width }
import ../rules/scene { steering_limit }

type Pixels = Int where 1 <= it <= 8000

test "on any canvas, the whole ring shows and the ocean's sides don't" (
  wide: Pixels,
  high: Pixels,
) {
  submarine = Point { x: each(-1.0, 0.0, 1.0) * steering_limit, y: each(0.0, 5000.0, floor_y) }
  frame = Frame(Scene { minute: 0, lamp: :off, submarine }, 0.0, F64(wide), F64(high))
  expect frame.shows(submarine, -F64(ring_radius))

  // In a mere slit of a window, showing the ring matters more.
  if wide <= 5 * high {
    expect -ocean_width / 2.0 < frame.left and frame.right() < ocean_width / 2.0
  }
}
