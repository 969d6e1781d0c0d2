// The state of the dive that's on the screen.
import browser
import ./rules/column { floor_y }
import ./rules/dive { Dive }
import ./rules/point { Point }

pub var current = Dive()

pub live depth = @current.scene.depth()
pub live minute = @current.scene.minute

// The page scrolls one pixel for each drawn unit, so the browser's own wheel, keys and touch all
// work.
pub fn advance(seconds: F64) {
  @current.advance(Point { y: window.scroll_y.clamp(0.0, floor_y) }, seconds)
}
