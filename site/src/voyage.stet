// The state of the dive that's on the screen.
import browser
import ./rules/clock { Minute }
import ./rules/column { floor_y }
import ./rules/dive { Dive }
import ./rules/point { Point }

pub var current = Dive()
pub var is_clock_running = true

pub live depth = @current.scene.depth()
pub live minute = @current.scene.minute

// The page scrolls one pixel for each drawn unit, so the browser's own wheel, keys and touch all
// work.
pub fn advance(seconds: F64) {
  if @is_clock_running { @current.run_clock(seconds) }
  @current.advance(Point { y: window.scroll_y.clamp(0.0, floor_y) }, seconds)
}

pub fn set_time(time: Minute) { @current.set_time(time) }

pub fn toggle_clock() { @is_clock_running = not @is_clock_running }
