// The state of the dive that's on the screen.
import browser
import ./logbook
import ./rules/clock { Minute }
import ./rules/column { floor_y }
import ./rules/dive { Dive }
import ./rules/hint { Hint }
import ./rules/light { Lamp }
import ./rules/point { Point }
import ./rules/scene { steering_limit }

pub var current = Dive()
pub var is_clock_running = true
pub var faces_left = false
var target_x = 0.0
var shown_hint = Hint(Clock.monotonic())

pub live depth = @current.scene.depth()
pub live minute = @current.scene.minute
pub live lamp = @current.scene.lamp
pub live advice = @shown_hint.tip.advice

// Where the animal is that she's told to tap.
pub live marked = @shown_hint.tip.marked().map(index => @current.ocean.animals[index].position)

// The page scrolls one pixel for each drawn unit, so the browser's own wheel, keys and touch all
// work.
pub fn advance(seconds: F64) {
  target = Point { x: @target_x, y: window.scroll_y.clamp(0.0, floor_y) }
  seen = @current.play_frame(target, logbook.entries, seconds, @is_clock_running)
  if seen is some(sighting) { logbook.record(sighting) }
}

pub fn update_hint(was_clock_set: Bool = false) {
  animals = @current.ocean.animals
  @shown_hint.update(animals, @current.scene, logbook.entries, Clock.monotonic(), was_clock_set)
}

pub fn set_time(time: Minute) {
  @current.set_time(time)
  update_hint(was_clock_set: true)
}

pub fn toggle_clock() { @is_clock_running = not @is_clock_running }

pub fn set_lamp(choice: Lamp) {
  @current.set_lamp(choice)
  update_hint()
}

pub fn steer_to(place: Point) {
  steer_by(place.x - @target_x)
  sink_to(place.y)
}

pub fn steer_by(shift: F64) {
  @faces_left = shift < 0.0
  @target_x = (@target_x + shift).clamp(-steering_limit, steering_limit)
}

pub fn sink_to(y: F64) { window.scroll_to(0, y) }

pub fn sink_by(shift: F64) { sink_to(window.scroll_y + shift) }
