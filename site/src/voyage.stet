// The state of the dive that's on the screen.
import browser
import ./logbook
import ./rules/clock { Minute }
import ./rules/column { floor_y }
import ./rules/dive { Dive }
import ./rules/helm { Helm }
import ./rules/hint { Hint }
import ./rules/light { Lamp }
import ./rules/point { Point }
import ./rules/species { Species }
import ./saving

// Zooming the window rounds its scroll, by up to this many pixels.
const scroll_rounding = 4.0

pub var current = Dive()
pub var is_clock_running = true
var helm = Helm()
var own_scroll_y = 0.0  // Where following last scrolled the page to.
var shown_hint = Hint(Clock.monotonic())

pub live depth = @current.scene.depth()
pub live minute = @current.scene.minute
pub live lamp = @current.scene.lamp
pub live faces_left = @helm.faces_left
pub live followed = @helm.followed.map(index => @current.ocean.animals[index].species)
pub live advice = @shown_hint.tip.advice

// Where the animal is that she's told to tap.
pub live marked = @shown_hint.tip.marked().map(index => @current.ocean.animals[index].position)

// The page scrolls one pixel for each drawn unit, so the browser's own wheel, keys and touch all
// work.
pub fn advance(seconds: F64) {
  claim never uses Dive.set_lamp
  claim never uses Dive.set_time

  if (window.scroll_y - @own_scroll_y).abs() > scroll_rounding { take_over() }
  target = @helm.course(window.scroll_y.clamp(0.0, floor_y), @current.ocean.animals, @current.scene)
  seen = @current.play_frame(target, saving.chart, seconds, @is_clock_running)
  if seen is some(sighting) { logbook.record(sighting) }
  if @followed is not none { scroll_to_submarine() }
}

pub fn follow(species: Species) {
  claim never uses Dive.set_lamp
  claim never uses Dive.set_time

  logbook.close()
  @helm.follow(species, @current.ocean.animals, @current.scene)
  scroll_to_submarine()
}

// The page keeps level with the submarine, so that her own scrolling carries on from there.
fn scroll_to_submarine() {
  window.scroll_to(0, @current.scene.submarine.y)
  @own_scroll_y = window.scroll_y
}

fn take_over() { @helm.take_over(@current.scene.submarine) }

// Her scroll may not move the page, if that's at its end or is being scrolled along with the
// submarine. So following ends as soon as she begins one.
task yield_to_scrolling {
  run while @followed is not none and not logbook.is_open

  window.on_wheel(event => if event.delta_y != 0.0 and not event.ctrl_key { take_over() })
  window.on_keydown(event => if scrolls_the_page(event) { take_over() })

  // The browser cancels a touch when it takes it for scrolling.
  window.on_pointercancel(event => if event.pointer_type is "touch" | "pen" { take_over() })
  await until @followed is none
}

// Space presses a button, and the others move the clock's slider.
fn scrolls_the_page(event: KeyboardEvent) -> Bool {
  focused = event.target?.as<Element>()?.local_name
  match event.key {
    " " => focused != "button"
    "PageUp" | "PageDown" | "Home" | "End" => focused != "input"
    else => false
  }
}

// She may erase the chart here or in another tab.
task forget_erased_species {
  run while @followed is some(species) and not saving.chart.has_met(species)

  take_over()
}

pub fn update_hint(was_clock_set: Bool = false) {
  animals = @current.ocean.animals
  @shown_hint.update(
    animals,
    @current.scene,
    saving.chart,
    Clock.monotonic(),
    was_clock_set,
    @helm.followed.map(index => animals[index]),
  )
}

pub fn set_time(time: Minute) {
  @current.set_time(time)
  update_hint(was_clock_set: true)
}

pub fn toggle_clock() { @is_clock_running = not @is_clock_running }

pub fn set_lamp(choice: Lamp) {
  @current.set_lamp(choice)
  update_hint()
}

pub fn steer_to(place: Point) {
  take_over()
  steer_by(place.x - @helm.across)
  sink_to(place.y)
}

pub fn steer_by(shift: F64) { @helm.steer_by(shift, @current.scene.submarine) }

pub fn sink_to(y: F64) {
  take_over()
  window.scroll_to(0, y)
}

pub fn sink_by(shift: F64) { sink_to(window.scroll_y + shift) }
