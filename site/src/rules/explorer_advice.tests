import ./clock { Minute }
import ./column { Depth, y_at }
import ./point { Point }
import ./chart { chart_of, seen }
import ./dive { dive_at }
import ./samples { animal_at, noon }

// The advice with a white lamp, a red one and none.
fn advice_near(species: Species, is_fleeing: Bool = false, chart: Chart = Chart()) -> List<Advice> {
  animal = Animal { ..animal_at(species, 2000), is_fleeing }
  submarine = Point { x: 280.0, y: y_at(2000) }
  Lamp.all.map(
    lamp => advise_explorer([animal], Scene { minute: 0, lamp, submarine }, chart).advice
  )
}

fn advice_alone(depth: Depth, hour: Int) -> Advice {
  advise_explorer(
    [],
    Scene { minute: hour * 60, lamp: :off, submarine: Point { y: y_at(depth) } },
    Chart(),
  ).advice
}

test "the advice leads to a lamp that shows the stranger" {
  expect advice_near(:jelly) == [:tap_it, :needs_white, :needs_light]
  expect advice_near(:chain) == [:needs_dark, :needs_dark, :tap_it]
  expect advice_near(:prawn) == [:tap_it, :tap_it, :needs_light]
}

test "a shy animal gets the same advice whether or not it's bolting" {
  is_fleeing = each(false, true)
  expect advice_near(:dragon, is_fleeing) == [:red_is_seen, :red_is_seen, :tap_it]
  expect advice_near(:krill, is_fleeing) == [:try_red, :tap_it, :tap_it]
  expect advice_near(:squid, is_fleeing) == [:try_red, :tap_it, :needs_light]
}

test "there's no advice about a glass animal while daylight drowns its glow" {
  scene = Scene { minute: noon, lamp: each(Lamp.all), submarine: Point { y: y_at(130) } }
  expect advise_explorer([animal_at(:comb, 130)], scene, Chart()).advice == :explore
}

// She has steered as far as she can, toward a jelly that's this far from the middle.
fn advice_at_the_side(x: F64, cruise: F64 = 0.0) -> Advice {
  (position, velocity) = (Point { x, y: y_at(2000) }, Point { x: cruise })
  jelly = Animal { ..animal_at(:jelly, 2000), position, velocity, cruise }
  submarine = Point { x: x.clamp(-440.0, 440.0), y: y_at(2000) }
  advise_explorer([jelly], Scene { minute: 0, lamp: :white, submarine }, Chart()).advice
}

test "she isn't told to tap an animal that she can't steer her ring to" {
  side = each(-1.0, 1.0)
  expect advice_at_the_side(side * 580.0) == :tap_it
  expect advice_at_the_side(side * 581.0) == :explore
}

test "nor one that will have swum out of her reach before the hint may change" {
  side = each(-1.0, 1.0)
  expect advice_at_the_side(side * 555.0, cruise: side * 10.0) == :tap_it
  expect advice_at_the_side(side * 557.0, cruise: side * 10.0) == :explore
  expect advice_at_the_side(side * 580.0, cruise: side * -10.0) == :tap_it
}

test "an animal that has been met gets no more hints, and has its story told when it's in the ring" {
  jelly = animal_at(:jelly, 2000)
  var chart = Chart()
  chart.add(
    sight(jelly, Scene { minute: 0, lamp: :white, submarine: jelly.position })
      else panic("it should show")
  )
  expect advice_near(:jelly, chart: chart) == [:explore, :explore, :explore]
  expect advise_explorer(
    [jelly],
    Scene { minute: 0, lamp: :white, submarine: jelly.position },
    chart,
  ).advice == :admire(:jelly)
}

test "in empty water, the advice is about the place and the hour" {
  expect [3, 4, 8, 16, 20].map(hour => advice_alone(500, hour))
    == [:explore, :dawn, :explore, :dusk, :explore]
  expect advice_alone(0, 17) == :dive
    and advice_alone(3000, 17) == :explore
    and advice_alone(7000, 17) == :floor
}

// The advice after `last` was about a squid that's now `gap` away, with a chain right beside her.
fn advice_after(last: Advice, lamp: Lamp, gap: F64) -> Advice {
  submarine = Point { x: gap, y: y_at(2000) }
  animals = [animal_at(:squid, 2000), Animal { ..animal_at(:chain, 2000), position: submarine }]
  scene = Scene { minute: 0, lamp, submarine }
  advise_explorer(animals, scene, Chart(), Tip { advice: last, subject: 0 }).advice
}

test advice_after {
  :try_red, :white, 500.0   => :try_red
  :try_red, :white, 501.0   => :needs_dark
  :needs_light, :off, 310.0 => :needs_light
  :needs_light, :off, 311.0 => :tap_it
  :needs_light, :red, 500.0 => :tap_it
  :tap_it, :red, 200.0      => :needs_dark
}

// She was told to tap a squid that's now `gap` away, and nobody else is near.
fn advice_after_tap_it(had_lamp_advice: Bool, lamp: Lamp, gap: F64) -> Advice {
  scene = Scene { minute: 0, lamp, submarine: Point { x: gap, y: y_at(2000) } }
  last = Tip { advice: :tap_it, subject: 0, had_lamp_advice }
  advise_explorer([animal_at(:squid, 2000)], scene, Chart(), last).advice
}

test advice_after_tap_it {
  true, :red, 500.0   => :tap_it
  true, :white, 500.0 => :try_red
  true, :red, 501.0   => :explore
  false, :red, 311.0  => :explore
}

// Each kind of advice about an animal that comes up in 20 seconds, at 60 frames a second.
fn advice_while_still(hour: Int, lamp: Lamp, depth: Depth) -> List<Advice> {
  var dive = dive_at(depth, hour * 60), heard = List<Advice>()
  dive.set_lamp(lamp)
  for _ in 0..20 * 60 {
    dive.advance(Point { y: y_at(depth) }, 1.0 / 60.0)
    advice = advise_explorer(dive.ocean.animals, dive.scene, Chart()).advice
    if advice != :explore and not heard.has(advice) { heard.push(advice) }
  }

  heard
}

test "with a red lamp among the dragons, the only advice is to turn it off" {
  expect advice_while_still(23, :red, 500) == [:red_is_seen]
}

test "with a white lamp among the krill, the only advice is to try red" {
  expect advice_while_still(12, :white, 280) == [:try_red]
}

test "the jellies call for white, and a fairy chain for the dark" {
  expect advice_while_still(12, :red, 4800) == [:needs_white]
  expect advice_while_still(12, each(Lamp.white, Lamp.red), 2900) == [:needs_dark]
}

// This goes by the words, so that it covers a hint that's reworded or added.
test "what a hint says of the water, the animal and her chart is so" (minute: Minute, lamp: Lamp) {
  (species, depth) = (each(Species.all), each(5, 80, 300, 2000, 7000))
  animal = animal_at(species, depth)
  scene = Scene { minute, lamp, submarine: animal.position }
  for unmet in [Species.all.size, 1, 0] {
    chart = chart_of(Species.all[unmet..].map(it => seen(it, 2000, 0)))
    advice = advise_explorer([animal], scene, chart).advice
    if advice is :admire(_) { continue }
    words = advice.words()
    expect not words.contains("dark") or scene.lighting_at(animal.position).sky.brightness() < 300
    if words.contains("hard to see") { expect sight(animal, scene) is none }
    if words.contains("floor") { expect depth == 7000 }
    if words.contains("miss") { expect unmet > 0 }
    if words.contains("met them all") { expect unmet == 0 }
  }
}
