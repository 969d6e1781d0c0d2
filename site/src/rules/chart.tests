import ./animal { Animal }
import ./clock { Minute }
import ./column { y_at }
import ./guide { best_lamp }
import ./point { Point }
import ./scene { Scene }
import ./sighting { sight }

pub fn animal_at(species: Species, depth: Depth) -> Animal {
  y = y_at(depth)
  Animal {
    species,
    position: Point { y },
    velocity: Point {},
    cruise: 1.0,
    layer_y: y,
    lane: 0.0,
    quirk: 0.0,
  }
}

pub fn seen(species: Species, depth: Depth, minute: Minute) -> Sighting {
  animal = animal_at(species, depth)
  sight(animal, Scene { minute, lamp: best_lamp(species), submarine: animal.position })
    else panic("it should show")
}

pub fn chart_of(sightings: [Sighting]) -> Chart {
  var chart = Chart()
  for sighting in sightings { chart.add(sighting) }
  chart
}

test "a second look in the same hour and band adds nothing" {
  first = seen(:squid, 610, 600)
  expect chart_of([first, seen(:squid, 699, 659)]).sightings == [first]
}

test "another hour, another band or another species gets its own mark" {
  sightings = [
    seen(:squid, 699, 659), seen(:squid, 699, 660), seen(:squid, 700, 659), seen(:prawn, 699, 659),
  ]
  expect chart_of(sightings).sightings == sightings
  expect chart_of(sightings).met_count() == 2
}

test "a species' range covers only its own sightings" {
  chart = chart_of([
    seen(:squid, 670, 720), seen(:prawn, 890, 720), seen(:squid, 170, 0), seen(:squid, 420, 360),
  ])
  expect chart.depth_range(:squid) == (170, 670)
  expect chart.depth_range(:whale) is none
}

test "a chart that's cut off anywhere keeps just the marks before the cut" (saved: List<Sighting>) {
  text = json.encode(Chart { sightings: saved })
  for end in 0..min(text.size, 200) {
    left = text[..end]
    expect read_chart(left).sightings == saved[..left.bytes.count(it => it == '}')]
    expect is_damaged(left)
  }
}

test "a damaged chart gains no mark from a field that isn't its sightings" {
  mark = json.encode(seen(:squid, 660, 720))
  expect read_chart(`{"sightings": [7], "wishes": [` + mark + "]}").sightings == []
  expect read_chart(`{"wishes": [` + mark + "]}").sightings == []
}

test "a draft's marks go after another tab's, apart from one that's like one of those" {
  (first, mine, theirs) = (seen(:prawn, 890, 0), seen(:eel, 2000, 0), seen(:squid, 660, 720))
  draft = Draft(chart_of([first, seen(:squid, 661, 721), mine]), chart_of([first]))
  expect draft.laid_over(chart_of([first, theirs])).sightings == [first, theirs, mine]
  expect draft.laid_over(chart_of([theirs])).sightings == [theirs]
}
