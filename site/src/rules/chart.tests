import ./clock { Minute }
import ./guide { best_lamp }
import ./scene { Scene }
import ./sighting { sight }
import ./samples { animal_at }

pub fn seen(species: Species, depth: Depth, minute: Minute) -> Sighting {
  animal = animal_at(species, depth)
  sight(animal, Scene { minute, lamp: best_lamp(species), submarine: animal.position })
    else panic("it should show")
}

pub fn chart_of(sightings: [Sighting]) -> Chart {
  var chart = Chart()
  for sighting in sightings { chart.add(sighting) }
  chart
}

test "a second look in the same hour and band adds nothing" {
  first = seen(:squid, 610, 600)
  expect chart_of([first, seen(:squid, 699, 659)]).sightings == [first]
}

test "another hour, another band or another species gets its own mark" {
  sightings = [
    seen(:squid, 699, 659), seen(:squid, 699, 660), seen(:squid, 700, 659), seen(:prawn, 699, 659),
  ]
  expect chart_of(sightings).sightings == sightings
  expect chart_of(sightings).met_count() == 2
}

test "a species' range covers only its own sightings" {
  chart = chart_of([
    seen(:squid, 670, 720), seen(:prawn, 890, 720), seen(:squid, 170, 0), seen(:squid, 420, 360),
  ])
  expect chart.depth_range(:squid) == (170, 670)
  expect chart.depth_range(:whale) is none
}

test "a chart that's cut off anywhere keeps just the marks before the cut" (saved: List<Sighting>) {
  text = json.encode(Chart { sightings: saved })
  for end in 0..min(text.size, 200) {
    left = text[..end]
    expect read_chart(left).sightings == saved[..left.bytes.count(it => it == '}')]
    expect is_damaged(left)
  }
}

test "a damaged chart whose list can be found gains no mark from another field" {
  mark = json.encode(seen(:squid, 660, 720))
  expect read_chart(`{"sightings": [7], "wishes": [` + mark + "]}").sightings == []
}

test "a draft's marks go after another tab's, apart from one that's like one of those" {
  (first, mine, theirs) = (seen(:prawn, 890, 0), seen(:eel, 2000, 0), seen(:squid, 660, 720))
  draft = Draft(chart_of([first, seen(:squid, 661, 721), mine]), chart_of([first]))
  expect draft.laid_over(chart_of([first, theirs])).sightings == [first, theirs, mine]
  expect draft.laid_over(chart_of([theirs])).sightings == [theirs]
}

type FewMarks = List<Sighting> where it.size <= 3

// Whatever a mark that's touched turns into, those before and after it have to be as they were.
fn expect_to_survive(saved: FewMarks, start: Size, end: Size, junk: Str) {
  var text = `{"sightings":[`, before = List<Sighting>(), after = List<Sighting>()
  for i, mark in saved {
    if i > 0 { text.add(",") }
    if text.size >= end { after.push(mark) }
    text.add(json.encode(mark))
    if text.size <= start { before.push(mark) }
  }

  text.add("]}")
  expect text == json.encode(Chart { sightings: saved })
  read = read_chart(text[..start] + junk + text[end..]).sightings
  expect read.starts_with(before) and read.ends_with(after)
  expect before.size + after.size <= read.size <= saved.size
}

test "wherever a stretch of a chart is lost or overwritten, each intact mark is kept" (
  saved: FewMarks,
  length: u8,
) {
  size = json.encode(Chart { sightings: saved }).size
  for start in 0..=size {
    for junk in ["", "X", "7", "\{", "}", "[", "]", ",", ":", `"`, `"sightings"`, "\0"] {
      for end in [start, start + 1, start + length] {
        expect_to_survive(saved, start, min(end, size), junk)
      }
    }
  }
}

test "nor is an intact mark lost if the text around it is still JSON" (saved: FewMarks) {
  list = json.encode(saved)
  for (before, after) in [
    ("", ""),
    (`{"":`, "}"),
    (`[{"sightings":`, "}]"),
    (`{"sightings":[`, "]}"),
    (`{"sightings":{"X":`, "}}"),
  ] {
    expect read_chart(before + list + after).sightings == saved
  }
}
