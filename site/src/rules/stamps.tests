import ./chart { chart_of, seen }

test part_at {
  0    => :night
  239  => :night
  240  => :dawn
  479  => :dawn
  480  => :day
  959  => :day
  960  => :dusk
  1199 => :dusk
  1200 => :night
  1439 => :night
}

test "a stamp has the newest depth, though an older mark is later in the day" {
  chart = chart_of([
    seen(:squid, 660, 900), seen(:squid, 670, 500), seen(:prawn, 890, 720), seen(:prawn, 390, 0),
  ])
  expect DayPart.all.map(part => stamp(chart, :squid, part)) == [none, 670, none, none]
}

test "just eleven species climb" {
  expect Species.all.filter(it => secret(it) == "It climbs at dusk and sinks at dawn.") == [
    :sailjack, :ray, :krill, :comb, :lanternfish, :squid, :hatchet, :prawn, :whale, :dragon, :cloak,
  ]
  expect secret(:wrasse) == "It stays at about the same depth all day."
}

test "the next blank stamp may be the present part's, and may be tomorrow's" {
  chart = chart_of([seen(:squid, 660, 720), seen(:squid, 170, 0)])
  expect [5, 12, 17, 23, 1].map(hour => next_blank(chart, :squid, hour * 60))
    == [:dawn, :dusk, :dusk, :dawn, :dawn]
}
