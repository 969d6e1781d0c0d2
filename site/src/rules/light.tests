import ./samples { noon }

test "at noon red is gone by 100 m, green by 334 m and blue by 1,000 m" {
  expect Color.all.map(color => sky_reach(color, noon)) == [100, 334, 1000]
  expect skylight(50, noon) == Light { red: 500, green: 850, blue: 950 }
}

test "the sky brightens from four until eight, and dims from four until eight" {
  levels = [0, 4, 6, 8, 12, 16, 18, 20, 23].map(hour => sky_level(hour * 60))
  expect levels == [500, 500, 750, 1000, 1000, 1000, 750, 500, 500]
}

test "the water takes the red out of a lamp's light first too" {
  expect lamplight(:white, 100) == Light { red: 600, green: 700, blue: 800 }
  expect lamplight(:white, 400) == Light { red: 0, green: 0, blue: 200 }
  expect lamplight(:red, 100) == Light { red: 600, green: 0, blue: 0 }
  expect lamplight(:red, 250).brightness() == 0
  expect lamplight(:off, 0).brightness() == 0
}
