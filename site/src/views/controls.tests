import test_tabs { wait }
import ../diving { color_beside, dive_to, open_at, open_ocean, text_of }

with test_tabs

test "the clock runs until it's stopped, and goes on from there" {
  tab = open_at("Noon")
  wait(3s)
  expect text_of(tab, ".time") == "12:00 pm"
  tab.click("Start the clock")
  wait(2200ms)
  expect text_of(tab, ".time") == "12:13 pm"
}

test "the buttons and the slider set the time" {
  tab = open_at("Noon")
  for (button, time) in [("Dawn", "5:00 am"), ("Dusk", "5:00 pm"), ("Night", "11:00 pm")] {
    tab.click(button)
    expect text_of(tab, ".time") == time
  }

  expect tab.value("Time of day") == "1380"
  tab.type("Time of day", "90")
  expect text_of(tab, ".time") == "1:30 am"
}

test "at night the colors run out at half the depth" {
  tab = open_at("Noon")
  dive_to(tab, 200)
  expect text_of(tab, ".readout") == "200 m Twilight zone red is gone green blue"
  expect color_beside(tab, 200.0, 0.0).b > 130
  tab.click("Night")
  wait(400ms)
  expect text_of(tab, ".readout") == "200 m Twilight zone red is gone green is gone blue"
  expect color_beside(tab, 200.0, 0.0).b < 60
}

test "each lamp lights the dark in its own color" {
  tab = open_ocean()
  dive_to(tab, 3083)  // This is dark, empty water.
  expect text_of(tab, ".lamps [aria-pressed=true]") == "No lamp"
  expect color_beside(tab, 0.0, -60.0).b < 15

  tab.click("White lamp")
  wait(400ms)
  (near, far) = (color_beside(tab, 0.0, -60.0), color_beside(tab, 0.0, -280.0))
  expect near.r > 40 and near.g > 55 and near.b > 70
  expect far.r < 5 and far.b > 25

  tab.click("Red lamp")
  wait(400ms)
  expect text_of(tab, ".lamps [aria-pressed=true]") == "Red lamp"
  red = color_beside(tab, 0.0, -60.0)
  expect red.r > 40 and red.g < 10 and red.b < 15
}
