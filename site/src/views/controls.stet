// The submarine's dashboard.
import icons { Icon }
import ../rules/clock { Minute, minutes_a_day, time_text }
import ../rules/light { Lamp }
import ../voyage

table Landmark | label: Str | minute: Minute {
  dawn         | "Dawn"     | 5 * 60
  noon         | "Noon"     | 12 * 60
  dusk         | "Dusk"     | 17 * 60
  night        | "Night"    | 23 * 60
}

pub view Controls() {
  <section class="controls" aria-label="Controls">
    <LampSwitch/>
    <TimeOfDay/>
  </section>
}

table lamp_label(lamp: Lamp) -> Str {
  :white => "White lamp"
  :red   => "Red lamp"
  :off   => "No lamp"
}

view LampSwitch() {
  <div class="lamps" role="group" aria-label="Lamp">
    for lamp in Lamp.all {
      <button
        class="lamp-{lamp.name}"
        aria-pressed={voyage.lamp == lamp}
        on.click={voyage.set_lamp(lamp)}
      >
        <Icon name={if lamp == :off { icons.lightbulb_off } else { icons.lightbulb }}/>
        {lamp_label(lamp)}
      </button>
    }
  </div>
}

view TimeOfDay() {
  <div class="time-of-day">
    <div class="clock">
      <button
        class="icon"
        aria-label={if voyage.is_clock_running { "Stop the clock" } else { "Start the clock" }}
        on.click={voyage.toggle_clock()}
      >
        <Icon name={if voyage.is_clock_running { icons.pause } else { icons.play }}/>
      </button>
      <span class="time">{time_text(voyage.minute)}</span>
      for landmark in Landmark.all {
        <button class="ghost landmark" on.click={voyage.set_time(landmark.minute)}>
          {landmark.label}
        </button>
      }
    </div>
    <input
      type="range"
      aria-label="Time of day"
      aria-valuetext={time_text(voyage.minute)}
      min="0"
      max={minutes_a_day - 10}
      step="10"
      value={voyage.minute}
      on.keydown.left={event.stop_propagation()}
      on.keydown.right={event.stop_propagation()}
      on.input={voyage.set_time(value)}
    />
  </div>
}
