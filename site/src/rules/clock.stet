// The time of day in the invented ocean. Every day is the same, so there are no dates.

pub const minutes_a_day = 24 * 60

// The minutes since midnight.
pub type Minute = Int where 0 <= it < minutes_a_day

pub const dawn_start = 4 * 60
pub const dusk_end = 20 * 60

// Dawn and dusk each take this many minutes.
pub const twilight_length = 4 * 60

pub fn hour_of(minute: Minute) -> Int { minute / 60 }

pub fn time_text(minute: Minute) -> Text {
  hour = hour_of(minute)
  "{(hour + 11) % 12 + 1}:{(minute % 60).zero_pad(2)} {if hour < 12 { "am" } else { "pm" }}"
}

expect time_text(0) == "12:00 am" and time_text(545) == "9:05 am"
expect time_text(720) == "12:00 pm" and time_text(1439) == "11:59 pm"
