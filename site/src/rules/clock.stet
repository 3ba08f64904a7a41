// The night runs from midnight to six in the morning, and then the clock stops.

const minutes_to_morning = 360.0
const first_light = 240.0

// Minutes of the night for each real second.
const waking_pace = 0.25
const dozing_pace = 12.0

pub type NightClock { pub readonly minutes: F64 = 0.0, pub readonly wakes_at: F64 = 0.0 }

pub fn NightClock.new() -> NightClock { NightClock {} }

// Returns none unless it's a time of the night, with an hour's doze to go at most.
pub fn NightClock.from_parts(minutes: F64, wakes_at: F64) -> NightClock? {
  if not (0.0 <= minutes <= minutes_to_morning) { return none }
  if not (0.0 <= wakes_at <= min(minutes + 60.0, minutes_to_morning)) { return none }
  NightClock { minutes, wakes_at }
}

pub fn NightClock.is_dozing(self) -> Bool { @minutes < @wakes_at }

pub fn NightClock.is_morning(self) -> Bool { @minutes >= minutes_to_morning }

// Lets the next hour go by quickly.
pub fn NightClock.doze(edit self) { @wakes_at = min(@minutes + 60.0, minutes_to_morning) }

// Moves on by some real seconds, and returns how many hours of the night that took.
pub fn NightClock.tick(edit self, seconds: F64) -> F64 {
  claim if 0.0 <= seconds <= 1e4 and 0.0 <= old @minutes <= 360.0 { 0.0 <= result <= 1e4 }

  before = @minutes
  @minutes = if @is_dozing() {
    min(before + seconds * dozing_pace, @wakes_at)
  } else {
    min(before + seconds * waking_pace, minutes_to_morning)
  }

  (@minutes - before) / 60.0
}

// From 0 in the dark to 1 at sunrise.
pub fn NightClock.daylight(self) -> F64 {
  max(0.0, @minutes - first_light) / (minutes_to_morning - first_light)
}

pub fn NightClock.reading(self) -> Text { time_text(@minutes.floor()) }

// The time that's some hours from now, to the nearest minute, or none if that's past six.
pub fn NightClock.reading_in(self, hours: F64) -> Text? {
  minutes = @minutes + hours * 60.0
  if minutes > minutes_to_morning { return none }

  // A time that's on a half minute would flicker with the errors of its sums, so those go first.
  time_text(minutes.round_to(4).round())
}

fn time_text(minutes: F64) -> Text {
  whole = minutes.to_int_clamped(0, 360)
  hour = if whole < 60 { 12 } else { whole / 60 }
  "{hour}:{(whole % 60).zero_pad(2)} a.m."
}
