test "a minute of the night takes four seconds" {
  var clock = NightClock()
  expect clock.reading() == "12:00 a.m."
  expect clock.tick(240.0) == 1.0
  _ = clock.tick(23.0)
  expect clock.reading() == "1:05 a.m."
}

test "a doze lasts exactly an hour, and the last one ends at six" {
  var clock = NightClock()
  _ = clock.tick(120.0)
  for hour in 1..=5 {
    clock.doze()
    expect clock.tick(10.0) == 1.0 and clock.reading() == "{hour}:30 a.m."
  }

  expect clock.daylight() == 0.75 and not clock.is_morning()
  clock.doze()
  expect clock.tick(10.0) == 0.5 and clock.is_morning() and not clock.is_dozing()
  expect clock.tick(10.0) == 0.0 and clock.reading() == "6:00 a.m."
}

test "a time to come is read up to six, and not a moment past it" {
  var clock = NightClock()
  _ = clock.tick(240.0)
  expect clock.reading_in(4.995) == "6:00 a.m." and clock.reading_in(5.0) == "6:00 a.m."
  expect clock.reading_in(5.001) is none and clock.reading_in(F64.infinity()) is none
}
