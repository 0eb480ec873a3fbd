test "the expected pace gives way to the counts over one window" {
  var pace = Pace.new(1000, 600, 300)
  expect pace.guests_per_hour() == 300
  _ = pace.record(1300, 75)
  expect pace.guests_per_hour() == 600
  _ = pace.record(1600, 75)
  expect pace.guests_per_hour() == 900
}

test "a count that's partly out of the window counts in part" {
  var pace = Pace.new(0, 600, 0)
  _ = pace.record(600, 100)
  _ = pace.record(750, 0)
  expect pace.guests_per_hour() == 450
  _ = pace.record(1200, 0)
  expect pace.guests_per_hour() == 0
}

test "counts in the same second add up" {
  var pace = Pace.new(0, 600, 0)
  for _ in 0..3 { _ = pace.record(0, 10) }
  expect pace.guests_per_hour() == 180
}

test "a count that took no time leaves the window like any other" {
  var pace = Pace.new(0, 600, 0)
  _ = pace.record(0, 10)
  _ = pace.record(599, 0)
  expect pace.guests_per_hour() == 60
  _ = pace.record(600, 0)
  expect pace.guests_per_hour() == 0
}

test "the pace is rounded up" {
  var pace = Pace.new(0, 7200, 0)
  _ = pace.record(7200, 3)
  expect pace.guests_per_hour() == 2
}

test "a steady flow gives its own pace, however unevenly it's counted" (gaps: List<u8>) {
  var pace = Pace.new(0, 900, 120), now: Time = 0
  for minutes in gaps {
    now += u32(minutes) * 60
    _ = pace.record(now, u16(minutes) * 2)
    expect pace.guests_per_hour() == 120
  }
}

type Gap = u32 where it <= 400

// Each count is a whole number of guests for each of its seconds.
test "the pace agrees with adding up the window second by second" (counts: List<(Gap, u8)>) {
  var pace = Pace.new(0, 600, 7200), arrivals = List.filled(600, 2), now: Time = 0
  for (gap, size) in counts {
    each_second = u16(size % 100)
    now += gap
    _ = pace.record(now, u16(gap) * each_second)
    arrivals.grow_by(gap, each_second)
    expect pace.guests_per_hour() == arrivals.last_items(600).sum() * 6
  }
}
