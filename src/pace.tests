const all_hours = Hours { opens_at: 0, closes_at: u32.max_value() }

test "the expected pace gives way to the counts over one window" {
  var pace = Pace.new(1000, 600, 300)
  expect pace.guests_per_hour([], all_hours) == 300
  _ = pace.record(1300, 75)
  expect pace.guests_per_hour([], all_hours) == 600
  _ = pace.record(1600, 75)
  expect pace.guests_per_hour([], all_hours) == 900
}

test "a count that's partly out of the window counts in part" {
  var pace = Pace.new(0, 600, 0)
  _ = pace.record(600, 100)
  _ = pace.record(750, 0)
  expect pace.guests_per_hour([], all_hours) == 450
  _ = pace.record(1200, 0)
  expect pace.guests_per_hour([], all_hours) == 0
}

test "counts in the same second add up" {
  var pace = Pace.new(0, 600, 0)
  for _ in 0..3 { _ = pace.record(0, 10) }
  expect pace.guests_per_hour([], all_hours) == 180
}

test "a count that took no time leaves the window like any other" {
  var pace = Pace.new(0, 600, 0)
  _ = pace.record(0, 10)
  _ = pace.record(599, 0)
  expect pace.guests_per_hour([], all_hours) == 60
  _ = pace.record(600, 0)
  expect pace.guests_per_hour([], all_hours) == 0
}

test "the pace is rounded up" {
  var pace = Pace.new(0, 7200, 0)
  _ = pace.record(7200, 3)
  expect pace.guests_per_hour([], all_hours) == 2
}

test "a steady flow gives its own pace, however unevenly it's counted" (gaps: List<u8>) {
  var pace = Pace.new(0, 900, 120), now: Time = 0
  for minutes in gaps {
    now += u32(minutes) * 60
    _ = pace.record(now, u16(minutes) * 2)
    expect pace.guests_per_hour([], all_hours) == 120
  }
}

type Gap = u32 where it <= 400

// Each count is a whole number of guests for each of its seconds.
test "the pace agrees with adding up the window second by second" (counts: List<(Gap, u8)>) {
  var pace = Pace.new(0, 600, 7200), arrivals = List.filled(600, 2), now: Time = 0
  for (gap, size) in counts {
    each_second = u16(size % 100)
    now += gap
    _ = pace.record(now, u16(gap) * each_second)
    arrivals.grow_by(gap, each_second)
    expect pace.guests_per_hour([], all_hours) == arrivals.last_items(600).sum() * 6
  }
}

test "a count that's short of its crowd takes from the next one's walk-ins" {
  crowds = [Crowd { id: 1, guests: 100, starts_at: 0, ends_at: 300 }]
  var pace = Pace.new(0, 600, 0)
  _ = pace.record(300, 10)
  expect pace.guests_per_hour(crowds, all_hours) == 0
  _ = pace.record(600, 110)
  expect pace.guests_per_hour(crowds, all_hours) == 120
}

type Second = u32 where it <= 2000

test "with any crowds, the pace agrees with taking them off each count, second by second" (
  counts: List<(Gap, u8)>,
  bookings: List<(u8, Second, Gap)>,
  open: (Gap, Second),
) {
  hours = Hours { opens_at: open.0, closes_at: open.0 + open.1 + 1 }
  crowds = bookings.map(((guests, starts_at, length)) => {
    Crowd { id: 1, guests: guests / 4 + 1, starts_at, ends_at: starts_at + length + 1 }
  })

  var pace = Pace.new(hours.opens_at, 600, 900), now = hours.opens_at
  var rates = List.filled(600, 900.0)
  for (gap, guests) in counts {
    var walk_ins = F64(guests)
    for second in now..min(now + gap + 1, hours.closes_at) {
      for crowd in crowds {
        if crowd.starts_at <= second < crowd.ends_at {
          walk_ins -= (F64(crowd.guests) * 3600.0 / F64(crowd.ends_at - crowd.starts_at)).ceil()
            / 3600.0
        }
      }
    }

    now += gap + 1
    _ = pace.record(now, guests)
    rates.grow_by(gap + 1, walk_ins * 3600.0 / F64(gap + 1))

    // A millionth covers the floats' errors, and is less than any true fraction here.
    average = rates.last_items(600).sum() / 600.0 - 0.000_001
    expect F64(pace.guests_per_hour(crowds, hours)) == max(average.ceil(), 0.0)
  }
}
