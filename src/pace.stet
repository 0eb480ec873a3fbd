// The pace of walk-ins, as a moving average of the head counts, less the crowds that were due.

import ./crowd { Crowd, due_within }
import ./menu { Hours, Span, Time }
import ./schedule { Schedule }

// The guests of one head count, whether they were booked or walked in.
pub data Count { from: Time, to: Time, guests: u16 } where from <= to

pub type Window = Span where it > 0

pub type Pace {
  window: Window,
  expected_per_hour: u16,
  began: Time,
  pub readonly counted_until: Time,
  // Those that reach into the window, which ends at `counted_until`.
  counts: Deque<Count>,
  // Their guests, added up.
  guests: Int = 0,
}

pub fn Pace.new(began: Time, window: Window, expected_per_hour: u16) -> Pace {
  Pace { window, expected_per_hour, began, counted_until: began, counts: Deque() }
}

// Adds the guests who came since the last count.
pub fn Pace.record(edit self, now: Time, guests: u16) -> Count {
  require now >= @counted_until

  count = Count { from: @counted_until, to: now, guests }
  @counts.push_back(count)
  @guests += guests
  @counted_until = now
  while @counts.first() is some(oldest) and oldest.to <= Int(now) - @window {
    @guests -= oldest.guests
    _ = @counts.pop_front()
  }

  count
}

// The window ends at the last count and not at the present, since a display that has gone quiet
// doesn't mean that the hall has. The expected pace fills the part from before counting began, so
// that one early bus isn't taken for the whole day's pace.
pub fn Pace.guests_per_hour(self, crowds: [Crowd], hours: Hours) -> Size {
  start = Int(@counted_until) - @window
  var total = Int(@expected_per_hour) * max(@began - start, 0)
  if @counts.first() is some(oldest) {
    total += @guests * 3600 - due_within(crowds, hours.between(oldest.from, @counted_until))

    // Only the oldest count can be partly out of the window.
    if oldest.from < start { total -= oldest.walk_ins_before(start, crowds, hours) }
  }

  max(total, 0).ceil_div(@window)
}

// Returns the 3600ths of a walk-in before a time within the count, when they're spread evenly over
// it. That's negative if fewer guests came than the crowds were due to bring.
fn Count.walk_ins_before(self, time: Int, crowds: [Crowd], hours: Hours) -> Int {
  walk_ins = Int(@guests) * 3600 - due_within(crowds, hours.between(@from, @to))
  walk_ins.mul_div(time - @from, @to - @from, :floor)
    else panic("a part is no larger than the whole")
}

// A hall with no walk-ins is planned as having one an hour, so that there's something for whoever
// comes next.
pub fn planned_pace(pace: Size) -> Size { max(pace, 1) }

// A count's guests, who are taken to have come in proportion to the rate that was planned.
pub type Spread { pub readonly count: Count, pace: Size, schedule: Schedule }

// `pace` is as it stood just before the count.
pub fn Spread.new(count: Count, pace: Size, crowds: [Crowd], hours: Hours) -> Spread {
  Spread {
    count,
    pace: planned_pace(pace),
    schedule: Schedule(crowds, hours.between(count.from, count.to)),
  }
}

// Returns how much of `whole` falls before `time`, when it's spread as the guests are.
pub fn Spread.part_before(self, time: Int, whole: u32) -> u32 {
  (from, to) = (@count.from, @count.to)
  if time <= from { return 0 }
  if time >= to { return whole }
  u32(
    i128(whole) * @schedule.guests_between(@pace, from, time)
      / @schedule.guests_between(@pace, from, to)
  )
}
