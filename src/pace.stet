// The pace of walk-ins, as a moving average of the head counts, less the crowds that were due.

import ./arrivals { Limits, came_as_booked }
import ./clock { Hours, Span, Time }
import ./crowd { Crowd, due_between, parts_per_guest }
import ./schedule { Schedule }

// The guests of one head count, whether they were booked or walked in.
pub data Count { from: Time, to: Time, guests: u16 } where from <= to

pub type Window = Span where it > 0

pub type Pace {
  window: Window,
  expected_per_hour: u16,
  began: Time,
  pub readonly counted_until: Time,
  // Those that reach into the window, which ends at `counted_until`.
  counts: Deque<Count>,
  // Their guests, added up.
  guests: Int = 0,
}
  claim @guests == @counts.items().sum(count => count.guests)
  claim run_up_to(@counted_until, @counts.items())
  claim every count in @counts.items() { count.to <= @counted_until }
  // They cover the window, as far back as counting began.
  claim match @counts.items().first() {
    some(oldest) => {
      start = @counted_until - @window
      @began <= oldest.from <= max(@began, start) and start < oldest.to
    }
    none => @counted_until == @began
  }

// Each count begins where the one before it ended, and the last ends at this time.
spec fn run_up_to(end: Int, counts: [Count]) -> Bool {
  every at, count in counts {
    count.to == if at + 1 < counts.size { Int(counts[at + 1].from) } else { end }
  }
}

// Every count in the window came as booked, with walk-ins within the limits. The expected pace is
// within them too, if that still fills some of the window.
pub spec fn Pace.is_as_booked(self, limits: Limits, crowds: [Crowd], hours: Hours) -> Bool {
  0 <= limits.high
    and (@began <= @counted_until - @window or limits.low <= @expected_per_hour <= limits.high)
    and every count in @counts.items() {
      came_as_booked(count.guests, count.from, count.to, limits, crowds, hours)
    }
}

pub fn Pace.new(began: Time, window: Window, expected_per_hour: u16) -> Pace {
  Pace { window, expected_per_hour, began, counted_until: began, counts: Deque() }
}

// Adds the guests who came since the last count.
pub fn Pace.record(edit self, now: Time, guests: u16) -> Count {
  require now >= @counted_until
  claim result == Count { from: old @counted_until, to: now, guests }
  claim every count in @counts.items() { count == result or (old @counts).items().has(count) }

  count = Count { from: @counted_until, to: now, guests }
  @counts.push_back(count)
  @guests += guests
  @counted_until = now
  while @counts.first() is some(oldest) and oldest.to <= Int(now) - @window {
    invariant @counts.items().first() is some(first)
      and @began <= first.from <= max(@began, now - @window)

    @guests -= oldest.guests
    _ = @counts.pop_front()
  }

  count
}

// The window ends at the last count and not at the present, since a display that has gone quiet
// doesn't mean that the hall has. The expected pace fills the part from before counting began, so
// that one early bus isn't taken for the whole day's pace.
pub fn Pace.guests_per_hour(self, crowds: [Crowd], hours: Hours) -> Size {
  claim every limits: Limits {
    if @is_as_booked(limits, crowds, hours) { limits.low <= result <= limits.high }
  }

  start = Int(@counted_until) - @window
  var total = Int(@expected_per_hour) * max(@began - start, 0)
  if @counts.first() is some(oldest) {
    total += @guests * parts_per_guest - due_between(oldest.from, @counted_until, crowds, hours)

    // Only the oldest count can be partly out of the window.
    if oldest.from < start { total -= oldest.walk_in_parts_before(start, crowds, hours) }
  }

  prove every limits: Limits {
    if @is_as_booked(limits, crowds, hours) { limits.allow(total, @window) }
  } by {
    if @counts.size > 1 {
      counts_add_up(@counted_until, @counts.items()[1..], limits, crowds, hours)
    }

    expected_for = max(@began - start, 0)
    prove limits.allow(@expected_per_hour * expected_for, expected_for)
    if @counts.items().first() is some(oldest) {
      prove came_as_booked(oldest.guests, oldest.from, oldest.to, limits, crowds, hours)
      prove came_as_booked(
        @guests - oldest.guests,
        oldest.to,
        @counted_until,
        limits,
        crowds,
        hours,
      )
      prove limits.allow(
        total - @expected_per_hour * expected_for,
        @counted_until - max(oldest.from, start),
      )
    }
  }

  max(total, 0).ceil_div(@window)
}

pub proof fn later_crowd_is_ignored(pace: Pace, crowds: [Crowd], later: Crowd, hours: Hours) {
  require pace.counted_until <= max(later.starts_at, hours.opens_at) and crowds.size < 1 << 48
  claim if pace.guests_per_hour(crowds, hours) returns before
      and pace.guests_per_hour(crowds + [later], hours) returns after {
    after == before
  }

  if pace.counts.items().first() is some(oldest) {
    prove oldest.to <= pace.counted_until
    arrivals.none_are_due_yet(oldest.from, crowds, later, hours)
    arrivals.none_are_due_yet(oldest.to, crowds, later, hours)
    arrivals.none_are_due_yet(pace.counted_until, crowds, later, hours)
  }
}

proof fn counts_add_up(end: Int, counts: [Count], limits: Limits, crowds: [Crowd], hours: Hours) {
  require counts.size > 0 and run_up_to(end, counts)
  require every count in counts {
    came_as_booked(count.guests, count.from, count.to, limits, crowds, hours)
  }

  claim came_as_booked(
    counts.sum(count => count.guests),
    counts[0].from,
    end,
    limits,
    crowds,
    hours,
  )

  if counts.size > 1 { counts_add_up(end, counts[1..], limits, crowds, hours) }
}

// Returns the walk-ins' guest parts before a time within the count, when they're spread evenly over
// it. That's negative if fewer guests came than the crowds were due to bring.
fn Count.walk_in_parts_before(self, time: Int, crowds: [Crowd], hours: Hours) -> Int {
  spec in_all = @guests * 3600 - arrivals.due_between(@from, @to, crowds, hours)

  proved require @from < time < @to
  claim every limits: Limits {
    if limits.allow(in_all, @to - @from) { limits.allow(in_all - result, @to - time) }
  } by {
    rest_is_in_proportion(in_all, @to - @from, result, time - @from, limits)
  }

  parts = Int(@guests) * parts_per_guest - due_between(@from, @to, crowds, hours)
  parts.mul_div(time - @from, @to - @from, :floor) else panic("a part is no larger than the whole")
}

proof fn rest_is_in_proportion(whole: Int, length: Int, part: Int, passed: Int, limits: Limits) {
  require 0 < passed < length and limits.allow(whole, length)
  require part * length <= whole * passed < (part + 1) * length
  claim limits.allow(whole - part, length - passed)

  (rest, left) = (whole - part, length - passed)
  prove limits.low * length * left <= whole * left <= limits.high * length * left
}

// A hall with no walk-ins is planned as having one an hour, so that there's something for whoever
// comes next.
pub fn planned_pace(pace: Size) -> Size { max(pace, 1) }

// A count's guests, who are taken to have come in proportion to the rate that was planned.
pub type Spread { pub readonly count: Count, pace: Size, schedule: Schedule }

// `pace` is as it stood just before the count.
pub fn Spread.new(count: Count, pace: Size, crowds: [Crowd], hours: Hours) -> Spread {
  Spread {
    count,
    pace: planned_pace(pace),
    schedule: Schedule(crowds, hours.between(count.from, count.to)),
  }
}

// Returns how much of `whole` falls before `time`, when it's spread as the guests are.
pub fn Spread.part_before(self, time: Int, whole: u32) -> u32 {
  (from, to) = (@count.from, @count.to)
  if time <= from { return 0 }
  if time >= to { return whole }
  u32(
    i128(whole) * @schedule.guest_parts_between(@pace, from, time)
      / @schedule.guest_parts_between(@pace, from, to)
  )
}
