// The crowds' rates, added up along the clock. A projection asks about every pot, so each answer is
// a binary search, however many crowds there are.

import ./arrivals { Flow }
import ./clock { Hours, Time }
import ./crowd { Crowd }

// The crowds come at this rate from this time, until the next stretch begins.
type Stretch { from: Time = 0, per_hour: Int = 0, due_earlier: Int = 0 }

fn Stretch.due_before(self, time: Int) -> Int { @due_earlier + @per_hour * (time - @from) }

// The stretches are in order of time. Nobody is due before the first.
pub type Schedule {
  stretches: List<Stretch>,
  // What it was made from. The forecast's claims read these, and not the stretches.
  pub readonly crowds: ProofOnly<List<Crowd>>,
  pub readonly hours: ProofOnly<Hours>,
}
  claim every i in 1..@stretches.size { @stretches[i - 1].from <= @stretches[i].from }
  claim every count in 0..=@stretches.size {
    every instant: Instant {
      if is_in_last_of(@stretches, count, instant.time) {
        last_of(@stretches, count).line_at(instant.time)
          == arrivals.due_before(instant.time, @crowds, @hours)
      }
    }
  }

pub fn Schedule.new(crowds: [Crowd], hours: Hours) -> Schedule {
  claim result.crowds == crowds and result.hours == hours

  var stretches = List<Stretch>(), last = Stretch {}
  changes = changes_of(crowds, hours)
  for at, change in changes {
    invariant stretches.size == at and last == last_of(stretches, at)
    invariant every i in 0..at { stretches[i].from == changes[i].time }
    invariant every i in 0..=at { follows(last_of(stretches, i), changes[..i]) }

    last = Stretch {
      from: change.time,
      per_hour: last.per_hour + change.per_hour,
      due_earlier: last.due_before(change.time),
    }

    stretches.push(last)
  }

  prove every count in 0..=stretches.size {
    every instant: Instant {
      if is_in_last_of(stretches, count, instant.time) {
        last_of(stretches, count).line_at(instant.time)
          == arrivals.due_before(instant.time, crowds, hours)
      }
    }
  } by {
    only_past_changes_count(count, changes, instant.time)
  }

  Schedule { stretches, crowds: proof_only(crowds), hours: proof_only(hours) }
}

// Returns what's planned between two times: the walk-ins at `pace`, and the crowds.
pub inline fn Schedule.guest_parts_between(self, pace: Size, from: Int, to: Int) -> i128 {
  i128(pace) * (to - from) + @due_before(to) - @due_before(from)
}

// Returns the last whole second by which no more than `guest_parts` are planned since `from`.
pub fn Schedule.last_second(self, pace: Size, from: Int, guest_parts: Size) -> Int {
  spec flow = Flow { pace, crowds: @crowds, hours: @hours }

  require pace > 0
  claim result == arrivals.last_second(from, guest_parts, flow)

  due_earlier = @due_before(from)
  reached = @stretches.partition_point(
    stretch => stretch.from <= from
      or i128(pace) * (stretch.from - from) + stretch.due_earlier - due_earlier <= guest_parts
  )

  stretch = last_of(@stretches, reached)
  start = if reached > 0 { max(from, stretch.from) } else { from }
  left = guest_parts - pace * (start - from) - (stretch.due_before(start) - due_earlier)
  last = start + left / (pace + stretch.per_hour)

  prove if @stretches.get(reached) is some(next) {
    is_in_last_of(@stretches, reached, next.from)
      and is_in_last_of(@stretches, reached + 1, next.from)
      and next.due_earlier == stretch.line_at(next.from)
  }

  prove is_in_last_of(@stretches, reached, start) and is_in_last_of(@stretches, reached, start + 1)
  proof arrivals.more_are_due_later(start, start + 1, @crowds, @hours)
  prove stretch.per_hour >= 0 and left >= 0
  prove is_in_last_of(@stretches, reached, last) and is_in_last_of(@stretches, reached, last + 1)
  proof arrivals.last_second_reaches(last, from, guest_parts, flow)
  proof arrivals.last_second_reaches(last + 1, from, guest_parts, flow)
  last
}

fn Schedule.due_before(self, time: Int) -> Int {
  claim result == arrivals.due_before(time, @crowds, @hours)

  last_of(@stretches, @stretches.partition_point(stretch => stretch.from <= time)).due_before(time)
}

// Returns the last of the first `count` stretches, or else the quiet one before them all.
fn last_of(stretches: [Stretch], count: Size) -> Stretch {
  if count > 0 { stretches[count - 1] } else { Stretch {} }
}

// The rate rises when a crowd starts, and falls when it ends.
type Change { time: Time, per_hour: Int }

fn changes_of(crowds: [Crowd], hours: Hours) -> List<Change> {
  claim is_in_order(result)
  claim every instant: Instant {
    brought_by(result, instant.time) == arrivals.due_before(instant.time, crowds, hours)
  }

  var changes = List<Change>()
  for at, crowd in crowds {
    invariant every instant: Instant {
      brought_by(changes, instant.time) == arrivals.due_before(instant.time, crowds[..at], hours)
    }

    (from, to) = crowd.time_within(hours) else continue
    per_hour = crowd.guests_per_hour()
    changes.push(Change { time: from, per_hour })
    changes.push(Change { time: to, per_hour: -per_hour })
  }

  changes.sort_by_int(change => change.time)
  changes
}

// ---- Why a stretch gives the guests that the crowds are due to bring ----

// Any time at all. An `every` over Int would leave out the second after the largest.
spec data Instant { time: Int }

spec fn Stretch.line_at(self, time: Int) -> Int { @due_earlier + @per_hour * (time - @from) }

// The time is in the last of the first `count` stretches, or at its end.
spec fn is_in_last_of(stretches: [Stretch], count: Int, time: Int) -> Bool {
  0 <= count <= stretches.size
    and (count == 0 or stretches[count - 1].from <= time)
    and (count == stretches.size or time <= stretches[count].from)
}

spec fn is_in_order(changes: [Change]) -> Bool {
  every i in 0..changes.size {
    every j in i..changes.size { changes[i].time <= changes[j].time }
  }
}

spec fn brought_by(changes: [Change], time: Int) -> Int {
  changes.sum(change => change.per_hour * max(time - change.time, 0))
}

spec fn slope(changes: [Change]) -> Int { changes.sum(change => change.per_hour) }
spec fn offset(changes: [Change]) -> Int { changes.sum(change => change.per_hour * change.time) }

spec fn follows(stretch: Stretch, changes: [Change]) -> Bool {
  stretch.per_hour == slope(changes) and stretch.line_at(0) == -offset(changes)
}

proof fn only_past_changes_count(count: Int, changes: [Change], time: Int) {
  require 0 <= count <= changes.size
  require every i, change in changes {
    if i < count { change.time <= time } else { time <= change.time }
  }

  claim brought_by(changes, time) == slope(changes[..count]) * time - offset(changes[..count])

  if changes.size > 0 {
    only_past_changes_count(min(count, changes.size - 1), changes[..changes.size - 1], time)
  }
}
