// The crowds' rates, added up along the clock. A projection asks about every pot, so each answer is
// a binary search, however many crowds there are. Guests are in 3600ths, as in crowd.stet.

import ./crowd { Crowd }
import ./menu { Hours, Time }

// The crowds come at this rate from this time, until the next stretch begins.
type Stretch { from: Time = 0, per_hour: Int = 0, due_earlier: Int = 0 }

fn Stretch.due_before(self, time: Int) -> Int { @due_earlier + @per_hour * (time - @from) }

// The stretches are in order of time. Nobody is due before the first.
pub type Schedule {
  stretches: List<Stretch>,
  pub readonly crowds: ProofOnly<List<Crowd>>,
  pub readonly hours: ProofOnly<Hours>,
}

pub fn Schedule.new(crowds: [Crowd], hours: Hours) -> Schedule {
  var stretches = List<Stretch>(), last = Stretch {}
  changes = changes_of(crowds, hours)
  for change in changes {
    last = Stretch {
      from: change.time,
      per_hour: last.per_hour + change.per_hour,
      due_earlier: last.due_before(change.time),
    }

    stretches.push(last)
  }

  Schedule { stretches, crowds: proof_only(crowds), hours: proof_only(hours) }
}

// Returns the guests who are planned between two times: the walk-ins at `pace`, and the crowds.
pub fn Schedule.guests_between(self, pace: Size, from: Int, to: Int) -> i128 {
  i128(pace) * (to - from) + @due_before(to) - @due_before(from)
}

// Returns the last whole second by which no more than `guests` are planned, counting from `from`.
pub fn Schedule.last_second(self, pace: Size, from: Int, guests: Size) -> Int {
  require pace > 0

  due_earlier = @due_before(from)
  reached = @stretches.partition_point(
    stretch => stretch.from <= from
      or i128(pace) * (stretch.from - from) + stretch.due_earlier - due_earlier <= guests
  )

  stretch = @last_of(reached)
  start = if reached > 0 { max(from, stretch.from) } else { from }
  left = guests - pace * (start - from) - (stretch.due_before(start) - due_earlier)
  start + left / (pace + stretch.per_hour)
}

fn Schedule.due_before(self, time: Int) -> Int {
  @last_of(@stretches.partition_point(stretch => stretch.from <= time)).due_before(time)
}

// Returns the last of the first `count` stretches, or else the quiet one before them all.
fn Schedule.last_of(self, count: Size) -> Stretch {
  if count > 0 { @stretches[count - 1] } else { Stretch {} }
}

// The rate rises when a crowd starts, and falls when it ends.
type Change { time: Time, per_hour: Int }

fn changes_of(crowds: [Crowd], hours: Hours) -> List<Change> {
  var changes = List<Change>()
  for crowd in crowds {
    (from, to) = crowd.time_within(hours) else continue
    per_hour = crowd.guests_per_hour()
    changes.push(Change { time: from, per_hour })
    changes.push(Change { time: to, per_hour: -per_hour })
  }

  changes.sort_by_int(change => change.time)
  changes
}
