// The guests who are planned for, in 3600ths of a guest, as the claims use them.
// Like rules.stet, this calls none of the library's code.

import ./crowd { Crowd }
import ./menu { Hours }

// A crowd's rate is in whole guests an hour, rounded up.
pub spec fn rate_of(crowd: Crowd) -> Int {
  opaque

  claim result >= 0

  length = crowd.ends_at - crowd.starts_at
  (crowd.guests * 3600 + length - 1) / length
}

// How long the hall has been open to a crowd by this time.
pub spec fn seconds_before(time: Int, crowd: Crowd, hours: Hours) -> Int {
  max(min(time, min(crowd.ends_at, hours.closes_at)) - max(crowd.starts_at, hours.opens_at), 0)
}

pub spec fn due_before(time: Int, crowds: [Crowd], hours: Hours) -> Int {
  crowds.sum(crowd => rate_of(crowd) * seconds_before(time, crowd, hours))
}

// All that the planned rate depends on.
pub spec data Flow { pace: Int, crowds: List<Crowd>, hours: Hours }

// The planned rate is the pace, but at least one an hour, plus the rates of the crowds that are
// due.
pub spec fn rate_at(time: Int, flow: Flow) -> Int {
  claim result >= 1

  is_open = flow.hours.opens_at <= time < flow.hours.closes_at
  max(flow.pace, 1) + flow.crowds.sum(crowd => {
    if is_open and crowd.starts_at <= time < crowd.ends_at { rate_of(crowd) } else { 0 }
  })
}

// Lets guests in second by second, for as long as there's enough for all who come in that second.
pub spec fn last_second(from: Int, enough_for: Int, flow: Flow) -> Int {
  decreases max(enough_for, 0)
  claim result >= from

  rate = rate_at(from, flow)
  if rate > enough_for { from } else { last_second(from + 1, enough_for - rate, flow) }
}
