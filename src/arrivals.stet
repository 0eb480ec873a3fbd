// The guests who are planned for, in guest parts (3600ths of a guest), as the claims use them.
// Like rules.stet, this calls none of the library's code.

import ./clock { Hours, seconds }
import ./crowd { Crowd }

// A crowd's rate is in whole guests an hour, rounded up.
pub spec fn rate_of(crowd: Crowd) -> Int {
  opaque

  claim result >= 0

  length = crowd.ends_at - crowd.starts_at
  (crowd.guests * 3600 + length - 1) / length
}

// How long the hall has been open to a crowd by this time.
pub spec fn seconds_before(time: Int, crowd: Crowd, hours: Hours) -> Int {
  max(min(time, min(crowd.ends_at, hours.closes_at)) - max(crowd.starts_at, hours.opens_at), 0)
}

pub spec fn due_before(time: Int, crowds: [Crowd], hours: Hours) -> Int {
  crowds.sum(crowd => rate_of(crowd) * seconds_before(time, crowd, hours))
}

pub spec fn due_between(from: Int, to: Int, crowds: [Crowd], hours: Hours) -> Int {
  due_before(to, crowds, hours) - due_before(from, crowds, hours)
}

// Limits on the walk-ins who come in an hour.
pub spec data Limits { low: Int, high: Int }

pub spec fn Limits.allow(self, walk_ins: Int, seconds: Int) -> Bool {
  @low * seconds <= walk_ins <= @high * seconds
}

// A count's guests are those that the crowds were due to bring, and walk-ins within the limits.
pub spec fn came_as_booked(
  guests: Int,
  from: Int,
  to: Int,
  limits: Limits,
  crowds: [Crowd],
  hours: Hours,
) -> Bool {
  limits.allow(guests * 3600 - due_between(from, to, crowds, hours), to - from)
}

// All that the planned rate depends on.
pub spec data Flow { pace: Int, crowds: List<Crowd>, hours: Hours }

// The planned rate is the pace, but at least one an hour, plus the rates of the crowds that are
// due.
pub spec fn rate_at(time: Int, flow: Flow) -> Int {
  claim result >= 1

  is_open = flow.hours.opens_at <= time < flow.hours.closes_at
  max(flow.pace, 1) + flow.crowds.sum(crowd => {
    if is_open and crowd.starts_at <= time < crowd.ends_at { rate_of(crowd) } else { 0 }
  })
}

// Lets guests in second by second, for as long as there's enough for all who come in that second.
pub spec fn last_second(from: Int, enough_for: Int, flow: Flow) -> Int {
  opaque

  decreases max(enough_for, 0)
  claim result >= from

  rate = rate_at(from, flow)
  if rate > enough_for { from } else { last_second(from + 1, enough_for - rate, flow) }
}

// The guests who are planned from the clock's start up to this time.
pub spec fn planned_before(time: Int, flow: Flow) -> Int {
  max(flow.pace, 1) * time + due_before(time, flow.crowds, flow.hours)
}

pub proof fn one_more_second(time: Int, flow: Flow) {
  claim planned_before(time + 1, flow) == planned_before(time, flow) + rate_at(time, flow)
}

pub proof fn more_are_due_later(early: Int, late: Int, crowds: [Crowd], hours: Hours) {
  require early <= late
  claim due_before(early, crowds, hours) <= due_before(late, crowds, hours)
}

// Going second by second reaches just the times by which no more guests are planned than that.
pub proof fn last_second_reaches(time: Int, from: Int, enough_for: Int, flow: Flow) {
  require enough_for >= 0
  decreases enough_for
  claim (time <= last_second(from, enough_for, flow))
    == (planned_before(time, flow) - planned_before(from, flow) <= enough_for)

  one_more_second(from, flow)
  if rate_at(from, flow) <= enough_for {
    last_second_reaches(time, from + 1, enough_for - rate_at(from, flow), flow)
  } else if time > from {
    more_are_due_later(from + 1, time, flow.crowds, flow.hours)
  }
}

// The second has all of the first one's guests, and perhaps more crowds.
pub spec fn is_part_of(quiet: Flow, busy: Flow) -> Bool {
  quiet.pace == busy.pace and quiet.hours == busy.hours and quiet.crowds.is_prefix_of(busy.crowds)
}

// Food lasts no longer for being begun sooner, or for having more crowds to feed.
pub proof fn ends_no_later(early: Int, busy: Flow, late: Int, quiet: Flow, enough_for: Int) {
  require early <= late and is_part_of(quiet, busy) and enough_for >= 0
  claim last_second(early, enough_for, busy) <= last_second(late, enough_for, quiet)

  end = last_second(early, enough_for, busy)
  if end > late {
    added = busy.crowds[quiet.crowds.size..]
    prove busy.crowds == quiet.crowds + added
    more_are_due_later(late, end, added, busy.hours)
    more_are_due_later(early, late, busy.crowds, busy.hours)
    last_second_reaches(end, early, enough_for, busy)
    last_second_reaches(end, late, enough_for, quiet)
  }
}

pub proof fn none_are_due_yet(time: Int, crowds: [Crowd], later: Crowd, hours: Hours) {
  require time <= max(later.starts_at, hours.opens_at)
  claim due_before(time, crowds + [later], hours) == due_before(time, crowds, hours)
}
