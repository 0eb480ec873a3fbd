// Crowds that the kitchen has been told are coming, on top of the walk-ins.

import ./arrivals
import ./clock { Hours, Time }

// Guests who are due are counted in guest parts. An hourly rate times some seconds is a whole
// number of those, so no fraction is lost.
pub const parts_per_guest = 3600

// Crowds are numbered from 1, apart from the batches, and no number is used twice.
pub type CrowdId = Int

// Its guests are served evenly, from its start up to its end.
pub data Crowd { id: CrowdId, guests: u16, starts_at: Time, ends_at: Time }
  where starts_at < ends_at

pub fn Crowd.guests_per_hour(self) -> Size {
  claim result == arrivals.rate_of(self)

  (Int(@guests) * parts_per_guest).ceil_div(@ends_at - @starts_at)
}

// Returns the start and the end of the part of its time that's within these hours, if any is.
pub fn Crowd.time_within(self, hours: Hours) -> (Time, Time)? {
  (from, to) = (max(@starts_at, hours.opens_at), min(@ends_at, hours.closes_at))
  if from < to { (from, to) } else { none }
}

// Returns the guest parts that the crowds are due to bring between two times.
pub fn due_between(from: Time, to: Time, crowds: [Crowd], hours: Hours) -> Int {
  claim if from <= to { result == arrivals.due_between(from, to, crowds, hours) }

  crowds.sum(crowd => {
    (start, end) = crowd.time_within(hours.between(from, to)) else return 0
    crowd.guests_per_hour() * (end - start)
  })
}
