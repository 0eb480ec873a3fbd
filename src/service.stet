// What the estimates and the plans take as given: the hall as it stands, and a dish that's served
// there.

import ./clock { Hours, Span, Time }
import ./crowd { parts_per_guest }
import ./forecast { Hall }
import ./menu { Dish, DishId }
import ./pace { planned_pace }
import ./resources { Resources }
import ./schedule { Schedule }
import ./workload { Setting }

// These are the same for every dish.
pub data Conditions {
  now: Time,
  hours: Hours,
  holding: Span,
  margin: Span,
  // The pace of walk-ins.
  guests_per_hour: Size,
  schedule: Frozen<Schedule>,
}

// Whether any crowd is booked within the hours, even one that has ended.
pub fn Conditions.has_crowd(self) -> Bool {
  @schedule.guest_parts_between(pace: 0, from: @hours.opens_at, to: @hours.closes_at) > 0
}

// The serving of one dish, in those conditions.
pub data Service { dish_id: DishId, dish: Dish, conditions: Conditions }

pub spec fn Service.hall(self) -> Hall {
  Hall { conditions: @conditions, appetite: @dish.servings_per_100_guests }
}

pub spec fn Service.setting(self, total: Resources) -> Setting {
  Setting { id: @dish_id, dish: @dish, conditions: @conditions, total }
}

// How many seconds the guests take to eat this much, if it's served from that time.
pub fn Service.eating_time(self, hundredths: u32, from: Int) -> Int {
  claim from + result == forecast.eaten_at(hundredths, from, @hall())

  guest_parts = Int(hundredths) * parts_per_guest / @dish.servings_per_100_guests
  pace = planned_pace(@conditions.guests_per_hour)
  @conditions.schedule.last_second(pace, from, guest_parts) - from
}

// Returns the hundredths of a serving that are wanted between two times, going by the pace and the
// crowds. This is for a guess and not a plan, so a pace of 0 is taken as 0.
pub fn Service.wanted_between(self, from: Int, to: Int) -> i128 {
  guest_parts = @conditions.schedule.guest_parts_between(@conditions.guests_per_hour, from, to)
  guest_parts * @dish.servings_per_100_guests / parts_per_guest
}
