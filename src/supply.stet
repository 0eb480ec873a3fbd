// Projects how long a dish's food will last.

import ./batch { Batch, fresh_amount }
import ./forecast { Hall }
import ./menu { DishId, Span, Time }
import ./pace { planned_pace }
import ./schedule { Schedule }
import ./serving { expires_at }

// What a projection takes as given.
pub data Conditions {
  now: Time,
  opens_at: Time,
  closes_at: Time,
  holding: Span,
  margin: Span,
  // The pace of walk-ins.
  guests_per_hour: Size,
  schedule: Frozen<Schedule>,
}

// Whether any crowd is booked within the hours, even one that has ended.
pub fn Conditions.has_crowd(self) -> Bool {
  @schedule.guests_between(pace: 0, from: @opens_at, to: @closes_at) > 0
}

// A dish's batches, laid end to end in the order that they'll be eaten.
pub type Supply {
  pub readonly conditions: Conditions,
  servings_per_100_guests: u16,
  // When the last batch is eaten up or expires, which is when another is needed.
  pub readonly lasts_until: Int,
  // The first time that there's nothing to serve while a later batch is on its way.
  first_gap: Int? = none,
}

pub spec fn Supply.hall(self) -> Hall {
  Hall { conditions: @conditions, appetite: @servings_per_100_guests }
}

// Returns the supply from a dish's finished batches, followed by those that are cooking.
pub fn Supply.new(
  batches: [Batch],
  dish: DishId,
  servings_per_100_guests: u16,
  conditions: Conditions,
) -> Supply {
  spec hall = Hall { conditions, appetite: servings_per_100_guests }

  proved require forecast.is_soonest_first(batches, conditions.now)
  claim result.hall() == hall
  claim result.lasts_until == forecast.food_lasts_until(batches, dish, hall)
  claim result.runs_out_at() == forecast.runs_out_at(batches, dish, hall)

  var supply = Supply.on_hand(batches, dish, servings_per_100_guests, conditions)
  cooking = batches.filter(batch => batch.dish == dish and batch.stage is :cooking(_))
  spec on_hand = supply.lasts_until
  for at, batch in cooking {
    invariant supply.hall() == hall
    invariant supply.lasts_until == forecast.with_cooking(on_hand, cooking[..at], hall)
    invariant supply.first_gap == forecast.first_gap(on_hand, cooking[..at], hall)

    prove cooking[..at + 1][..at] == cooking[..at]
    supply.add(fresh_amount(batch.recipe), batch.earliest_ready(conditions.now))
  }

  supply
}

// Returns the supply from just the finished batches.
pub fn Supply.on_hand(
  batches: [Batch],
  dish: DishId,
  servings_per_100_guests: u16,
  conditions: Conditions,
) -> Supply {
  finished = batches.filter(batch => batch.dish == dish and batch.stage is :ready(_))
  lasts_until = max(served_until(finished, servings_per_100_guests, conditions), conditions.now)
  Supply { conditions, servings_per_100_guests, lasts_until }
}

// Returns when the last of these finished batches is eaten up or expires, which may be in the past.
// They're all of one dish, with the oldest first.
pub fn served_until(
  finished: [Batch],
  servings_per_100_guests: u16,
  conditions: Conditions,
) -> Int {
  spec hall = Hall { conditions, appetite: servings_per_100_guests }

  claim result == forecast.with_finished(conditions.opens_at, finished, hall)

  // Guests have gone on eating since each estimate was made, so these start in the past.
  var supply = Supply { conditions, servings_per_100_guests, lasts_until: conditions.opens_at }
  for batch in finished {
    if batch.stage is :ready(food) {
      supply.serve(food.hundredths_left, food.as_of, expires_at(food, conditions.holding))
    }
  }

  supply.lasts_until
}

pub fn Supply.add(edit self, hundredths: u32, ready_at: Int) {
  if not @lasts_to(ready_at) and @first_gap is none { @first_gap = @lasts_until }
  @serve(hundredths, ready_at, ready_at + @conditions.holding)
}

// A pot that's overdue is expected at any moment, but that's too late if the food is gone now.
pub fn Supply.lasts_to(self, ready_at: Int) -> Bool {
  ready_at <= @lasts_until and @conditions.now < @lasts_until
}

// Returns the first time that guests would find none of the dish, or none if the hall closes first.
pub fn Supply.runs_out_at(self) -> Int? {
  time = @first_gap else @lasts_until
  if time < @conditions.closes_at { time } else { none }
}

// Whether a further batch that's ready at this time would be served before closing.
pub fn Supply.has_use_for(self, ready_at: Int) -> Bool {
  max(@lasts_until, ready_at) < @conditions.closes_at
}

// How many seconds the guests take to eat this much, if it's served from that time.
pub fn Supply.eating_time(self, hundredths: u32, from: Int) -> Int {
  claim from + result == forecast.eaten_at(hundredths, from, @hall())

  guests = Int(hundredths) * 3600 / @servings_per_100_guests
  @conditions.schedule.last_second(planned_pace(@conditions.guests_per_hour), from, guests) - from
}

fn Supply.serve(edit self, hundredths: u32, from: Int, expiry: Int) {
  claim @lasts_until
    == forecast.with_pot(old @lasts_until, hundredths, from, expiry - @conditions.holding, @hall())

  served_from = max(@lasts_until, from)
  eaten_at = served_from + @eating_time(hundredths, served_from)
  @lasts_until = max(@lasts_until, min(eaten_at, expiry))
}
