// Projects how long a dish's food will last.

import ./batch { Batch }
import ./forecast
import ./service { Service }
import ./serving { expires_at }

// A dish's batches, laid end to end in the order that they'll be eaten.
pub type Supply {
  pub readonly service: Service,
  // When the last batch is eaten up or expires, which is when another is needed.
  pub readonly lasts_until: Int,
  // The first time that there's nothing to serve while a later batch is on its way.
  pub readonly first_gap: Int? = none,
}

// Returns the supply from a dish's finished batches. lineup.stet adds the rest.
pub fn Supply.on_hand(batches: [Batch], service: Service) -> Supply {
  Supply { service, lasts_until: max(served_until(batches, service), service.conditions.now) }
}

// Returns when the last of a dish's finished batches is eaten up or expires, which may be in the
// past. They have to come oldest first.
pub fn served_until(batches: [Batch], service: Service) -> Int {
  spec hall = service.hall()
  spec opens_at = service.conditions.hours.opens_at

  claim result
    == forecast.with_finished(opens_at, forecast.finished(batches, service.dish_id), hall)

  // Guests have gone on eating since each estimate was made, so these start in the past.
  var supply = Supply { service, lasts_until: service.conditions.hours.opens_at }
  for batch in batches {
    if batch.dish == service.dish_id and batch.stage is :ready(food) {
      supply.serve(food.hundredths_left, food.as_of, expires_at(food, service.conditions.holding))
    }
  }

  supply.lasts_until
}

pub fn Supply.add(edit self, hundredths: u32, ready_at: Int) {
  if not @lasts_to(ready_at) and @first_gap is none { @first_gap = @lasts_until }
  @serve(hundredths, ready_at, ready_at + @service.conditions.holding)
}

// A pot that's overdue is expected at any moment, but that's too late if the food is gone now.
pub fn Supply.lasts_to(self, ready_at: Int) -> Bool {
  ready_at <= @lasts_until and @service.conditions.now < @lasts_until
}

// Returns the first time that guests would find none of the dish, or none if the hall closes first.
pub fn Supply.runs_out_at(self) -> Int? {
  time = @first_gap else @lasts_until
  if time < @service.conditions.hours.closes_at { time } else { none }
}

// Whether a further batch that's ready at this time would be served before closing.
pub fn Supply.has_use_for(self, ready_at: Int) -> Bool {
  max(@lasts_until, ready_at) < @service.conditions.hours.closes_at
}

fn Supply.serve(edit self, hundredths: u32, from: Int, expiry: Int) {
  claim @lasts_until == forecast.with_pot(
    old @lasts_until,
    hundredths,
    from,
    expiry - @service.conditions.holding,
    @service.hall(),
  )

  served_from = max(@lasts_until, from)
  eaten_at = served_from + @service.eating_time(hundredths, served_from)
  @lasts_until = max(@lasts_until, min(eaten_at, expiry))
}
