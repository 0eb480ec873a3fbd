// The estimate of what's left in each pot. Head counts wear it down, and emptied pots correct it.

import ./batch { Batch, Food }
import ./clock { Span, Time }
import ./menu { DishId }
import ./pace { Spread }
import ./rules
import ./service { Service }
import ./serving { expires_at, is_expired }
import ./supply { served_until }

// Takes what the guests of one count ate out of a dish's batches, or just those before `until`.
pub fn feed_counted(
  edit batches: [Batch],
  dish: DishId,
  servings_per_100_guests: u16,
  spread: Spread,
  holding: Span,
  until: Int = Int.max_value(),
) {
  demand = u32(spread.count.guests) * u32(servings_per_100_guests)
  as_of = Time(min(spread.count.to, until))
  feed(edit batches, dish, as_of, holding, time => spread.part_before(min(time, until), demand))
}

// Does the same for the guests who haven't been counted yet, going by the pace and the crowds.
pub fn feed_uncounted(edit batches: [Batch], service: Service) {
  (now, hours) = (service.conditions.now, service.conditions.hours)
  open_until = max(min(now, hours.closes_at), hours.opens_at)
  demand = service.wanted_between(hours.opens_at, open_until)

  // This works back from the present, so that rounding never brings a run-out time forward.
  feed(edit batches, service.dish_id, now, service.conditions.holding, time => {
    demand - service.wanted_between(time.clamp(hours.opens_at, open_until), open_until)
  })
}

// Brings a dish's estimates up to `now`, oldest batch first. A batch only feeds those who came
// while it could be served, and a guest who found nothing isn't owed anything. `demand_before`
// gives the hundredths of a serving that guests wanted before a time.
fn feed(
  edit batches: [Batch],
  dish: DishId,
  now: Time,
  holding: Span,
  demand_before: fn(Int) -> i128,
) {
  claim rules.are_same_batches(batches, old batches)
  claim every at, batch in batches { rules.food_left(batch) <= rules.food_left((old batches)[at]) }
  claim every at, before in old batches { before.dish == dish or batches[at] == before }

  var passed: i128 = 0  // This much of the demand, from its start, has been dealt with.
  for at in oldest_first(batches, dish) {
    if edit batches[at].stage is :ready(food) {
      begin = max(passed, demand_before(food.as_of))
      end = demand_before(expires_at(food, holding))
      if begin < end {
        eaten = u32(min(i128(food.hundredths_left), end - begin))
        food.hundredths_left -= eaten
        passed = begin + eaten
      }

      food.as_of = now
    }
  }
}

// Guesses until when a dish's expired pots fed the uncounted guests, and has the pots behind them
// start from then. Those pots then last just as long without the expired ones as with them.
pub fn allow_for_expired(edit batches: [Batch], service: Service) {
  claim rules.are_same_batches(batches, old batches)

  (dish, now, holding) = (service.dish_id, service.conditions.now, service.conditions.holding)
  expired = batches
    .filter(batch => batch.dish == dish and is_expired(batch, now, holding))
    .sorted_by(batch => batch.finished_at())
  fed_until = Time(min(served_until(expired, service), now))
  for edit batch in batches {
    if batch.dish == dish and batch.stage is :ready(food) and now < expires_at(food, holding) {
      batch.stage = :ready(Food { ..food, as_of: max(food.as_of, fed_until) })
    }
  }
}

// Returns the positions of a dish's finished batches.
pub fn oldest_first(batches: [Batch], dish: DishId) -> List<Size> {
  claim every at in result { at < batches.size and batches[at].dish == dish }

  var positions = List<Size>()
  for at, batch in batches {
    if batch.dish == dish and batch.stage is :ready(_) { positions.push(at) }
  }

  positions.sorted_by(at => batches[at].finished_at())
}
