// The estimate of what's left in each pot. Head counts wear it down, and emptied pots correct it.

import ./batch { Batch, Food, fresh_amount }
import ./menu { DishId, Span, Time }
import ./pace { Count }
import ./rules
import ./serving { expires_at, is_expired }
import ./supply { Conditions, served_until }

// Takes what the guests of one count ate out of a dish's batches, oldest first. A batch only feeds
// those who came while it could be served, and a guest who found nothing isn't owed anything.
pub fn feed(
  edit batches: [Batch],
  dish: DishId,
  servings_per_100_guests: u16,
  count: Count,
  holding: Span,
) {
  claim rules.are_same_batches(batches, old batches)

  demand = u32(count.guests) * u32(servings_per_100_guests)
  var passed: u32 = 0  // This much of the demand, from its start, has been dealt with.
  for at in oldest_first(batches, dish) {
    if edit batches[at].stage is :ready(food) {
      begin = max(passed, count.part_before(food.as_of, demand))
      end = count.part_before(expires_at(food, holding), demand)
      if begin < end {
        eaten = min(food.hundredths_left, end - begin)
        food.hundredths_left -= eaten
        passed = begin + eaten
      }

      food.as_of = count.to
    }
  }
}

// When the pot that was being served is emptied, those behind it haven't been touched, whatever
// the counts implied. Without this, a counter who always guesses high would drain every new pot.
pub fn mark_untouched(edit batches: [Batch], dish: DishId, now: Time, holding: Span) {
  claim rules.are_same_batches(batches, old batches)

  for edit batch in batches {
    if batch.dish == dish and batch.stage is :ready(food) and now < expires_at(food, holding) {
      batch.stage = :ready(Food { ..food, hundredths_left: fresh_amount(batch.recipe), as_of: now })
    }
  }
}

// A dish's expired pots may have fed guests who haven't been counted yet. Call this before one is
// removed, or those guests would be taken from the pots behind it.
pub fn allow_for_expired(
  edit batches: [Batch],
  dish: DishId,
  servings_per_100_guests: u16,
  conditions: Conditions,
) {
  claim rules.are_same_batches(batches, old batches)

  (now, holding) = (conditions.now, conditions.holding)
  expired = batches
    .filter(batch => batch.dish == dish and is_expired(batch, now, holding))
    .sorted_by(batch => batch.finished_at())
  fed_until = Time(min(served_until(expired, servings_per_100_guests, conditions), now))
  for edit batch in batches {
    if batch.dish == dish and batch.stage is :ready(food) and now < expires_at(food, holding) {
      batch.stage = :ready(Food { ..food, as_of: max(food.as_of, fed_until) })
    }
  }
}

// Returns the positions of a dish's finished batches.
pub fn oldest_first(batches: [Batch], dish: DishId) -> List<Size> {
  var positions = List<Size>()
  for at, batch in batches {
    if batch.dish == dish and batch.stage is :ready(_) { positions.push(at) }
  }

  positions.sorted_by(at => batches[at].finished_at())
}
