// Which batch goes out to the hall. `holding` is the kitchen's holding limit, in seconds.

import ./batch { Batch, BatchId, Food }
import ./clock { Span, Time }
import ./menu { DishId }
import ./rules

pub fn expires_at(food: Food, holding: Span) -> Int { Int(food.finished_at) + holding }

pub fn is_expired(batch: Batch, now: Time, holding: Span) -> Bool {
  batch.stage is :ready(food) and now >= expires_at(food, holding)
}

// Returns the oldest batch of a dish that may be served. Of two that were finished in the same
// second, that's the one that was started first.
pub fn offered(batches: [Batch], dish: DishId, now: Time, holding: Span) -> BatchId? {
  claim rules.is_right_offer(result, dish, batches, now, holding)

  oldest = try batches
    .filter(batch => batch.dish == dish and batch.stage is :ready(_))
    .filter(batch => not is_expired(batch, now, holding))
    .min_by(batch => batch.finished_at())
  oldest.id
}
