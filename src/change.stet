// What a report does to a dish's finished pots. The kitchen's own batches and the copies in
// recount.stet's log are all changed by `Change.apply`. Throwing out an expired pot isn't a Change,
// since the log keeps that pot.

import ./batch { Batch, BatchId, Food, position }
import ./clock { Span, Time }
import ./menu { DishId }
import ./rules
import ./serving { expires_at }

pub data Change { dish: DishId, time: Time, event: Event }

// `finished` holds the batch as it is once it's ready.
pub type Event = finished(Batch) | emptied(BatchId) | poured(Pour)

pub data Pour { from: BatchId, into: BatchId }

// It names batches that are among these, and that are at the right stage.
pub spec fn Event.can_happen_to(self, batches: [Batch]) -> Bool {
  match self {
    :finished(done) => any batch in batches { batch.id == done.id and batch.stage is :cooking(_) }
    :emptied(id) => any batch in batches { batch.id == id }
    :poured(ids) => any poured in batches {
      poured.id == ids.from
        and any other in batches { other.id == ids.into and rules.can_be_poured(poured, other) }
    }
  }
}

// Whether it may put another pot ahead of the one that's being served. A pot that's reported late
// may be the older, and a pour changes a pot's age. The guests so far ate from the pots in their
// old order, so they're fed before such a change is made.
pub fn Change.may_reorder(self) -> Bool {
  match @event {
    :finished(batch) => batch.finished_at() < @time
    :emptied(_) => false
    :poured(_) => true
  }
}

pub inline fn Change.apply(self, edit batches: List<Batch>, holding: Span) {
  if @may_reorder() { mark_partly_served(edit batches, @dish, @time, holding) }

  match @event {
    :finished(batch) => put(edit batches, batch)
    :emptied(id) => remove(edit batches, position(batches, id), @time, holding)
    :poured(ids) => pour(edit batches, position(batches, ids.from), position(batches, ids.into))
  }
}

// The kitchen has had the batch since it was begun, but a log only has those that are finished.
fn put(edit batches: List<Batch>, batch: Batch) {
  at = position(batches, batch.id)
  if batches.get(at)?.id == batch.id { batches[at] = batch } else { batches.insert(at, batch) }
}

// Caps the pot that's being served at what it has left. If another then goes ahead of it, emptying
// that one won't refill it.
fn mark_partly_served(edit batches: [Batch], dish: DishId, now: Time, holding: Span) {
  claim rules.are_same_batches(batches, old batches)
  claim every at, batch in batches { rules.food_left(batch) == rules.food_left((old batches)[at]) }

  // It caps that pot, and touches no other dish's. These keep the reports' proofs short.
  claim every at, before in old batches {
    if rules.is_next_to_serve(before, dish, old batches, now, holding) {
      rules.food_at_most(batches[at]) == rules.food_left(batches[at])
    }
  }

  claim every at, before in old batches {
    batches[at] == before
      or any other in old batches { other.id == before.id and other.dish == dish }
  }

  offered = serving.offered(batches, dish, now, holding)
  for edit batch in batches {
    if offered == batch.id and batch.stage is :ready(food) {
      batch.stage = :ready(Food { ..food, hundredths_at_most: food.hundredths_left })
    }
  }
}

// Removes a batch. If it was being served, those behind it haven't been touched since they were
// last offered, whatever the counts implied. Without this, a counter who always guesses high would
// drain every new pot.
fn remove(edit batches: List<Batch>, at: Size, now: Time, holding: Span) {
  claim rules.are_same_batches(batches, (old batches).without(at))

  dish = batches[at].dish
  was_offered = serving.offered(batches, dish, now, holding) == batches[at].id
  _ = batches.remove(at)
  if not was_offered { return }

  for edit batch in batches {
    if batch.dish == dish and batch.stage is :ready(food) and now < expires_at(food, holding) {
      batch.stage = :ready(Food { ..food, hundredths_left: food.hundredths_at_most, as_of: now })
    }
  }
}

// Pours the finished batch at one position into that at another, and removes it.
fn pour(edit batches: List<Batch>, from: Size, into: Size) {
  require from != into

  // **No food is lost,** short of the limit.
  claim rules.food_left(batches[if from < into { into - 1 } else { into }])
    == min(rules.food_left((old batches)[from]) + rules.food_left((old batches)[into]), 6_553_500)

  // Nor is any made, or made fresher.
  claim batches.size == (old batches).size - 1 and every at, before in (old batches).without(from) {
    if at == (if from < into { into - 1 } else { into }) {
      rules.is_mix_of(batches[at], before, (old batches)[from])
    } else {
      rules.is_same_batch(batches[at], before)
        and rules.food_left(batches[at]) == rules.food_left(before)
    }
  }

  claim every dish: DishId {
    if (old batches)[from].dish == (old batches)[into].dish {
      rules.food_of(dish, batches) <= rules.food_of(dish, old batches) and every now: Time {
        every holding: Span {
          rules.food_to_serve(dish, batches, now, holding)
            <= rules.food_to_serve(dish, old batches, now, holding)
        }
      }
    }
  }

  :ready(poured) = batches[from].stage else panic("only a finished batch is poured")
  :ready(food) = batches[into].stage else panic("only a finished batch is poured into")
  batches[into].stage = :ready(food.mixed_with(poured))
  _ = batches.remove(from)
}
