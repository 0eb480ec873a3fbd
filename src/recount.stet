// A late report, a pour or throwing out an expired pot has to guess how many guests have come since
// the last count. So the dish's pots are logged from then on, and the next count goes through the
// log again with the real number. An expired pot stays in the log, just as if it had been kept.

import ./batch { Batch, BatchId, Food }
import ./menu { DishId, Span, Time }
import ./pace { Spread }
import ./rules
import ./stock

pub type Change = finished(Batch) | emptied(BatchId) | poured(Pour)

pub data Pour { from: BatchId, into: BatchId }

// The finished batches of one dish before the first guess, and what has happened to them since.
type Log { before: List<Batch>, changes: List<(Time, Change)> = [] }

// Only a dish that has had a guess since the last count has a log.
pub type Recount { logs: Map<DishId, Log> }

pub fn Recount.new() -> Recount { Recount { logs: Map() } }

// Call this before guessing at what a dish's guests ate.
pub fn Recount.begin(edit self, dish: DishId, batches: [Batch]) {
  if @logs.has(dish) { return }
  before = batches.filter(batch => batch.dish == dish and batch.stage is :ready(_))
  @logs[dish] = Log { before }
}

// Call this whenever a finished batch comes or goes, unless it's thrown out once it has expired.
pub fn Recount.note(edit self, dish: DishId, now: Time, change: Change) {
  if edit @logs.get(dish) is some(log) { log.changes.push((now, change)) }
}

// Takes what a count's guests ate out of a dish's batches, in place of any guesses, and ends its
// log.
pub fn Recount.feed_counted(
  edit self,
  edit batches: [Batch],
  dish: DishId,
  servings_per_100_guests: u16,
  spread: Spread,
  holding: Span,
) {
  claim rules.are_same_batches(batches, old batches)

  log = @logs.swap_remove(dish) else {
    stock.feed_counted(edit batches, dish, servings_per_100_guests, spread, holding)
    return
  }

  // Like the kitchen's batches, these are kept in the order of their numbers.
  var pots = copy log.before
  for (time, change) in log.changes {
    match change {
      :finished(batch) => {
        if batch.finished_at() < time {
          stock.feed_counted(edit pots, dish, servings_per_100_guests, spread, holding, until: time)
          stock.mark_partly_served(edit pots, dish, time, holding)
        }

        pots.insert(position(pots, batch.id), batch)
      }
      :emptied(id) => stock.remove(edit pots, position(pots, id), time, holding)
      :poured(pour) => {
        stock.feed_counted(edit pots, dish, servings_per_100_guests, spread, holding, until: time)
        stock.pour(edit pots, position(pots, pour.from), position(pots, pour.into), time, holding)
      }
    }
  }

  stock.feed_counted(edit pots, dish, servings_per_100_guests, spread, holding)
  for edit batch in batches {
    if batch.dish == dish
        and batch.stage is :ready(food)
        and pots[position(pots, batch.id)].stage is :ready(estimate) {
      batch.stage = :ready(Food { ..estimate, finished_at: food.finished_at })
    }
  }
}

fn position(batches: [Batch], id: BatchId) -> Size {
  batches.partition_point(batch => batch.id < id)
}
