// A late report or a pour has to guess how many guests have come since the last count. So the
// dish's pots are logged from then on, and the next count goes through the log again with the real
// number.

import ./batch { Batch, BatchId, Food }
import ./menu { DishId, Span, Time }
import ./pace { Spread }
import ./rules
import ./serving { is_expired }
import ./stock

pub type Change = finished(Batch) | emptied(BatchId) | poured(Pour)

pub data Pour { from: BatchId, into: BatchId }

// The finished batches of one dish before the first guess, and what has happened to them since.
type Log { before: List<Batch>, changes: List<(Time, Change)> = [] }

// Only a dish that has had a late report or a pour since the last count has a log.
pub type Recount { logs: Map<DishId, Log> }

pub fn Recount.new() -> Recount { Recount { logs: Map() } }

// Call this before guessing at what a dish's guests ate.
pub fn Recount.begin(edit self, dish: DishId, batches: [Batch]) {
  if @logs.has(dish) { return }
  before = batches.filter(batch => batch.dish == dish and batch.stage is :ready(_))
  @logs[dish] = Log { before }
}

// Call this whenever a finished batch comes or goes.
pub fn Recount.note(edit self, dish: DishId, now: Time, change: Change) {
  if edit @logs.get(dish) is some(log) { log.changes.push((now, change)) }
}

// Works out a dish's estimates again from a count, as far as its log goes, and ends the log.
pub fn Recount.replace_guesses(
  edit self,
  edit batches: [Batch],
  dish: DishId,
  servings_per_100_guests: u16,
  spread: Spread,
  holding: Span,
) {
  claim rules.are_same_batches(batches, old batches)

  log = @logs.swap_remove(dish) else return

  // Like the kitchen's batches, these are kept in the order of their numbers.
  var pots = copy log.before
  for (time, change) in log.changes {
    match change {
      :finished(batch) => {
        if batch.finished_at() < time {
          stock.feed_counted(edit pots, dish, servings_per_100_guests, spread, holding, until: time)
          stock.mark_partly_served(edit pots, dish, time, holding)
        }

        pots.insert(position(pots, batch.id), batch)
      }
      :emptied(id) => {
        at = position(pots, id)

        // The guests that it fed mustn't be taken from the pots behind it.
        if is_expired(pots[at], time, holding) {
          stock.feed_counted(edit pots, dish, servings_per_100_guests, spread, holding, until: time)
        }

        stock.remove(edit pots, at, time, holding)
      }
      :poured(pour) => {
        stock.feed_counted(edit pots, dish, servings_per_100_guests, spread, holding, until: time)
        stock.pour(edit pots, position(pots, pour.from), position(pots, pour.into), time, holding)
      }
    }
  }

  for pot in pots {
    edit batch = batches[position(batches, pot.id)]
    if batch.stage is :ready(food) and pot.stage is :ready(estimate) {
      batch.stage = :ready(Food { ..estimate, finished_at: food.finished_at })
    }
  }
}

fn position(batches: [Batch], id: BatchId) -> Size {
  batches.partition_point(batch => batch.id < id)
}
