// A late report, a pour or throwing out an expired pot has to guess how many guests have come since
// the last count. So the dish's pots are logged from then on, and the next count goes through the
// log again with the real number. An expired pot stays in the log, just as if it had been kept.

import ./batch { Batch, BatchId, Food }
import ./clock { Span, Time }
import ./menu { DishId }
import ./pace { Spread }
import ./rules
import ./service { Service }
import ./stock

pub type Change = finished(Batch) | emptied(BatchId) | poured(Pour)

pub data Pour { from: BatchId, into: BatchId }

// One dish's finished batches. Like the kitchen's, they're kept in the order of their numbers.
type Log {
  // As they were before the first guess, and what has happened to them since.
  before: List<Batch>,
  changes: List<(Time, Change)> = [],
  // As they are now, going by the guesses.
  guessed: List<Batch>,
}

// Only a dish that has had a guess since the last count has a log.
pub type Recount { logs: Map<DishId, Log> }

pub fn Recount.new() -> Recount { Recount { logs: Map() } }

// Call this before guessing at what a dish's guests ate.
pub fn Recount.begin(edit self, dish: DishId, batches: [Batch]) {
  if @logs.has(dish) { return }
  before = batches.filter(batch => batch.dish == dish and batch.stage is :ready(_))
  @logs[dish] = Log { before, guessed: before }
}

// Call this whenever a finished batch comes or goes, unless it's thrown out once it has expired.
pub fn Recount.note(edit self, dish: DishId, now: Time, change: Change, holding: Span) {
  edit log = @logs.get(dish) else return
  log.changes.push((now, change))
  apply(edit log.guessed, now, change, holding)
}

// Takes a guess at what the uncounted guests ate out of a dish's batches.
pub fn Recount.feed_uncounted(edit self, edit batches: [Batch], service: Service) {
  claim rules.are_same_batches(batches, old batches)
  claim every id: DishId {
    (now, holding) = (service.conditions.now, service.conditions.holding)
    rules.food_of(id, batches) <= rules.food_of(id, old batches)
      and rules.food_to_serve(id, batches, now, holding)
        <= rules.food_to_serve(id, old batches, now, holding)
  }

  @begin(service.dish_id, batches)
  edit log = @logs.get(service.dish_id) else panic("the log has just been begun")
  stock.feed_uncounted(edit log.guessed, service)
  stock.feed_uncounted(edit batches, service)
}

// Ends a dish's log without a count, so that its guesses stand.
pub fn Recount.keep_guesses(edit self, edit batches: [Batch], dish: DishId) {
  if @logs.swap_remove(dish) is some(log) { copy_estimates(edit batches, dish, log.guessed) }
}

// Takes what a count's guests ate out of a dish's batches, in place of any guesses, and ends its
// log.
pub fn Recount.feed_counted(
  edit self,
  edit batches: [Batch],
  dish: DishId,
  servings_per_100_guests: u16,
  spread: Spread,
  holding: Span,
) {
  claim rules.are_same_batches(batches, old batches)

  log = @logs.swap_remove(dish) else {
    stock.feed_counted(edit batches, dish, servings_per_100_guests, spread, holding)
    return
  }

  var pots = copy log.before
  for (time, change) in log.changes {
    if change is :poured(_) or (change is :finished(batch) and batch.finished_at() < time) {
      stock.feed_counted(edit pots, dish, servings_per_100_guests, spread, holding, until: time)
    }

    apply(edit pots, time, change, holding)
  }

  stock.feed_counted(edit pots, dish, servings_per_100_guests, spread, holding)
  copy_estimates(edit batches, dish, pots)
}

// For a late report or a pour, the estimates have to be up to `time` already.
fn apply(edit pots: List<Batch>, time: Time, change: Change, holding: Span) {
  match change {
    :finished(batch) => {
      if batch.finished_at() < time {
        stock.mark_partly_served(edit pots, batch.dish, time, holding)
      }

      pots.insert(position(pots, batch.id), batch)
    }
    :emptied(id) => stock.remove(edit pots, position(pots, id), time, holding)
    :poured(pour) =>
      stock.pour(edit pots, position(pots, pour.from), position(pots, pour.into), time, holding)
  }
}

// `pots` has all of the dish's finished batches, and any expired ones that were thrown out.
fn copy_estimates(edit batches: [Batch], dish: DishId, pots: [Batch]) {
  claim rules.are_same_batches(batches, old batches)

  for edit batch in batches {
    if batch.dish == dish
        and batch.stage is :ready(food)
        and pots[position(pots, batch.id)].stage is :ready(estimate) {
      batch.stage = :ready(Food { ..estimate, finished_at: food.finished_at })
    }
  }
}

fn position(batches: [Batch], id: BatchId) -> Size {
  batches.partition_point(batch => batch.id < id)
}
