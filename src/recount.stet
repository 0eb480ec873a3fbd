// A late report, a pour or throwing out an expired pot has to guess how many guests have come since
// the last count. So the dish's pots are logged from then on, and the next count goes through the
// log again with the real number. An expired pot stays in the log, just as if it had been kept.

import ./batch { Batch, Food, position }
import ./change { Change }
import ./clock { Span }
import ./menu { DishId }
import ./pace { Spread }
import ./rules
import ./service { Service }
import ./stock

// One dish's finished batches. Like the kitchen's, they're kept in the order of their numbers.
type Log {
  // As they were before the first guess, and what has happened to them since.
  before: List<Batch>,
  changes: List<Change> = [],
  // As they are now, going by the guesses. This stands if a new opening time comes before a count.
  guessed: List<Batch>,
}

// Only a dish that has had a guess since the last count has a log.
pub type Recount { logs: Map<DishId, Log> }

pub fn Recount.new() -> Recount { Recount { logs: Map() } }

// Takes a guess at what the uncounted guests ate out of a dish's batches.
pub fn Recount.guess(edit self, edit batches: [Batch], service: Service) {
  claim rules.are_same_batches(batches, old batches)
  claim every at, before in old batches { before.dish == service.dish_id or batches[at] == before }
  claim every id: DishId {
    (now, holding) = (service.conditions.now, service.conditions.holding)
    rules.food_of(id, batches) <= rules.food_of(id, old batches)
      and rules.food_to_serve(id, batches, now, holding)
        <= rules.food_to_serve(id, old batches, now, holding)
  }

  @begin_log(service.dish_id, batches)
  edit log = @logs.get(service.dish_id) else panic("the log has just been begun")
  stock.feed_uncounted(edit log.guessed, service)
  stock.feed_uncounted(edit batches, service)
}

// Makes a change to the batches, and to its dish's log if there is one.
pub inline fn Recount.record(edit self, edit batches: List<Batch>, change: Change, holding: Span) {
  change.apply(edit batches, holding)
  if edit @logs.get(change.dish) is some(log) {
    change.apply(edit log.guessed, holding)
    log.changes.push(change)
  }
}

// Removes the expired batch at this position. It may have fed guests who haven't been counted yet,
// and they mustn't be taken from the pots behind it, either before the next count or by it.
pub fn Recount.throw_out(edit self, edit batches: List<Batch>, at: Size, service: Service) {
  // The count goes through the log, so that keeps the pot, and is never told that it went.
  @begin_log(service.dish_id, batches)

  // Until then, advice goes by the batches alone, so those need a guess in its place.
  stock.allow_for_expired(edit batches, service)
  _ = batches.remove(at)
}

// Ends a dish's log without a count, so that its guesses stand.
pub fn Recount.keep_guesses(edit self, edit batches: [Batch], dish: DishId) {
  if @logs.swap_remove(dish) is some(log) { copy_estimates(edit batches, dish, log.guessed) }
}

// Takes what a count's guests ate out of a dish's batches, in place of any guesses, and ends its
// log.
pub fn Recount.settle(
  edit self,
  edit batches: [Batch],
  dish: DishId,
  servings_per_100_guests: u16,
  spread: Spread,
  holding: Span,
) {
  claim rules.are_same_batches(batches, old batches)

  log = @logs.swap_remove(dish) else {
    stock.feed_counted(edit batches, dish, servings_per_100_guests, spread, holding)
    return
  }

  var pots = copy log.before
  for change in log.changes {
    if change.may_reorder() {
      stock.feed_counted(edit pots, dish, servings_per_100_guests, spread, holding, change.time)
    }

    change.apply(edit pots, holding)
  }

  stock.feed_counted(edit pots, dish, servings_per_100_guests, spread, holding)
  copy_estimates(edit batches, dish, pots)
}

fn Recount.begin_log(edit self, dish: DishId, batches: [Batch]) {
  if @logs.has(dish) { return }
  before = batches.filter(batch => batch.dish == dish and batch.stage is :ready(_))
  @logs[dish] = Log { before, guessed: before }
}

// `pots` has all of the dish's finished batches, and any expired ones that were thrown out.
fn copy_estimates(edit batches: [Batch], dish: DishId, pots: [Batch]) {
  claim rules.are_same_batches(batches, old batches)

  for edit batch in batches {
    if batch.dish == dish
        and batch.stage is :ready(food)
        and pots[position(pots, batch.id)].stage is :ready(estimate) {
      batch.stage = :ready(Food { ..estimate, finished_at: food.finished_at })
    }
  }
}
