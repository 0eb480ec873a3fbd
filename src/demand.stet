// Finds the work that's due for one dish, before looking at what's free to do it with.

import ./batch { Batch, BatchId, fresh_amount }
import ./menu { BatchSize, Dish, DishId, Recipe, Step }
import ./resources { Resources }
import ./supply { Conditions, Supply }

// One step that the cooks should begin.
pub data Call {
  dish: DishId,
  // The batch to move on, or none to start a new one.
  batch: BatchId?,
  step: Step,
  size: BatchSize,
  // How long it could wait and still be ready when the food ahead of it runs out. This is
  // negative if it's late already.
  spare_seconds: Int,
  needs: Resources,
}

// Returns the steps that are due, first for batches that have a pot, and then for new ones. A rush
// can need any number of those, so they stop at the first that there's no pot for.
pub fn due_calls(
  id: DishId,
  dish: Dish,
  batches: [Batch],
  conditions: Conditions,
  total: Resources,
  free_pots: u16,
) -> List<Call> {
  now = conditions.now
  var supply = Supply(batches, id, dish.servings_per_100_guests, conditions)
  var calls = List<Call>()

  uncooked = batches.filter(
    batch => batch.dish == id and batch.stage is :soaking(_) | :preparing(_) | :prepared
  )
  for batch in uncooked.sorted_by(batch => batch.earliest_ready(now)) {
    ready_at = batch.earliest_ready(now)
    if batch.next_step(now) is some(step) and is_due(supply.lasts_until, ready_at, conditions) {
      calls.push(Call {
        dish: id,
        batch: batch.id,
        step,
        size: batch.size,
        spare_seconds: supply.lasts_until - ready_at,
        needs: batch.recipe.needs(step),
      })
    }

    // If it isn't needed yet, it will wait uncooked, and so its holding time won't start.
    supply.add(fresh_amount(batch.recipe), max(ready_at, supply.lasts_until - conditions.margin))
  }

  for _ in 0..=Int(free_pots) {
    size = choose_size(dish, supply, conditions, total)
    recipe = dish.recipe(size)
    ready_at = Int(now) + recipe.total_duration()
    if not is_due(supply.lasts_until, ready_at, conditions) { break }

    step = recipe.first_step()
    calls.push(Call {
      dish: id,
      batch: none,
      step,
      size,
      spare_seconds: supply.lasts_until - ready_at,
      needs: Resources { ..recipe.needs(step), pots: 1 },
    })

    supply.add(fresh_amount(recipe), ready_at)
  }

  calls
}

// Work is due once it has no more than the margin to spare, unless nobody would eat it.
fn is_due(needed_at: Int, ready_at: Int, conditions: Conditions) -> Bool {
  needed_at - ready_at <= conditions.margin and max(needed_at, ready_at) < conditions.closes_at
}

// A batch is full unless that would be wasted, or the kitchen can only manage a half.
fn choose_size(dish: Dish, supply: Supply, conditions: Conditions, total: Resources) -> BatchSize {
  served_from = max(supply.lasts_until, Int(conditions.now) + dish.half.total_duration())
  half_is_enough = served_from + supply.eating_time(fresh_amount(dish.half)) >= conditions.closes_at
  full_would_expire =
    supply.eating_time(fresh_amount(dish.full)) > conditions.holding - conditions.margin
  only_half_fits = can_make(dish.half, total) and not can_make(dish.full, total)
  if half_is_enough or full_would_expire or only_half_fits { :half } else { :full }
}

fn can_make(recipe: Recipe, total: Resources) -> Bool {
  total.covers(recipe.needs(:cook))
    and (recipe.prepare_minutes == 0 or total.covers(recipe.needs(:prepare)))
}
