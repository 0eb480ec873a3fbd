// The work that the food leaves to be done, and each piece's time to spare, as the claims use them.
// Like rules.stet, this calls none of the library's code.

import ./batch { Batch }
import ./demand { Call }
import ./forecast { Hall, eaten_at, food_lasts_until, ready_at, with_pot }
import ./menu { BatchSize, Dish, Recipe }
import ./resources { Resources }
import ./supply { Conditions }

// A batch that could take a step now. `batch` is none for a new one.
pub spec data Work { dish: Int, batch: Int?, size: BatchSize, spare_seconds: Int }

// All that one dish's work depends on, besides its batches.
pub spec data Setting { id: Int, dish: Dish, conditions: Conditions, total: Resources }

pub spec fn Setting.hall(self) -> Hall {
  Hall { conditions: @conditions, appetite: @dish.servings_per_100_guests }
}

pub spec fn work_of(call: Call) -> Work {
  Work { dish: call.dish, batch: call.batch, size: call.size, spare_seconds: call.spare_seconds }
}

pub spec fn times_listed(work: Work, calls: [Call]) -> Int {
  calls.count(call => work_of(call) == work)
}

// Work is never listed more often than it's needed, and just that often once it's within the
// margin.
pub spec fn is_rightly_listed(work: Work, calls: [Call], times_needed: Int, margin: Int) -> Bool {
  times_listed(work, calls) <= times_needed
    and (work.spare_seconds > margin or times_listed(work, calls) == times_needed)
}

// The finished and cooking food is eaten first, then the batches that have been started, and then
// new ones, up to the first that has no pot. Each is needed when all that's ahead of it is gone.
pub spec fn needed(batches: [Batch], free_pots: Int, setting: Setting) -> [Work] {
  food = food_lasts_until(batches, setting.id, setting.hall())
  started = uncooked(batches, setting.id)
  started_work(food, started, setting)
    + new_work(with_started(food, started, setting), free_pots + 1, setting)
}

// ---- Batches that have been started ----

pub spec fn uncooked(batches: [Batch], dish: Int) -> [Batch] {
  batches.filter(
    batch => batch.dish == dish and batch.stage is :soaking(_) | :preparing(_) | :prepared
  )
}

pub spec fn started_work(lasts: Int, batches: [Batch], setting: Setting) -> [Work] {
  last = batches.last() else return []
  earlier = started_work(lasts, batches[..batches.size - 1], setting)
  ahead = with_started(lasts, batches[..batches.size - 1], setting)
  ready = ready_at(last, setting.conditions.now)
  if is_too_late(ahead, ready, setting) or not is_idle(last, setting.conditions.now) {
    return earlier
  }

  earlier
    + [Work { dish: setting.id, batch: last.id, size: last.size, spare_seconds: ahead - ready }]
}

pub spec fn with_started(lasts: Int, batches: [Batch], setting: Setting) -> Int {
  claim result >= lasts

  last = batches.last() else return lasts
  ahead = with_started(lasts, batches[..batches.size - 1], setting)
  ready = ready_at(last, setting.conditions.now)
  if is_too_late(ahead, ready, setting) or is_stuck(last, setting) { return ahead }
  with_uncooked(ahead, last.recipe, ready, setting)
}

pub spec fn is_idle(batch: Batch, now: Int) -> Bool {
  batch.stage is :prepared
    or (batch.stage is :soaking(began) and now - began >= Int(batch.recipe.soak_minutes) * 60)
}

// The kitchen is too small for a step that the batch has yet to begin, and could make the other
// size in its place. If it's burners that the batch lacks, the other size only has to have those.
pub spec fn is_stuck(batch: Batch, setting: Setting) -> Bool {
  if not has_burners(batch.recipe, setting) {
    return has_burners(setting.dish.half, setting) or has_burners(setting.dish.full, setting)
  }

  can_go_on = can_cook(batch.recipe, setting.total)
    and (batch.stage is not :soaking(_) or can_prepare(batch.recipe, setting.total))
  not can_go_on
    and (can_make(setting.dish.half, setting.total) or can_make(setting.dish.full, setting.total))
}

// ---- New batches ----

pub spec fn new_work(lasts: Int, count: Int, setting: Setting) -> [Work] {
  if count <= 0 { return [] }
  size = right_size(lasts, setting)
  recipe = recipe_for(size, setting.dish)
  ready = setting.conditions.now + making_time(recipe)
  if is_too_late(lasts, ready, setting) { return [] }
  [Work { dish: setting.id, batch: none, size, spare_seconds: lasts - ready }]
    + new_work(with_uncooked(lasts, recipe, ready, setting), count - 1, setting)
}

pub spec fn right_size(lasts: Int, setting: Setting) -> BatchSize {
  opaque

  conditions = setting.conditions
  (full, half) = (setting.dish.full, setting.dish.half)
  if has_burners(full, setting) != has_burners(half, setting) {
    return if has_burners(full, setting) { :full } else { :half }
  }

  if can_make(full, setting.total) and conditions.now + making_time(full) < conditions.closes_at {
    if not can_make(half, setting.total) { return :full }
    if conditions.now + making_time(half) >= conditions.closes_at { return :full }
  }

  from = max(lasts, conditions.now + making_time(full))
  if eaten_at(Int(half.servings) * 100, from, setting.hall()) >= conditions.closes_at {
    return :half
  }

  if eaten_at(Int(full.servings) * 100, from, setting.hall()) + conditions.margin
      > from + conditions.holding {
    return :half
  }

  if can_make(half, setting.total) and not can_make(full, setting.total) { :half } else { :full }
}

// ---- Any batch ----

// It isn't finished until the margin before it's needed.
pub spec fn with_uncooked(lasts: Int, recipe: Recipe, ready: Int, setting: Setting) -> Int {
  done = max(ready, lasts - setting.conditions.margin)
  with_pot(lasts, Int(recipe.servings) * 100, done, done, setting.hall())
}

pub spec fn is_too_late(needed_at: Int, ready: Int, setting: Setting) -> Bool {
  needed_at >= setting.conditions.closes_at or ready >= setting.conditions.closes_at
}

pub spec fn recipe_for(size: BatchSize, dish: Dish) -> Recipe {
  if size is :full { dish.full } else { dish.half }
}

pub spec fn making_time(recipe: Recipe) -> Int {
  (Int(recipe.soak_minutes) + recipe.prepare_minutes + recipe.cook_minutes) * 60
}

spec fn has_burners(recipe: Recipe, setting: Setting) -> Bool {
  recipe.burners <= setting.total.burners
}

spec fn can_prepare(recipe: Recipe, total: Resources) -> Bool {
  recipe.prepare_minutes == 0 or recipe.prepare_hands <= total.hands
}

spec fn can_cook(recipe: Recipe, total: Resources) -> Bool {
  recipe.cook_hands <= total.hands and recipe.burners <= total.burners
}

spec fn can_make(recipe: Recipe, total: Resources) -> Bool {
  can_prepare(recipe, total) and can_cook(recipe, total)
}
