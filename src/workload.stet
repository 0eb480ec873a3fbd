// The work that the food leaves to be done, and each piece's time to spare, as the claims use them.
// Like rules.stet, this calls none of the library's code.

import ./arrivals
import ./batch { Batch }
import ./demand { Call }
import ./forecast { Hall, eaten_at, on_hand_until, ready_at, with_pot }
import ./menu { BatchSize, Dish, Recipe }
import ./resources { Resources }
import ./service { Conditions }

// A batch that could take a step now. `batch` is none for a new one.
pub spec data Work { dish: Int, batch: Int?, size: BatchSize, spare_seconds: Int }

// All that one dish's work depends on, besides its batches.
pub spec data Setting { id: Int, dish: Dish, conditions: Conditions, total: Resources }

pub spec fn Setting.hall(self) -> Hall {
  Hall { conditions: @conditions, appetite: @dish.servings_per_100_guests }
}

pub spec fn work_of(call: Call) -> Work {
  Work { dish: call.dish, batch: call.batch, size: call.size, spare_seconds: call.spare_seconds }
}

pub spec fn times_listed(work: Work, calls: [Call]) -> Int {
  calls.count(call => work_of(call) == work)
}

// Work is never listed more often than it's needed, and just that often once it's within the
// margin.
pub spec fn is_rightly_listed(work: Work, calls: [Call], times_needed: Int, margin: Int) -> Bool {
  times_listed(work, calls) <= times_needed
    and (work.spare_seconds > margin or times_listed(work, calls) == times_needed)
}

// The finished and cooking food is eaten first, then the batches that have been started, and then
// new ones, up to the first that has no pot. But a started batch may stand in for a pot that will
// be too late. Each is needed when all that's ahead of it is gone.
pub spec fn needed(batches: [Batch], free_pots: Int, setting: Setting) -> [Work] {
  food = line_of(batches, setting.id, setting.hall())
  started = uncooked(batches, setting.id)
  all_begun = with_pots(with_started(food, started, setting), none, setting.hall())
  started_work(food, started, setting) + new_work(all_begun, free_pots + 1, setting)
}

// How long the batches so far last, and the cooking pots that are still to follow them.
// `next_start` is the latest that any of them has to be begun, and no earlier than now.
// `gap_ends` is when the last one that's too late is ready.
pub spec data Line { lasts: Int, cooking: List<Batch>, next_start: Int, gap_ends: Int }

pub spec fn line_of(batches: [Batch], dish: Int, hall: Hall) -> Line {
  Line {
    lasts: on_hand_until(batches, dish, hall),
    cooking: forecast.cooking(batches, dish),
    next_start: hall.conditions.now,
    gap_ends: hall.conditions.now,
  }
}

// ---- Pots that are cooking ----

// They follow in turn, up to a gap that a batch which is ready at `stand_in` would be in time for.
pub spec fn with_pots(line: Line, stand_in: Int?, hall: Hall) -> Line {
  decreases line.cooking.size
  claim result.lasts >= line.lasts and result.next_start >= line.next_start

  pot = line.cooking.first() else return line
  done = ready_at(pot, hall.conditions.now)
  if stand_in is some(ready) and ready <= line.lasts < max(done, hall.conditions.now + 1) {
    return line
  }

  rest = Line { ..line, cooking: line.cooking[1..] }
  with_pots(with_cooking_pot(rest, pot, hall), stand_in, hall)
}

pub spec fn with_cooking_pot(line: Line, pot: Batch, hall: Hall) -> Line {
  with_food(after_begun(line, pot, hall), pot.recipe, ready_at(pot, hall.conditions.now), hall)
}

// ---- Batches that have been started ----

pub spec fn uncooked(batches: [Batch], dish: Int) -> [Batch] {
  batches.filter(
    batch => batch.dish == dish and batch.stage is :soaking(_) | :preparing(_) | :prepared
  )
}

pub spec fn started_work(line: Line, batches: [Batch], setting: Setting) -> [Work] {
  last = batches.last() else return []
  earlier = started_work(line, batches[..batches.size - 1], setting)
  ahead = ahead_of(last, with_started(line, batches[..batches.size - 1], setting), setting).lasts
  ready = ready_at(last, setting.conditions.now)
  if is_too_late(ahead, ready, setting) or not is_idle(last, setting.conditions.now) {
    return earlier
  }

  earlier
    + [Work { dish: setting.id, batch: last.id, size: last.size, spare_seconds: ahead - ready }]
}

pub spec fn with_started(line: Line, batches: [Batch], setting: Setting) -> Line {
  claim result.lasts >= line.lasts and result.next_start >= line.next_start

  last = batches.last() else return line
  ahead = ahead_of(last, with_started(line, batches[..batches.size - 1], setting), setting)
  ready = ready_at(last, setting.conditions.now)
  if is_too_late(ahead.lasts, ready, setting) or is_stuck(last, setting) { return ahead }
  with_begun(ahead, last, setting.hall())
}

pub spec fn with_begun(line: Line, batch: Batch, hall: Hall) -> Line {
  ready = ready_at(batch, hall.conditions.now)
  with_uncooked(after_begun(line, batch, hall), batch.recipe, ready, hall)
}

// Only a batch that the kitchen could finish stands in for a pot.
pub spec fn ahead_of(batch: Batch, line: Line, setting: Setting) -> Line {
  ready = ready_at(batch, setting.conditions.now)
  with_pots(line, if can_go_on(batch, setting.total) { ready } else { none }, setting.hall())
}

spec fn can_go_on(batch: Batch, total: Resources) -> Bool {
  can_cook(batch.recipe, total)
    and (batch.stage is not :soaking(_) or can_prepare(batch.recipe, total))
}

pub spec fn is_idle(batch: Batch, now: Int) -> Bool {
  batch.stage is :prepared
    or (batch.stage is :soaking(began) and now - began >= Int(batch.recipe.soak_minutes) * 60)
}

// The kitchen is too small for a step that the batch has yet to begin, and could make the other
// size before closing. If it's burners that the batch lacks, the other size only has to have those.
pub spec fn is_stuck(batch: Batch, setting: Setting) -> Bool {
  if not has_burners(batch.recipe, setting) {
    return has_burners(setting.dish.half, setting) or has_burners(setting.dish.full, setting)
  }

  not can_go_on(batch, setting.total)
    and (can_be_served(setting.dish.half, setting) or can_be_served(setting.dish.full, setting))
}

// ---- New batches ----

pub spec fn new_work(line: Line, count: Int, setting: Setting) -> [Work] {
  if count <= 0 { return [] }
  size = right_size(line, setting)
  recipe = recipe_for(size, setting.dish)
  ready = setting.conditions.now + making_time(recipe)
  if is_too_late(line.lasts, ready, setting) { return [] }
  [Work { dish: setting.id, batch: none, size, spare_seconds: line.lasts - ready }]
    + new_work(with_new(line, recipe, setting.hall()), count - 1, setting)
}

pub spec fn with_new(line: Line, recipe: Recipe, hall: Hall) -> Line {
  ready = hall.conditions.now + making_time(recipe)
  with_uncooked(after_start(line, line.lasts - making_time(recipe)), recipe, ready, hall)
}

pub spec fn right_size(line: Line, setting: Setting) -> BatchSize {
  opaque

  conditions = setting.conditions
  usual = usual_size(line.lasts, setting)
  flow = setting.hall().flow()
  booked = arrivals.due_between(
    conditions.hours.opens_at, conditions.hours.closes_at, flow.crowds, flow.hours,
  )
  if booked <= 0 or keeps_its_turn(recipe_for(usual, setting.dish), line, setting.hall()) {
    return usual
  }

  other: BatchSize = if usual is :half { :full } else { :half }
  recipe = recipe_for(other, setting.dish)
  if not has_burners(recipe, setting) { return usual }
  if can_make(recipe_for(usual, setting.dish), setting.total)
      and not can_make(recipe, setting.total) {
    return usual
  }

  if keeps_its_turn(recipe, line, setting.hall()) { other } else { usual }
}

// It's in time, isn't due before a batch that's ahead, and won't be gone before a late one is
// ready.
spec fn keeps_its_turn(recipe: Recipe, line: Line, hall: Hall) -> Bool {
  done = max(hall.conditions.now + making_time(recipe), line.lasts - hall.conditions.margin)
  line.next_start + making_time(recipe) <= line.lasts
    and (done >= line.gap_ends or eaten_at(Int(recipe.servings) * 100, done, hall) > line.gap_ends)
}

spec fn usual_size(lasts: Int, setting: Setting) -> BatchSize {
  conditions = setting.conditions
  (full, half) = (setting.dish.full, setting.dish.half)
  if has_burners(full, setting) != has_burners(half, setting) {
    return if has_burners(full, setting) { :full } else { :half }
  }

  if can_be_served(full, setting) {
    if not can_make(half, setting.total) { return :full }
    if conditions.now + making_time(half) >= conditions.hours.closes_at { return :full }
  }

  from = max(lasts, conditions.now + making_time(full))
  if eaten_at(Int(half.servings) * 100, from, setting.hall()) >= conditions.hours.closes_at {
    return :half
  }

  if eaten_at(Int(full.servings) * 100, from, setting.hall()) + conditions.margin
      > from + conditions.holding {
    return :half
  }

  if can_make(half, setting.total) and not can_make(full, setting.total) { :half } else { :full }
}

// ---- Any batch ----

// It isn't finished until the margin before it's needed.
spec fn with_uncooked(line: Line, recipe: Recipe, ready: Int, hall: Hall) -> Line {
  with_food(line, recipe, max(ready, line.lasts - hall.conditions.margin), hall)
}

spec fn with_food(line: Line, recipe: Recipe, done: Int, hall: Hall) -> Line {
  Line {
    ..line,
    lasts: with_pot(line.lasts, Int(recipe.servings) * 100, done, done, hall),
    gap_ends: if line.lasts < done { done } else { line.gap_ends },
  }
}

// One that was begun with more than the margin to spare counts as having had just the margin.
spec fn after_begun(line: Line, batch: Batch, hall: Hall) -> Line {
  needed_at = min(line.lasts, ready_at(batch, hall.conditions.now) + hall.conditions.margin)
  after_start(line, needed_at - making_time(batch.recipe))
}

spec fn after_start(line: Line, start_by: Int) -> Line {
  Line { ..line, next_start: max(line.next_start, start_by) }
}

pub spec fn is_too_late(needed_at: Int, ready: Int, setting: Setting) -> Bool {
  needed_at >= setting.conditions.hours.closes_at or ready >= setting.conditions.hours.closes_at
}

pub spec fn recipe_for(size: BatchSize, dish: Dish) -> Recipe {
  if size is :full { dish.full } else { dish.half }
}

pub spec fn making_time(recipe: Recipe) -> Int {
  (Int(recipe.soak_minutes) + recipe.prepare_minutes + recipe.cook_minutes) * 60
}

spec fn has_burners(recipe: Recipe, setting: Setting) -> Bool {
  recipe.burners <= setting.total.burners
}

spec fn can_prepare(recipe: Recipe, total: Resources) -> Bool {
  recipe.prepare_minutes == 0 or recipe.prepare_hands <= total.hands
}

spec fn can_cook(recipe: Recipe, total: Resources) -> Bool {
  recipe.cook_hands <= total.hands and recipe.burners <= total.burners
}

spec fn can_make(recipe: Recipe, total: Resources) -> Bool {
  can_prepare(recipe, total) and can_cook(recipe, total)
}

spec fn can_be_served(recipe: Recipe, setting: Setting) -> Bool {
  can_make(recipe, setting.total)
    and setting.conditions.now + making_time(recipe) < setting.conditions.hours.closes_at
}
