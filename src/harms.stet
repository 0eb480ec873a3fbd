// What must never happen to the cooks or the guests. workload.stet restates how work is planned, so
// it could share a mistake with the code. The harms in `are_avoided` don't follow that plan. They
// go by how long the food lasts, the uncooked batches, the recipes and the kitchen's size, and only
// borrow workload.stet's terms for those. The proofs below are about the plan itself.

import ./batch { Batch }
import ./demand { Call }
import ./forecast { Hall }
import ./menu { BatchSize, Recipe }
import ./workload { Line, Setting, Work, making_time, recipe_for }

// **Nothing is cooked twice.** A new batch is only ever meant for after the finished and cooking
// food is gone. If that lasts until closing, the only work is a batch that's been begun, and that
// would be in time for a gap before a pot that's cooking.
pub spec fn is_beyond_the_food(work: Work, batches: [Batch], setting: Setting) -> Bool {
  is_beyond(work, forecast.food_lasts_until(batches, setting.id, setting.hall()), setting)
    or (work.batch is not none
      and work.spare_seconds >= 0
      and forecast.runs_out_at(batches, setting.id, setting.hall()) is not none)
}

spec fn is_beyond(work: Work, gone_at: Int, setting: Setting) -> Bool {
  ready = setting.conditions.now + making_time(recipe_for(work.size, setting.dish))
  gone_at < setting.conditions.hours.closes_at
    and (work.batch is not none or ready + work.spare_seconds >= gone_at)
}

// **No dish is forgotten.** This one has nothing soaking, being prepared or waiting to be cooked.
// A new batch of either size would be ready before closing, with at most the margin to spare.
pub spec fn is_running_out(batches: [Batch], setting: Setting) -> Bool {
  conditions = setting.conditions
  gone_at = forecast.food_lasts_until(batches, setting.id, setting.hall())
  (full, half) = (making_time(setting.dish.full), making_time(setting.dish.half))
  workload.uncooked(batches, setting.id).size == 0
    and gone_at <= conditions.now + min(full, half) + conditions.margin
    and max(gone_at, conditions.now + max(full, half)) < conditions.hours.closes_at
}

// **Nobody waits for food that can't come.** The kitchen is too small to finish any of this dish's
// uncooked batches. It could make a new one of some size before closing, and neither size has more
// than the margin to spare.
pub spec fn needs_new_batch(batches: [Batch], setting: Setting) -> Bool {
  conditions = setting.conditions
  gone_at = forecast.food_lasts_until(batches, setting.id, setting.hall())
  (full, half) = (setting.dish.full, setting.dish.half)
  (every batch in workload.uncooked(batches, setting.id) { is_beyond_the_kitchen(batch, setting) })
    and gone_at <= conditions.now + min(making_time(full), making_time(half)) + conditions.margin
    and gone_at < conditions.hours.closes_at
    and (could_be_served(full, setting) or could_be_served(half, setting))
}

// **Nor do they wait for want of volunteers.** The kitchen has the burners for this size alone, and
// for none of the dish's uncooked batches. It would be ready before closing, and is due.
spec fn needs_size(size: BatchSize, batches: [Batch], setting: Setting) -> Bool {
  conditions = setting.conditions
  gone_at = forecast.food_lasts_until(batches, setting.id, setting.hall())
  (recipe, burners) = (recipe_for(size, setting.dish), setting.total.burners)
  ready = conditions.now + making_time(recipe)
  recipe.burners <= burners < max(setting.dish.full.burners, setting.dish.half.burners)
    and (every batch in workload.uncooked(batches, setting.id) { batch.recipe.burners > burners })
    and gone_at <= ready + conditions.margin
    and max(gone_at, ready) < conditions.hours.closes_at
}

spec fn lists_size_if_needed(
  size: BatchSize,
  listed: [Call],
  batches: [Batch],
  setting: Setting,
) -> Bool {
  not needs_size(size, batches, setting) or any call in listed {
    call.dish == setting.id and call.batch is none and call.size == size
  }
}

// **Nor do they go without while food stands uncooked.** The batch's next step is due, and the
// kitchen could finish it by the time that its dish is shown to run out, whatever is cooking.
spec fn is_due_to_cover(batch: Batch, batches: [Batch], setting: Setting) -> Bool {
  out_at = forecast.runs_out_at(batches, setting.id, setting.hall()) else return false
  ready = forecast.ready_at(batch, setting.conditions.now)
  workload.is_idle(batch, setting.conditions.now)
    and not is_beyond_the_kitchen(batch, setting)
    and ready <= out_at <= ready + setting.conditions.margin
}

spec fn lists_soonest_if_due(listed: [Call], batches: [Batch], setting: Setting) -> Bool {
  soonest = workload.uncooked(batches, setting.id).first() else return true
  not is_due_to_cover(soonest, batches, setting)
    or any call in listed { call.batch == soonest.id and call.spare_seconds >= 0 }
}

spec fn could_be_served(recipe: Recipe, setting: Setting) -> Bool {
  has_room_for(recipe, setting)
    and setting.conditions.now + making_time(recipe) < setting.conditions.hours.closes_at
}

spec fn is_beyond_the_kitchen(batch: Batch, setting: Setting) -> Bool {
  if batch.stage is :soaking(_) { return not has_room_for(batch.recipe, setting) }
  batch.recipe.burners > setting.total.burners or batch.recipe.cook_hands > setting.total.hands
}

spec fn has_room_for(recipe: Recipe, setting: Setting) -> Bool {
  recipe.burners <= setting.total.burners
    and recipe.cook_hands <= setting.total.hands
    and (recipe.prepare_minutes == 0 or recipe.prepare_hands <= setting.total.hands)
}

spec fn is_new_batch(call: Call, setting: Setting) -> Bool {
  call.dish == setting.id
    and call.batch is none
    and could_be_served(recipe_for(call.size, setting.dish), setting)
}

pub spec fn are_avoided(listed: [Call], batches: [Batch], setting: Setting) -> Bool {
  (every call in listed {
    if call.dish == setting.id { is_beyond_the_food(workload.work_of(call), batches, setting) }
  })
    and (not is_running_out(batches, setting) or any call in listed { call.dish == setting.id })
    and (not needs_new_batch(batches, setting)
      or any call in listed { is_new_batch(call, setting) })
    and lists_size_if_needed(:full, listed, batches, setting)
    and lists_size_if_needed(:half, listed, batches, setting)
    and lists_soonest_if_due(listed, batches, setting)
}

// **A batch that was called for counts.** Whichever size is called, the kitchen doesn't give up on
// it as soon as it's begun, and call for another in its place.
pub proof fn called_batch_counts(batch: Batch, line: Line, setting: Setting) {
  require batch.recipe == recipe_for(workload.right_size(line, setting), setting.dish)
  require setting.conditions.now + making_time(batch.recipe) < setting.conditions.hours.closes_at
  claim not workload.is_stuck(batch, setting)
}

pub proof fn right_work_avoids_them(
  listed: [Call],
  batches: [Batch],
  free_pots: Int,
  setting: Setting,
) {
  spec needed = workload.needed(batches, free_pots, setting)

  require free_pots >= 0
  require every work: Work {
    if work.dish == setting.id {
      workload.is_rightly_listed(work, listed, needed.count_of(work), setting.conditions.margin)
    }
  }

  claim are_avoided(listed, batches, setting)

  hall = setting.hall()
  food = forecast.food_lasts_until(batches, setting.id, hall)
  started = workload.uncooked(batches, setting.id)
  begun = workload.with_started(workload.line_of(batches, setting.id, hall), started, setting)
  line = workload.with_pots(begun, none, hall)
  started_work_is_right(batches, started, setting)
  no_pot_is_lost(begun, none, hall)
  new_work_is_beyond(food, line, free_pots + 1, setting)
  prove every call in listed {
    if call.dish == setting.id { needed.has(workload.work_of(call)) }
  }

  if is_running_out(batches, setting) { prove workload.times_listed(needed[0], listed) > 0 }

  prove lists_soonest_if_due(listed, batches, setting) by {
    if started.size > 0 and is_due_to_cover(started[0], batches, setting) {
      prove workload.times_listed(needed[0], listed) > 0
    }
  }

  if needs_new_batch(batches, setting) {
    prove every batch in started { workload.is_stuck(batch, setting) }
    prove could_be_served(
      recipe_for(workload.right_size(line, setting), setting.dish),
      setting,
    ) by {
      unfold workload.right_size(line, setting)
    }

    first = workload.new_work(line, free_pots + 1, setting)[0]
    prove workload.times_listed(first, listed) > 0
  }

  size: BatchSize = if setting.dish.full.burners <= setting.total.burners { :full } else { :half }
  if needs_size(size, batches, setting) {
    prove every batch in started { workload.is_stuck(batch, setting) }
    prove workload.right_size(line, setting) == size by {
      unfold workload.right_size(line, setting)
    }

    prove workload.times_listed(workload.new_work(line, free_pots + 1, setting)[0], listed) > 0
  }
}

// When the line's food is gone, along with the pots that are still to follow it.
spec fn end_of(line: Line, hall: Hall) -> Int {
  forecast.with_cooking(line.lasts, line.cooking, hall)
}

spec fn first_out(line: Line, hall: Hall) -> Int {
  forecast.first_gap(line.lasts, line.cooking, hall) else end_of(line, hall)
}

// The pots only stop at a gap that the stand-in is in time for, and the rest still count.
proof fn no_pot_is_lost(line: Line, stand_in: Int?, hall: Hall) {
  spec after = workload.with_pots(line, stand_in, hall)

  decreases line.cooking.size

  claim end_of(after, hall) == end_of(line, hall)
  claim line.lasts <= first_out(line, hall) <= after.lasts
  claim after.lasts == end_of(line, hall) or (stand_in is some(ready) and ready <= after.lasts)
  claim if stand_in is some(ready) and ready <= first_out(line, hall) {
    after.lasts == first_out(line, hall)
  }

  if line.cooking.first() is some(pot) {
    forecast.first_pot_goes_first(line.lasts, line.cooking, hall)
    rest = Line { ..line, cooking: line.cooking[1..] }
    no_pot_is_lost(workload.with_cooking_pot(rest, pot, hall), stand_in, hall)
  }
}

proof fn started_work_is_right(batches: [Batch], started: [Batch], setting: Setting) {
  spec hall = setting.hall()
  spec food = workload.line_of(batches, setting.id, hall)
  spec line = workload.with_started(food, started, setting)
  spec all_work = workload.started_work(food, started, setting)

  claim end_of(line, hall) >= end_of(food, hall)
  claim if (every batch in started { workload.is_stuck(batch, setting) }) {
    end_of(line, hall) == end_of(food, hall)
  }

  claim if started.size > 0 { line.lasts >= first_out(food, hall) }
  claim every work in all_work {
    work.dish == setting.id and is_beyond_the_food(work, batches, setting)
  }

  claim if started.size > 0 and is_due_to_cover(started[0], batches, setting) {
    all_work.first() is some(work)
      and work.batch == started[0].id
      and 0 <= work.spare_seconds <= setting.conditions.margin
  }

  if started.last() is some(last) {
    started_work_is_right(batches, started[..started.size - 1], setting)
    before = workload.with_started(food, started[..started.size - 1], setting)
    no_pot_is_lost(before, none, hall)
    no_pot_is_lost(before, forecast.ready_at(last, setting.conditions.now), hall)
    ahead = workload.ahead_of(last, before, setting)
    forecast.pots_end_no_later(ahead.cooking, ahead.lasts, hall, line.lasts, hall)
  }
}

proof fn new_work_is_beyond(food: Int, line: Line, count: Int, setting: Setting) {
  require line.lasts >= food
  claim every work in workload.new_work(line, count, setting) { is_beyond(work, food, setting) }

  if count > 0 {
    recipe = recipe_for(workload.right_size(line, setting), setting.dish)
    new_work_is_beyond(food, workload.with_new(line, recipe, setting.hall()), count - 1, setting)
  }
}
