// The kitchen's rules, as the claims use them. They're written from the spec and call none of the
// library's code, so that one slip can't change both.

import ./batch { Batch, BatchId, Stage }
import ./demand { Call }
import ./dispatch { Waiting }
import ./menu { Dish, Recipe, Step }
import ./resources { Resources }

pub type Thing = burners | pots | hands

pub spec fn amount(resources: Resources, thing: Thing) -> Int {
  match thing {
    :burners => resources.burners
    :pots => resources.pots
    :hands => resources.hands
  }
}

pub spec fn taken(calls: [Call], thing: Thing) -> Int {
  calls.sum(call => amount(call.needs, thing))
}

// The most that may be kept back for waiting work.
pub spec fn wanted(queue: [Waiting], total: Resources, thing: Thing) -> Int {
  queue.sum(waiting => if is_kept_for(waiting, total, thing) {
    amount(waiting.call.needs, thing)
  } else {
    0
  })
}

pub spec fn burners_in_use(batches: [Batch]) -> Int {
  batches.sum(batch => if batch.stage is :cooking(_) { Int(batch.recipe.burners) } else { 0 })
}

pub spec fn hands_in_use(batches: [Batch]) -> Int {
  batches.sum(batch => match batch.stage {
    :preparing(_) => Int(batch.recipe.prepare_hands)
    :cooking(_) => Int(batch.recipe.cook_hands)
    :soaking(_) | :prepared | :ready(_) => 0
  })
}

pub spec fn is_left_free(free: Resources, batches: [Batch], total: Resources) -> Bool {
  free.burners == max(total.burners - burners_in_use(batches), 0)
    and free.pots == max(total.pots - batches.size, 0)
    and free.hands == max(total.hands - hands_in_use(batches), 0)
}

spec fn needs_match(call: Call, recipe: Recipe) -> Bool {
  call.burners_to_cook == recipe.burners and match call.step {
    :soak => call.needs.burners == 0 and call.needs.hands == 0
    :prepare => call.needs.burners == 0 and call.needs.hands == recipe.prepare_hands
    :cook => call.needs.burners == recipe.burners and call.needs.hands == recipe.cook_hands
  }
}

// A call asks for all that its recipe takes, and for a pot if it starts a new batch.
pub spec fn has_right_needs(call: Call, dish: Dish, batches: [Batch]) -> Bool {
  match call.batch {
    none => call.needs.pots == 1
      and needs_match(call, if call.size is :full { dish.full } else { dish.half })
    some(id) => call.needs.pots == 0
      and any batch in batches { batch.id == id and needs_match(call, batch.recipe) }
  }
}

pub spec fn states_its_needs(call: Call, dishes: [Dish], batches: [Batch]) -> Bool {
  0 <= call.dish < dishes.size and has_right_needs(call, dishes[call.dish], batches)
}

// A new batch begins at its recipe's first step. Any other has to be done with the step before.
pub spec fn can_be_taken(call: Call, dish: Dish, batches: [Batch], now: Int) -> Bool {
  match call.batch {
    none => {
      recipe = if call.size is :full { dish.full } else { dish.half }
      if recipe.soak_minutes > 0 { call.step is :soak } else { follows_soaking(call.step, recipe) }
    }
    some(id) => any batch in batches {
      batch.id == id
        and batch.dish == call.dish
        and batch.size == call.size
        and is_next_step(call.step, batch, now)
    }
  }
}

spec fn is_next_step(step: Step, batch: Batch, now: Int) -> Bool {
  match batch.stage {
    :soaking(began) =>
      now - began >= Int(batch.recipe.soak_minutes) * 60 and follows_soaking(step, batch.recipe)
    :prepared => step is :cook
    :preparing(_) | :cooking(_) | :ready(_) => false
  }
}

spec fn follows_soaking(step: Step, recipe: Recipe) -> Bool {
  if recipe.prepare_minutes > 0 { step is :prepare } else { step is :cook }
}

// The whole kitchen has the burners to cook the call's batch.
pub spec fn can_be_cooked(call: Call, dish: Dish, batches: [Batch], total: Resources) -> Bool {
  match call.batch {
    none => (if call.size is :full { dish.full } else { dish.half }).burners <= total.burners
    some(id) => any batch in batches { batch.id == id and batch.recipe.burners <= total.burners }
  }
}

// The calls together need no more than the batches leave free.
pub spec fn calls_fit(calls: [Call], batches: [Batch], total: Resources) -> Bool {
  calls.sum(call => call.needs.burners) <= max(total.burners - burners_in_use(batches), 0)
    and calls.sum(call => call.needs.pots) <= max(total.pots - batches.size, 0)
    and calls.sum(call => call.needs.hands) <= max(total.hands - hands_in_use(batches), 0)
}

pub spec fn may_serve(batch: Batch, dish: Int, now: Int, holding: Int) -> Bool {
  batch.dish == dish and batch.stage is :ready(food) and now - food.finished_at < holding
}

pub spec fn has_expired(batch: Batch, now: Int, holding: Int) -> Bool {
  batch.stage is :ready(food) and now - food.finished_at >= holding
}

pub spec fn is_older(a: Batch, b: Batch) -> Bool {
  a.stage is :ready(first) and b.stage is :ready(second) and first.finished_at < second.finished_at
}

// What's offered is within the holding limit, and no older batch is. Nothing is offered only when
// there's nothing to offer.
pub spec fn is_right_offer(
  offer: BatchId?,
  dish: Int,
  batches: [Batch],
  now: Int,
  holding: Int,
) -> Bool {
  match offer {
    none => every batch in batches { not may_serve(batch, dish, now, holding) }
    some(id) => any batch in batches {
      batch.id == id and may_serve(batch, dish, now, holding) and every other in batches {
        not (may_serve(other, dish, now, holding) and is_older(other, batch))
      }
    }
  }
}

// It may be served, and is older than every other batch that may be.
pub spec fn is_next_to_serve(
  batch: Batch,
  dish: Int,
  batches: [Batch],
  now: Int,
  holding: Int,
) -> Bool {
  may_serve(batch, dish, now, holding) and every other in batches {
    other.id == batch.id or not may_serve(other, dish, now, holding) or is_older(batch, other)
  }
}

// All the work on the display.
pub spec fn listed(calls: [Call], queue: [Waiting]) -> [Call] {
  calls + queue.map(waiting => waiting.call)
}

pub spec fn is_by_urgency(calls: [Call]) -> Bool {
  every i in 0..calls.size {
    every j in i..calls.size { calls[i].spare_seconds <= calls[j].spare_seconds }
  }
}

// Whether a call takes what the waiting work is short of. Work that has no pot can only miss a
// pot, and work that the whole kitchen is too small for misses nothing.
pub spec fn takes_from(call: Call, waiting: Waiting, total: Resources) -> Bool {
  if not fits_in(waiting.call, total) { return false }
  if waiting.lacks.pots > 0 { return call.needs.pots > 0 }
  (waiting.lacks.burners > 0 and call.needs.burners > 0)
    or (waiting.lacks.hands > 0 and call.needs.hands > 0)
}

// Work only waits if it's short of something, and no call with more time to spare takes that.
pub spec fn nobody_cuts_in(calls: [Call], queue: [Waiting], total: Resources) -> Bool {
  every waiting in queue {
    waiting.lacks.burners + waiting.lacks.pots + waiting.lacks.hands > 0 and every call in calls {
      call.spare_seconds <= waiting.call.spare_seconds or not takes_from(call, waiting, total)
    }
  }
}

// The whole kitchen is large enough for the step, and has the burners to cook its batch.
pub spec fn fits_in(call: Call, total: Resources) -> Bool {
  max(call.needs.burners, call.burners_to_cook) <= total.burners
    and call.needs.pots <= total.pots
    and call.needs.hands <= total.hands
}

// Calls with more time to spare than `urgent` only take some of a thing if, after all the calls,
// there's still enough of it for `urgent`.
pub spec fn leave_enough(calls: [Call], urgent: Call, free: Resources, thing: Thing) -> Bool {
  taken(calls, thing) + amount(urgent.needs, thing) <= amount(free, thing)
    or no_later_call_takes(calls, urgent, thing)
}

pub spec fn no_later_call_takes(calls: [Call], urgent: Call, thing: Thing) -> Bool {
  every call in calls {
    call.spare_seconds <= urgent.spare_seconds or amount(call.needs, thing) == 0
  }
}

// Whether a thing is kept for waiting work, with the same two exceptions as `takes_from`.
pub spec fn is_kept_for(waiting: Waiting, total: Resources, thing: Thing) -> Bool {
  fits_in(waiting.call, total) and (thing is :pots or waiting.lacks.pots == 0)
}

// Work is only said to lack what it needs, and what the calls and the work ahead of it don't leave.
// A batch that can't be cooked lacks just the burners that the whole kitchen does.
pub spec fn lacks_are_real(
  calls: [Call],
  queue: [Waiting],
  free: Resources,
  total: Resources,
  thing: Thing,
) -> Bool {
  every at, waiting in queue {
    lacking = amount(waiting.lacks, thing)
    left = amount(free, thing) - taken(calls, thing) - wanted(queue[..at], total, thing)
    missing_burners = waiting.call.burners_to_cook - total.burners
    if missing_burners > 0 {
      lacking == if thing is :burners { missing_burners } else { 0 }
    } else {
      lacking <= max(amount(waiting.call.needs, thing) - max(left, 0), 0)
    }
  }
}

pub spec fn is_good_menu(dishes: [Dish]) -> Bool {
  dishes.size > 0 and every dish in dishes {
    dish.servings_per_100_guests > 0 and 0 < dish.half.servings <= dish.full.servings
  }
}

// Nothing differs but the estimates of what's left in the finished batches.
pub spec fn are_same_batches(after: [Batch], before: [Batch]) -> Bool {
  after.size == before.size and every at, batch in after { is_same_batch(batch, before[at]) }
}

pub spec fn is_same_batch(after: Batch, before: Batch) -> Bool {
  after == Batch { ..before, stage: after.stage }
    and finish_time(after) == finish_time(before)
    and (after.stage is :ready(_) or after.stage == before.stage)
}

// Nothing differs but the stage of one batch.
pub spec fn only_stage_differs(after: [Batch], before: [Batch], id: BatchId) -> Bool {
  after.size == before.size and every at, batch in after {
    batch == if batch.id == id { Batch { ..before[at], stage: batch.stage } } else { before[at] }
  }
}

// Preparing leaves a batch ready to cook, and cooking leaves a whole batch of food.
pub spec fn is_finished(after: Batch, before: Batch, finished_at: Int, now: Int) -> Bool {
  if before.stage is :preparing(_) { return after.stage is :prepared }
  after.stage is :ready(food)
    and food.finished_at == finished_at
    and food.as_of == now
    and food.hundredths_left == Int(before.recipe.servings) * 100
    and food.hundredths_at_most == food.hundredths_left
}

pub spec fn has_just_begun(stage: Stage, step: Step, now: Int) -> Bool {
  match stage {
    :soaking(began) => step is :soak and began == now
    :preparing(began) => step is :prepare and began == now
    :cooking(began) => step is :cook and began == now
    :prepared | :ready(_) => false
  }
}

pub spec fn comes_after(step: Step, stage: Stage) -> Bool {
  match step {
    :soak => false
    :prepare => stage is :soaking(_)
    :cook => not (stage is :cooking(_) | :ready(_))
  }
}

pub spec fn finish_time(batch: Batch) -> Int? {
  if batch.stage is :ready(food) { Int(food.finished_at) } else { none }
}

pub spec fn is_no_fresher(after: Batch, before: Batch) -> Bool {
  after.stage is :ready(_) and before.stage is :ready(_) and not is_older(before, after)
}

pub spec fn food_left(batch: Batch) -> Int {
  if batch.stage is :ready(food) { food.hundredths_left } else { 0 }
}

// What a pot would count as if the one ahead of it were emptied.
pub spec fn food_at_most(batch: Batch) -> Int {
  if batch.stage is :ready(food) { food.hundredths_at_most } else { 0 }
}

pub spec fn is_not_refilled(after: Batch, before: Batch) -> Bool {
  after.id == before.id
    and food_at_most(after) == food_at_most(before)
    and (food_left(after) == food_left(before) or food_left(after) == food_at_most(before))
}

pub spec fn can_be_poured(poured: Batch, into: Batch) -> Bool {
  poured.stage is :ready(_)
    and into.stage is :ready(_)
    and poured.id != into.id
    and poured.dish == into.dish
}

// `rest` is the batches from before the pour, without the one that was poured.
pub spec fn are_poured_together(
  after: [Batch],
  rest: [Batch],
  poured: Batch,
  into: BatchId,
) -> Bool {
  after.size == rest.size and every at, before in rest {
    if before.id == into {
      is_mix_of(after[at], before, poured)
    } else if before.dish == poured.dish {
      is_same_batch(after[at], before) and food_left(after[at]) <= food_left(before)
    } else {
      after[at] == before
    }
  }
}

// It's as old as the older of the two, and has no more than they had, or than 65,535 servings.
pub spec fn is_mix_of(after: Batch, before: Batch, poured: Batch) -> Bool {
  after == Batch { ..before, stage: after.stage }
    and finish_time(after) == finish_time(if is_older(poured, before) { poured } else { before })
    and food_left(after) <= min(food_left(before) + food_left(poured), 6_553_500)
    and food_at_most(after) <= 6_553_500
}

pub spec fn food_of(dish: Int, batches: [Batch]) -> Int {
  batches.sum(batch => if batch.dish == dish { food_left(batch) } else { 0 })
}

pub spec fn food_to_serve(dish: Int, batches: [Batch], now: Int, holding: Int) -> Int {
  batches.sum(batch => if may_serve(batch, dish, now, holding) { food_left(batch) } else { 0 })
}
