// Chooses between a full batch and a half, and says which the kitchen is large enough for.

import ./batch { Batch, fresh_amount }
import ./lineup { Lineup }
import ./menu { BatchSize, Dish, Recipe }
import ./resources { Resources }
import ./service { Conditions, Service }
import ./supply { Supply }
import ./workload

// Around a crowd, the usual size can change from one batch, or one minute, to the next. So it gives
// way if it would be late, or be called out of turn and take the place of the batch ahead of it.
pub fn choose_size(lineup: Lineup, total: Resources) -> BatchSize {
  claim result == workload.right_size(lineup.line(), lineup.supply.service.setting(total))

  dish = lineup.supply.service.dish
  usual = usual_size(lineup.supply, total)
  other: BatchSize = if usual is :full { :half } else { :full }
  gives_way = not lineup.turns.can_be_next(dish.recipe(usual), lineup.supply)
    and lineup.turns.can_be_next(dish.recipe(other), lineup.supply)
    and dish.recipe(other).burners <= total.burners
    and (all_steps_fit(dish.recipe(other), total) or not all_steps_fit(dish.recipe(usual), total))
    and lineup.supply.service.conditions.has_crowd()
  if gives_way { other } else { usual }
}

// A batch is full unless that would be wasted, or the kitchen can only manage a half.
fn usual_size(supply: Supply, total: Resources) -> BatchSize {
  service = supply.service
  (dish, conditions) = (service.dish, service.conditions)
  if only_size_with_burners(dish, total) is some(size) { return size }

  // Nothing says that a half is the quicker or the smaller job.
  if fits_before_closing(dish.full, conditions, total)
      and not fits_before_closing(dish.half, conditions, total) {
    return :full
  }

  // A full batch may take longer, so near closing less of it may be served than of a half.
  served_from = max(supply.lasts_until, Int(conditions.now) + dish.full.total_duration())
  half_is_enough = served_from + service.eating_time(fresh_amount(dish.half), served_from)
    >= conditions.hours.closes_at
  full_would_expire = service.eating_time(fresh_amount(dish.full), served_from)
    > conditions.holding - conditions.margin
  only_half_fits = all_steps_fit(dish.half, total) and not all_steps_fit(dish.full, total)
  if half_is_enough or full_would_expire or only_half_fits { :half } else { :full }
}

// Returns none if the kitchen has the burners for both sizes, or for neither.
fn only_size_with_burners(dish: Dish, total: Resources) -> BatchSize? {
  if dish.half.burners <= total.burners < dish.full.burners { return :half }
  if dish.full.burners <= total.burners < dish.half.burners { return :full }
  none
}

// Whether the kitchen gives up on an uncooked batch, so that the other size can be called in its
// place. Volunteers come and go, so one that lacks burners is replaced however few of them there
// are.
pub fn should_replace(batch: Batch, service: Service, total: Resources) -> Bool {
  claim result == workload.is_stuck(batch, service.setting(total))

  (dish, conditions) = (service.dish, service.conditions)
  if batch.recipe.burners > total.burners {
    return min(dish.half.burners, dish.full.burners) <= total.burners
  }

  not remaining_steps_fit(batch, total)
    and (fits_before_closing(dish.half, conditions, total)
      or fits_before_closing(dish.full, conditions, total))
}

// ---- What fits in the whole kitchen, whatever is busy just now ----

fn all_steps_fit(recipe: Recipe, total: Resources) -> Bool {
  total.covers(recipe.needs(:cook))
    and (recipe.prepare_minutes == 0 or total.covers(recipe.needs(:prepare)))
}

// The same, for just the steps that an uncooked batch has yet to begin.
pub fn remaining_steps_fit(batch: Batch, total: Resources) -> Bool {
  if batch.stage is :soaking(_) { return all_steps_fit(batch.recipe, total) }
  total.covers(batch.recipe.needs(:cook))
}

// All of its steps fit, and if it were begun now, it would be ready before closing.
fn fits_before_closing(recipe: Recipe, conditions: Conditions, total: Resources) -> Bool {
  all_steps_fit(recipe, total)
    and Int(conditions.now) + recipe.total_duration() < conditions.hours.closes_at
}
