// Finds the work that one dish will need, before looking at what's free to do it with.

import ./batch { Batch, BatchId, fresh_amount }
import ./forecast
import ./lineup { Lineup }
import ./menu { BatchSize, DishId, Recipe, Step }
import ./resources { Resources }
import ./rules
import ./service { Conditions, Service }
import ./sizing { choose_size, remaining_steps_fit, should_replace }
import ./supply { Supply }
import ./workload { Work }

// One step that the cooks should begin.
pub data Call {
  dish: DishId,
  // The batch to move on, or none to start a new one.
  batch: BatchId?,
  step: Step,
  size: BatchSize,
  // How long it could wait and still be ready when the food ahead of it runs out. This is
  // negative if it's late already.
  spare_seconds: Int,
  needs: Resources,
  // The burners that the batch's cooking takes, whichever step this is.
  burners_to_cook: u16,
}

// Whether it could be called if nothing in the kitchen were busy.
pub fn Call.fits_in(self, total: Resources) -> Bool {
  total.covers(@needs) and @burners_to_cook <= total.burners
}

// A batch that has yet to be cooked, whether or not it has been started.
pub data Job {
  // Its next step, or none if it's busy with one.
  call: Call?,
  needed_at: Int,
  recipe: Recipe,
  // Whether its preparing has yet to begin.
  needs_preparing: Bool,
  // The most that it may be brought forward to get burners or hands.
  most_early: Int,
  // Whether it's a new batch that, if it were begun now, could be eaten up before a late one ahead.
  would_overtake: Bool = false,
}

pub spec fn times_planned(work: Work, jobs: [Job]) -> Int {
  jobs.count(job => job.call is some(call) and workload.work_of(call) == work)
}

// Returns the batches that the dish needs before closing, first those that have a pot, and then
// new ones. There could be any number of those, so they stop at the first that there's no pot for.
pub fn upcoming_jobs(
  batches: [Batch],
  service: Service,
  total: Resources,
  free_pots: u16,
) -> List<Job> {
  spec setting = service.setting(total)

  proved require forecast.is_soonest_first(batches, service.conditions.now)
  claim every job in result {
    if job.call is some(call) {
      call.dish == service.dish_id
        and rules.has_right_needs(call, service.dish, batches)
        and rules.can_be_taken(call, service.dish, batches, service.conditions.now)
    }
  }

  claim every named: BatchId {
    result.count(job => job.call is some(call) and call.batch == named)
      <= batches.count(batch => batch.id == named and batch.dish == service.dish_id)
  }

  claim every work: Work {
    times_planned(work, result) == workload.needed(batches, free_pots, setting).count_of(work)
  }

  claim if service.conditions.margin < service.conditions.holding {
    every job in result {
      0 <= job.most_early <= service.conditions.holding - service.conditions.margin
    }
  }

  (dish, conditions, now) = (service.dish, service.conditions, service.conditions.now)
  var lineup = Lineup(batches, service)
  var jobs = List<Job>()

  queue = batches.filter(batch => batch.dish == service.dish_id and batch.is_uncooked())
  spec food = lineup.line()
  prove queue == workload.uncooked(batches, service.dish_id)
  for at, batch in queue {
    invariant lineup.supply.service == service
    invariant lineup.line() == workload.with_started(food, queue[..at], setting)
    invariant every work: Work {
      times_planned(work, jobs) == workload.started_work(food, queue[..at], setting).count_of(work)
    }

    invariant every named: BatchId {
      jobs.count(job => job.call is some(made) and made.batch == named)
        <= queue[..at].count(each => each.id == named)
    }

    prove queue[..at + 1][..at] == queue[..at]
    ready_at = batch.earliest_ready(now)
    lineup.add_cooking(stand_in: if remaining_steps_fit(batch, total) { ready_at } else { none })
    supply = lineup.supply
    if not supply.has_use_for(ready_at) { continue }

    spare_seconds = supply.lasts_until - ready_at
    call = batch.next_step(now).map(step => Call {
      dish: service.dish_id,
      batch: batch.id,
      step,
      size: batch.size,
      spare_seconds,
      needs: batch.recipe.needs(step),
      burners_to_cook: batch.recipe.burners,
    })

    jobs.push(new_job(call, batch.recipe, batch.stage is :soaking(_), supply, conditions))

    // A batch may have lost its burner or its volunteers. If it counted, the other size wouldn't
    // be called in its place, and the dish would stay out.
    is_stuck = should_replace(batch, service, total)
    prove is_stuck == workload.is_stuck(batch, setting)
    if not is_stuck { lineup.add_begun(batch) }
  }

  lineup.add_cooking(stand_in: none)
  for planned in 0..Int(free_pots) + 1 {
    invariant lineup.supply.service == service

    // The jobs so far and the new batches that are still to come make up all that's needed.
    invariant every work: Work {
      times_planned(work, jobs)
          + workload.new_work(lineup.line(), free_pots + 1 - planned, setting).count_of(work)
        == workload.needed(batches, free_pots, setting).count_of(work)
    }

    invariant every named: BatchId {
      jobs.count(job => job.call is some(made) and made.batch == named)
        <= queue.count(each => each.id == named)
    }

    supply = lineup.supply
    size = choose_size(lineup, total)
    prove size == workload.right_size(lineup.line(), setting)
    recipe = dish.recipe(size)
    ready_at = Int(now) + recipe.total_duration()
    if not supply.has_use_for(ready_at) { break }

    step = recipe.first_step()
    call = Call {
      dish: service.dish_id,
      batch: none,
      step,
      size,
      spare_seconds: supply.lasts_until - ready_at,
      needs: Resources { ..recipe.needs(step), pots: 1 },
      burners_to_cook: recipe.burners,
    }

    jobs.push(Job {
      ..new_job(call, recipe, true, supply, conditions),
      would_overtake: lineup.turns.would_overtake(recipe, now, service),
    })

    lineup.add_new(recipe)
  }

  jobs
}

// Returns the job of making the batch that will follow `supply`.
fn new_job(
  call: Call?,
  recipe: Recipe,
  is_raw: Bool,
  supply: Supply,
  conditions: Conditions,
) -> Job {
  // It has to keep until it's eaten, or in a quiet hall for at least half of its time.
  keeps = conditions.holding - conditions.margin
  most_early =
    keeps - min(supply.service.eating_time(fresh_amount(recipe), supply.lasts_until), keeps / 2)
  Job {
    call,
    needed_at: supply.lasts_until,
    recipe,
    needs_preparing: is_raw and recipe.prepare_minutes > 0,
    most_early,
  }
}
