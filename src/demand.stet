// Finds the work that one dish will need, before looking at what's free to do it with.

import ./batch { Batch, BatchId, fresh_amount }
import ./forecast
import ./lineup { Lineup }
import ./menu { BatchSize, DishId, Recipe, Step }
import ./resources { Resources }
import ./rules
import ./service { Service }
import ./sizing { choose_size, remaining_steps_fit, should_replace }
import ./supply { Supply }
import ./workload { Work }

// One step that the cooks should begin.
pub data Call {
  dish: DishId,
  // The batch to move on, or none to start a new one.
  batch: BatchId?,
  step: Step,
  size: BatchSize,
  // How long it could wait and still be ready when the food ahead of it runs out. This is
  // negative if it's late already.
  spare_seconds: Int,
  needs: Resources,
  // The burners that the batch's cooking takes, whichever step this is.
  burners_to_cook: u16,
}

// A new batch needs a pot, besides what its step takes.
fn Call.new(
  dish: DishId,
  batch: BatchId?,
  size: BatchSize,
  recipe: Recipe,
  step: Step,
  spare_seconds: Int,
) -> Call {
  needs = Resources { ..recipe.needs(step), pots: if batch is none { 1 } else { 0 } }
  Call { dish, batch, step, size, spare_seconds, needs, burners_to_cook: recipe.burners }
}

// Whether it could be called if nothing in the kitchen were busy.
pub fn Call.fits_in(self, total: Resources) -> Bool {
  total.covers(@needs) and @burners_to_cook <= total.burners
}

// A batch that has yet to be cooked, whether or not it has been started.
pub data Job {
  // Its next step, or none if it's busy with one.
  call: Call?,
  needed_at: Int,
  recipe: Recipe,
  // Whether its preparing has yet to begin.
  needs_preparing: Bool,
  // The most that it may be brought forward to get burners or hands.
  most_early: Int,
  // Whether it's a new batch that, if it were begun now, could be eaten up before a late one ahead.
  would_overtake: Bool = false,
}

// Returns the job of making the batch that will follow the supply `ahead`.
fn Job.new(call: Call?, recipe: Recipe, ahead: Supply, is_raw: Bool) -> Job {
  (service, needed_at) = (ahead.service, ahead.lasts_until)

  // It has to keep until it's eaten, or in a quiet hall for at least half of its time.
  keeps = service.conditions.holding - service.conditions.margin
  most_early = keeps - min(service.eating_time(fresh_amount(recipe), needed_at), keeps / 2)
  needs_preparing = is_raw and recipe.prepare_minutes > 0
  Job { call, needed_at, recipe, needs_preparing, most_early }
}

pub spec fn times_planned(work: Work, jobs: [Job]) -> Int {
  jobs.count(job => job.call is some(call) and workload.work_of(call) == work)
}

pub spec fn times_named(id: BatchId, jobs: [Job]) -> Int {
  jobs.count(job => job.call is some(call) and call.batch == id)
}

// Its call is for this dish, asks for the right things and can be followed. And its food would
// keep, however far it's brought forward.
spec fn is_sound(job: Job, batches: [Batch], service: Service) -> Bool {
  keeps = service.conditions.holding - service.conditions.margin
  (keeps <= 0 or 0 <= job.most_early <= keeps)
    and if job.call is some(call) {
      call.dish == service.dish_id
        and rules.has_right_needs(call, service.dish, batches)
        and rules.can_be_taken(call, service.dish, batches, service.conditions.now)
    }
}

// Returns the batches that the dish needs before closing, first those that have a pot, and then
// new ones. There could be any number of those, so they stop at the first that there's no pot for.
pub fn upcoming_jobs(
  batches: [Batch],
  service: Service,
  total: Resources,
  free_pots: u16,
) -> List<Job> {
  spec setting = service.setting(total)

  proved require forecast.is_soonest_first(batches, service.conditions.now)
  claim every job in result { is_sound(job, batches, service) }
  claim every id: BatchId {
    times_named(id, result)
      <= batches.count(batch => batch.id == id and batch.dish == service.dish_id)
  }

  claim every work: Work {
    times_planned(work, result) == workload.needed(batches, free_pots, setting).count_of(work)
  }

  var lineup = Lineup(batches, service)
  var jobs = plan_begun(edit lineup, batches, service, total)
  lineup.add_cooking(stand_in: none)
  plan_new(edit jobs, edit lineup, Int(free_pots) + 1, service, total)
  jobs
}

// Gives the dish's uncooked batches their places among its cooking pots, and returns their jobs.
fn plan_begun(
  edit lineup: Lineup,
  batches: [Batch],
  service: Service,
  total: Resources,
) -> List<Job> {
  spec setting = service.setting(total)
  spec food = (old lineup).line()
  spec begun = workload.uncooked(batches, service.dish_id)

  proved require lineup.supply.service == service
  claim lineup.supply.service == service
  claim lineup.line() == workload.with_started(food, begun, setting)
  claim every job in result { is_sound(job, batches, service) }
  claim every id: BatchId {
    times_named(id, result) <= begun.count(batch => batch.id == id)
  }

  claim every work: Work {
    times_planned(work, result) == workload.started_work(food, begun, setting).count_of(work)
  }

  now = service.conditions.now
  queue = batches.filter(batch => batch.dish == service.dish_id and batch.is_uncooked())
  prove queue == begun

  var jobs = List<Job>()
  for at, batch in queue {
    invariant lineup.supply.service == service
    invariant lineup.line() == workload.with_started(food, queue[..at], setting)
    invariant every job in jobs { is_sound(job, batches, service) }
    invariant every id: BatchId {
      times_named(id, jobs) <= queue[..at].count(each => each.id == id)
    }

    invariant every work: Work {
      times_planned(work, jobs) == workload.started_work(food, queue[..at], setting).count_of(work)
    }

    prove queue[..at + 1][..at] == queue[..at]
    ready_at = batch.earliest_ready(now)
    lineup.add_cooking(stand_in: if remaining_steps_fit(batch, total) { ready_at } else { none })
    if not lineup.supply.has_use_for(ready_at) { continue }

    spare_seconds = lineup.supply.lasts_until - ready_at
    call = batch.next_step(now)
      .map(step => Call(batch.dish, batch.id, batch.size, batch.recipe, step, spare_seconds))
    jobs.push(Job(call, batch.recipe, lineup.supply, is_raw: batch.stage is :soaking(_)))

    // A batch may have lost its burner or its volunteers. If it counted, the other size wouldn't
    // be called in its place, and the dish would stay out.
    if not should_replace(batch, service, total) { lineup.add_begun(batch) }
  }

  jobs
}

// Adds up to `most` new batches behind all the others, for as long as they'd be served.
fn plan_new(
  edit jobs: List<Job>,
  edit lineup: Lineup,
  most: Size,
  service: Service,
  total: Resources,
) {
  spec setting = service.setting(total)
  spec needed = workload.new_work((old lineup).line(), most, setting)

  proved require lineup.supply.service == service
  claim every job in jobs { (old jobs).has(job) or is_sound(job, [], service) }
  claim every id: BatchId { times_named(id, jobs) == times_named(id, old jobs) }
  claim every work: Work {
    times_planned(work, jobs) == times_planned(work, old jobs) + needed.count_of(work)
  }

  now = service.conditions.now
  for planned in 0..most {
    invariant lineup.supply.service == service
    invariant every job in jobs { (old jobs).has(job) or is_sound(job, [], service) }
    invariant every id: BatchId { times_named(id, jobs) == times_named(id, old jobs) }

    // The jobs so far and the new batches that are still to come make up all that's needed.
    invariant every work: Work {
      times_planned(work, jobs)
          + workload.new_work(lineup.line(), most - planned, setting).count_of(work)
        == times_planned(work, old jobs) + needed.count_of(work)
    }

    size = choose_size(lineup, total)
    recipe = service.dish.recipe(size)
    ready_at = Int(now) + recipe.total_duration()
    if not lineup.supply.has_use_for(ready_at) { break }

    spare_seconds = lineup.supply.lasts_until - ready_at
    call = Call(service.dish_id, none, size, recipe, recipe.first_step(), spare_seconds)
    jobs.push(Job {
      ..Job(call, recipe, lineup.supply, is_raw: true),
      would_overtake: lineup.turns.would_overtake(recipe, now, service),
    })

    lineup.add_new(recipe)
  }
}
