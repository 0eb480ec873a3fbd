// How the kitchen works out its advice. `batches` is always all of its batches, soonest first.

part of langar

// Finds the work that's due, and shares out what's free among it.
fn Kitchen.plan(self, batches: [Batch], conditions: Conditions, free: Resources) -> Plan {
  spec total = @setup.resources

  proved require conditions.margin < conditions.holding
  proved require is_permutation(batches, @batches)
  proved require forecast.is_soonest_first(batches, conditions.now)
  claim every id, dish in @dishes {
    if not @is_put_off(id) {
      setting = Setting { id, dish, conditions, total }
      harms.are_avoided(rules.listed(result.calls, result.waiting), batches, setting)
    }
  } by {
    listed = rules.listed(result.calls, result.waiting)
    harms.right_work_avoids_them(listed, batches, free.pots, Setting {
      id,
      dish,
      conditions,
      total,
    })
  }

  dispatch(@due_calls(batches, conditions, free.pots), free, @setup.resources)
}

fn Kitchen.due_calls(self, batches: [Batch], conditions: Conditions, free_pots: u16) -> List<Call> {
  proved require conditions.margin < conditions.holding
  proved require is_permutation(batches, @batches)
  proved require forecast.is_soonest_first(batches, conditions.now)
  claim every call in result {
    rules.states_its_needs(call, @dishes, batches)
      and rules.can_be_taken(call, @dishes[call.dish], batches, conditions.now)
  }

  claim every named: BatchId { result.count(call => call.batch == named) <= 1 }
  claim every work: Work {
    workload.is_rightly_listed(
      work,
      result,
      @times_needed(work, batches, conditions, free_pots),
      conditions.margin,
    )
  }

  claim every call in result { call.spare_seconds <= conditions.holding }

  var jobs = List<Job>()
  for id in 0..@dishes.size {
    invariant every job in jobs {
      if job.call is some(call) {
        rules.states_its_needs(call, @dishes, batches)
          and rules.can_be_taken(call, @dishes[call.dish], batches, conditions.now)
      }
    }

    invariant every named: BatchId {
      times_named(named, jobs) <= batches.count(batch => batch.id == named and batch.dish < id)
    }

    invariant every job in jobs {
      0 <= job.most_early <= conditions.holding - conditions.margin
    }

    invariant every work: Work {
      times_planned(work, jobs)
        == if work.dish < id { @times_needed(work, batches, conditions, free_pots) } else { 0 }
    }

    if @is_put_off(id) { continue }
    jobs.append(upcoming_jobs(batches, @service(id, conditions), @setup.resources, free_pots))
  }

  prove every named: BatchId { batches.count(batch => batch.id == named) <= 1 }
  lookahead.due_calls(jobs, @setup.resources, free_pots, conditions.margin)
}

fn Kitchen.outlook(self, dish: DishId, batches: [Batch], conditions: Conditions) -> Outlook {
  proved require is_permutation(batches, @batches)
  proved require forecast.is_soonest_first(batches, conditions.now)
  claim if conditions.hours.opens_at <= conditions.now < conditions.hours.closes_at
      and result.offered is none {
    result.runs_out_at == Int(conditions.now)
  } by {
    hall = Hall { conditions, appetite: @dishes[dish].servings_per_100_guests }
    forecast.unserved_dish_is_out(batches, dish, hall)
  }

  Outlook {
    offered: serving.offered(@batches, dish, conditions.now, conditions.holding),
    runs_out_at: supply_shown(batches, @service(dish, conditions)).runs_out_at(),
    is_put_off: @is_put_off(dish),
  }
}

fn Kitchen.is_put_off(self, dish: DishId) -> Bool {
  claim result == ((@put_off_until.get(dish) else 0) > @clock)

  @put_off_until.get(dish) is some(until) and @clock < until
}
