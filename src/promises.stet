// What the kitchen's advice is claimed to be. Nothing here is for callers to use.

part of langar

// ---- The food ----

spec fn Kitchen.shows_how_things_stand(self, advice: Advice) -> Bool {
  advice.batches == @batches
    and rules.is_left_free(advice.free, @batches, @setup.resources)
    and advice.has_closed == (@clock >= @setup.hours.closes_at)
    and advice.crowds == @crowds.filter(crowd => @clock < crowd.ends_at)
    and every id, outlook in advice.dishes { outlook.is_put_off == @is_put_off(id) }
}

// **Holding limit** and **oldest first.**
spec fn Kitchen.offers_oldest_that_keeps(self, advice: Advice) -> Bool {
  holding = @setup.holding_minutes * 60
  expired = @batches.filter(batch => rules.has_expired(batch, @clock, holding))
  advice.expired == expired.map(batch => batch.id)
    and advice.dishes.size == @dishes.size
    and every dish, outlook in advice.dishes {
      rules.is_right_offer(outlook.offered, dish, @batches, @clock, holding)
    }
}

// **No crowd is cooked for twice.** If the crowds came as booked, the pace is the walk-ins'.
spec fn Kitchen.pace_leaves_out_crowds(self, advice: Advice) -> Bool {
  every limits: Limits {
    if @pace.is_as_booked(limits, @crowds, @setup.hours) {
      limits.low <= advice.guests_per_hour <= limits.high
    }
  }
}

// **Food that's cooking counts.** Here and below, `in_order` is the batches, soonest first.
spec fn Kitchen.counts_food_that_is_cooking(self, advice: Advice, in_order: [Batch]) -> Bool {
  advice.dishes.size == @dishes.size and every dish, outlook in advice.dishes {
    outlook.runs_out_at == forecast.runs_out_at(in_order, dish, Hall {
      conditions: @conditions_of(advice),
      appetite: @dishes[dish].servings_per_100_guests,
    })
  }
}

// **The board doesn't hide a dish that's out,** whatever is on its way.
spec fn Kitchen.hides_no_dish_that_is_out(self, advice: Advice) -> Bool {
  is_open = @setup.hours.opens_at <= @clock < @setup.hours.closes_at
  every outlook in advice.dishes {
    if is_open and outlook.offered is none { outlook.runs_out_at == Int(@clock) }
  }
}

// ---- The work ----

// **The work follows from the food,** and so does its time to spare. None that's due is left out.
spec fn Kitchen.work_follows_from_food(self, advice: Advice, in_order: [Batch]) -> Bool {
  every work: Work {
    workload.is_rightly_listed(
      work,
      rules.listed(advice.calls, advice.waiting),
      @times_needed(work, in_order, @conditions_of(advice), advice.free.pots),
      @setup.margin_minutes * 60,
    )
  }
}

spec fn Kitchen.calls_nothing_too_early(self, advice: Advice) -> Bool {
  every call in advice.calls { call.spare_seconds <= @setup.holding_minutes * 60 }
}

// **Nothing is cooked twice,** and **no dish is forgotten,** unless the cooks have put it off.
spec fn Kitchen.avoids_harms(self, advice: Advice, in_order: [Batch]) -> Bool {
  every id, dish in @dishes {
    setting = Setting { id, dish, conditions: @conditions_of(advice), total: @setup.resources }
    @is_put_off(id)
      or harms.are_avoided(rules.listed(advice.calls, advice.waiting), in_order, setting)
  }
}

// **The calls fit,** and none is for food that there aren't the burners to cook.
spec fn Kitchen.calls_fit(self, advice: Advice) -> Bool {
  rules.calls_fit(advice.calls, @batches, @setup.resources) and every call in advice.calls {
    rules.states_its_needs(call, @dishes, @batches)
      and rules.can_be_cooked(call, @dishes[call.dish], @batches, @setup.resources)
  }
}

// **Every call can be followed,** and no two are for the same batch.
spec fn Kitchen.calls_can_be_followed(self, advice: Advice) -> Bool {
  listed = rules.listed(advice.calls, advice.waiting)
  (every id: BatchId { listed.count(call => call.batch == id) <= 1 })
    and every call in advice.calls {
      0 <= call.dish < @dishes.size
        and rules.can_be_taken(call, @dishes[call.dish], @batches, @clock)
    }
}

// **Least time to spare goes first.**
spec fn Kitchen.most_urgent_goes_first(self, advice: Advice) -> Bool {
  rules.is_by_urgency(advice.calls)
    and rules.is_by_urgency(advice.waiting.map(waiting => waiting.call))
    and rules.nobody_cuts_in(advice.calls, advice.waiting, @setup.resources)
    and every thing: Thing {
      every waiting in advice.waiting {
        if rules.is_kept_for(waiting, @setup.resources, thing) {
          rules.leave_enough(advice.calls, waiting.call, advice.free, thing)
        }
      }
    }
}

// **Work only waits if it has to.** By `nobody_cuts_in` it lacks something, and that lack is real.
spec fn Kitchen.only_waits_if_it_has_to(self, advice: Advice) -> Bool {
  every thing: Thing {
    rules.lacks_are_real(advice.calls, advice.waiting, advice.free, @setup.resources, thing)
  }
}

// ---- What an advice is judged by ----

// These are the kitchen's setup and crowds, and the pace that the advice shows.
spec fn Kitchen.conditions_of(self, advice: Advice) -> Conditions {
  Conditions {
    now: @clock,
    hours: @setup.hours,
    holding: @setup.holding_minutes * 60,
    margin: @setup.margin_minutes * 60,
    guests_per_hour: advice.guests_per_hour,
    schedule: Frozen.of(Schedule(@crowds, @setup.hours)),
  }
}

// A dish that has been put off needs no work.
spec fn Kitchen.times_needed(
  self,
  work: Work,
  batches: [Batch],
  conditions: Conditions,
  free_pots: Int,
) -> Int {
  dish = @dishes.get(work.dish) else return 0
  if @put_off_until.get(work.dish) is some(until) and until > @clock { return 0 }
  setting = Setting { id: work.dish, dish, conditions, total: @setup.resources }
  workload.needed(batches, free_pots, setting).count_of(work)
}

// ---- Two advices together ----

// **Booking a crowd that's still to come never makes a dish seem to last longer.** This is only
// here for its claim. It returns the advice from just before a booking, and from just after.
pub fn advise_around_booking(
  edit kitchen: Kitchen,
  now: Time,
  guests: u16,
  starts_at: Time,
  ends_at: Time,
) -> (Advice, Advice) fails Refusal {
  claim if succeeds and starts_at >= now {
    (before, after) = result
    after.dishes.size == before.dishes.size and every id, outlook in before.dishes {
      forecast.is_no_later(after.dishes[id].runs_out_at, outlook.runs_out_at)
    }
  }

  before = kitchen.advise(now)
  spec unbooked = kitchen
  _ = kitchen.book_crowd(now, guests, starts_at, ends_at)
  after = kitchen.advise(now)

  prove if starts_at >= now { after.guests_per_hour == before.guests_per_hour } by {
    pace.later_crowd_is_ignored(
      kitchen.pace,
      unbooked.crowds,
      kitchen.crowds[unbooked.crowds.size],
      kitchen.setup.hours,
    )
  }

  prove every id, dish in kitchen.dishes {
    if starts_at >= now {
      forecast.is_no_later(after.dishes[id].runs_out_at, before.dishes[id].runs_out_at)
    }
  } by {
    appetite = dish.servings_per_100_guests
    busy = Hall { conditions: kitchen.conditions_of(after), appetite }
    quiet = Hall { conditions: unbooked.conditions_of(before), appetite }
    forecast.crowds_add_no_time(soonest_first(kitchen.batches, now), id, busy, quiet)
  }

  (before, after)
}
