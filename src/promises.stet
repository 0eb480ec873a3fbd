// What the kitchen's advice is claimed to be. Nothing here is for callers to use.

part of langar

// The conditions that an advice is judged by: the kitchen's setup and crowds, and the pace that it
// shows.
spec fn Kitchen.conditions_of(self, advice: Advice) -> Conditions {
  Conditions {
    now: @clock,
    hours: @setup.hours,
    holding: @setup.holding_minutes * 60,
    margin: @setup.margin_minutes * 60,
    guests_per_hour: advice.guests_per_hour,
    schedule: Frozen.of(Schedule(@crowds, @setup.hours)),
  }
}

// A dish that has been put off needs no work.
spec fn Kitchen.times_needed(
  self,
  work: Work,
  batches: [Batch],
  conditions: Conditions,
  free_pots: Int,
) -> Int {
  dish = @dishes.get(work.dish) else return 0
  if @put_off_until.get(work.dish) is some(until) and until > @clock { return 0 }
  setting = Setting { id: work.dish, dish, conditions, total: @setup.resources }
  workload.needed(batches, free_pots, setting).count_of(work)
}

// **Booking a crowd that's still to come never makes a dish seem to last longer.** This is only
// here for its claim. It returns the advice from just before a booking, and from just after.
pub fn advise_around_booking(
  edit kitchen: Kitchen,
  now: Time,
  guests: u16,
  starts_at: Time,
  ends_at: Time,
) -> (Advice, Advice) fails Refusal {
  claim if succeeds and starts_at >= now {
    (before, after) = result
    after.dishes.size == before.dishes.size and every id, outlook in before.dishes {
      forecast.is_no_later(after.dishes[id].runs_out_at, outlook.runs_out_at)
    }
  }

  before = kitchen.advise(now)
  spec unbooked = kitchen
  _ = kitchen.book_crowd(now, guests, starts_at, ends_at)
  after = kitchen.advise(now)

  prove if starts_at >= now { after.guests_per_hour == before.guests_per_hour } by {
    pace.later_crowd_is_ignored(
      kitchen.pace,
      unbooked.crowds,
      kitchen.crowds[unbooked.crowds.size],
      kitchen.setup.hours,
    )
  }

  prove every id, dish in kitchen.dishes {
    if starts_at >= now {
      forecast.is_no_later(after.dishes[id].runs_out_at, before.dishes[id].runs_out_at)
    }
  } by {
    appetite = dish.servings_per_100_guests
    busy = Hall { conditions: kitchen.conditions_of(after), appetite }
    quiet = Hall { conditions: unbooked.conditions_of(before), appetite }
    forecast.crowds_add_no_time(soonest_first(kitchen.batches, now), id, busy, quiet)
  }

  (before, after)
}
