// Tells a langar's cooks when to start each pot. The display program keeps the clock and the
// buttons. It reports what happens to a Kitchen, and asks it for advice.

import ./src/arrivals { Limits, came_as_booked }
import ./src/batch { Batch, BatchId, can_move_on, left_free, position, soonest_first, stage_of }
import ./src/change { Change, Event, Pour }
import ./src/clock { Minutes, Time, seconds }
import ./src/crowd { Crowd, CrowdId }
import ./src/demand { Call, Job, times_named, times_planned, upcoming_jobs }
import ./src/dispatch { Plan, Waiting, dispatch }
import ./src/forecast { Hall }
import ./src/harms
import ./src/lineup { supply_shown }
import ./src/lookahead
import ./src/menu { BatchSize, Dish, DishId, Step }
import ./src/pace { Pace, Spread }
import ./src/recount { Recount }
import ./src/resources { Resources }
import ./src/rules { Thing }
import ./src/schedule { Schedule }
import ./src/service { Conditions, Service }
import ./src/serving
import ./src/workload { Setting, Work }

part src/advising, src/promises

pub type Hours = clock.Hours

pub data Setup {
  // The burners and pots that can be used, and the volunteers on hand.
  resources: Resources,
  // How long a batch may be served for, from when it's finished.
  holding_minutes: Minutes,
  // How long before it's needed a batch should be ready. This has to be under the holding limit.
  margin_minutes: Minutes,
  // How long the pace is averaged over. A longer time is steadier, and slower to notice a rush.
  pace_minutes: Minutes,
  // The pace of walk-ins to cook for until there are head counts.
  expected_guests_per_hour: u16,
  hours: Hours,
}

pub type BadSetup = no_dishes | bad_dish(Size) | margin_too_long | no_pace_minutes | bad_hours

// Why a report, or a request for advice, was refused. The kitchen is then just as it was.
pub type Refusal =
  | clock_went_back
  | unknown_dish
  | unknown_batch
  | wrong_stage
  | not_open_yet
  | bad_hours
  | bad_finish_time
  | bad_crowd
  | unknown_crowd
  | bad_pour

// How one dish stands.
pub data Outlook {
  // The batch to serve from.
  offered: BatchId?,
  // When guests will first find none, going by what's finished or cooking. This is the present if
  // it's out already, and none if it will last until closing or the hall has closed.
  runs_out_at: Int?,
  // Whether the cooks have turned down its calls for now.
  is_put_off: Bool,
}

// All that the display shows.
pub data Advice {
  // What to begin now, most urgent first. There's enough free to begin them all.
  calls: List<Call>,
  // What's due as well, but lacks burners, pots or hands. The most urgent is first.
  waiting: List<Waiting>,
  // The pace of walk-ins, which leaves out the booked crowds.
  guests_per_hour: Size,
  // One for each dish, in the menu's order.
  dishes: List<Outlook>,
  // The batches that have reached the holding limit. Each keeps its pot until that's emptied.
  expired: List<BatchId>,
  // Every batch that has a pot, in the order that they were started.
  batches: List<Batch>,
  // What those batches leave free.
  free: Resources,
  // Whether the closing time has come. No dish has a run-out time then, even if it has no food.
  has_closed: Bool,
  // The booked crowds whose end is still to come, in the order of their numbers.
  crowds: List<Crowd>,
}

pub type Kitchen {
  setup: Setup,
  dishes: List<Dish>,
  clock: Time,
  pace: Pace,
  batches: List<Batch> = [],
  last_id: BatchId = 0,
  put_off_until: Map<DishId, Time> = Map(),
  recount: Recount = Recount(),
  // One that has ended is kept, since it still explains the counts, and can still be cancelled.
  crowds: List<Crowd> = [],
  last_crowd_id: CrowdId = 0,
}
  // A batch's number names just that batch.
  claim every i in 0..@batches.size {
    @batches[i].id <= @last_id and every j in 0..i { @batches[j].id < @batches[i].id }
  }
  // So does a crowd's.
  claim every i in 0..@crowds.size {
    @crowds[i].id <= @last_crowd_id and every j in 0..i { @crowds[j].id < @crowds[i].id }
  }
  claim @setup.margin_minutes < @setup.holding_minutes
  claim @pace.counted_until <= max(@clock, @setup.hours.opens_at)

  // This is proved of each method, though the C header lists it as not proved. See README.md.
  claim every method {
    @clock >= old @clock and @setup.holding_minutes == old @setup.holding_minutes
  }

  // **Holding limit.** Nothing restarts a batch's holding time. It's proved of each method too.
  claim every method {
    every before in old @batches {
      every after in @batches {
        if after.id == before.id and before.stage is :ready(_) {
          rules.is_no_fresher(after, before)
        }
      }
    }
  }

  // Only a pour shortens it. It does so by `change_pots`, whose other callers prove this.
  claim every method except [pour, change_pots] {
    every before in old @batches {
      every after in @batches {
        if after.id == before.id and before.stage is :ready(_) {
          rules.finish_time(after) == rules.finish_time(before)
        }
      }
    }
  }

// A dish is refused if nobody takes it, or if its half batch is empty or larger than its full one.
export fn Kitchen.new(now: Time, setup: Setup, dishes: [Dish]) -> Kitchen fails BadSetup {
  claim succeeds
    == (rules.is_good_menu(dishes)
      and setup.margin_minutes < setup.holding_minutes
      and setup.pace_minutes > 0
      and setup.hours.opens_at < setup.hours.closes_at)
  claim if succeeds {
    result.setup == setup and result.dishes == dishes and result.clock == now
  }

  claim if succeeds {
    result.batches.is_empty() and result.put_off_until.is_empty()
  }

  claim if succeeds { result.crowds.is_empty() and result.last_crowd_id == 0 }

  if dishes.is_empty() { fail :no_dishes }
  if dishes.find_where(dish => not dish.is_valid()) is some(index) { fail :bad_dish(index) }
  if setup.margin_minutes >= setup.holding_minutes { fail :margin_too_long }
  if setup.pace_minutes == 0 { fail :no_pace_minutes }
  if setup.hours.closes_at <= setup.hours.opens_at { fail :bad_hours }

  Kitchen { setup, dishes, clock: now, pace: new_pace(setup, now) }
}

// Reports roughly how many guests have come since the last count, or since the hall opened. If the
// kitchen was made, or given a new opening time, later than that, count from then. Report 0 too,
// since the pace stays as it was until the next count. Count the booked crowds' guests as well.
export fn Kitchen.count_heads(edit self, now: Time, guests: u16) fails Refusal {
  claim if fails { identical(self, old self) }
  claim succeeds == (now >= old @clock and now >= @setup.hours.opens_at)
  claim if succeeds {
    identical(self, Kitchen {
      ..old self,
      clock: now,
      pace: @pace,
      batches: @batches,
      recount: @recount,
    })
  }

  claim rules.are_same_batches(@batches, old @batches)

  // **No crowd is cooked for twice.** A count that's as booked keeps the pace within its limits.
  claim every limits: Limits {
    if succeeds
        and (old @pace).is_as_booked(limits, @crowds, @setup.hours)
        and came_as_booked(guests, old @pace.counted_until, now, limits, @crowds, @setup.hours) {
      @pace.is_as_booked(limits, @crowds, @setup.hours)
    }
  }

  @check_clock(now)
  if now < @setup.hours.opens_at { fail :not_open_yet }

  earlier_pace = @pace.guests_per_hour(@crowds, @setup.hours)
  count = @pace.record(now, guests)
  spread = Spread(count, earlier_pace, @crowds, @setup.hours)
  holding = seconds(@setup.holding_minutes)
  for id, dish in @dishes {
    @recount.settle(edit @batches, id, dish.servings_per_100_guests, spread, holding)
  }

  @clock = now
}

// Changes the hours. A new opening time begins a new meal, at the expected pace. Count just before
// that, or the uncounted guests are guessed from the new hours and the old pace, and the guess
// stands. The next count is of those who came since the change.
export fn Kitchen.set_hours(edit self, now: Time, hours: Hours) fails Refusal {
  claim if fails { identical(self, old self) }
  claim succeeds == (now >= old @clock and hours.opens_at < hours.closes_at)
  claim if succeeds {
    identical(self, Kitchen {
      ..old self,
      clock: now,
      setup: @setup,
      pace: @pace,
      batches: @batches,
      recount: @recount,
    })
  }

  claim if succeeds { @setup == Setup { ..old @setup, hours } }
  claim rules.are_same_batches(@batches, old @batches)

  // A new closing time alone guesses nothing.
  claim if succeeds and hours.opens_at == old @setup.hours.opens_at {
    identical(self, Kitchen { ..old self, clock: now, setup: @setup })
  }

  @check_clock(now)
  if hours.closes_at <= hours.opens_at { fail :bad_hours }

  is_new_meal = hours.opens_at != @setup.hours.opens_at
  earlier_pace = @pace.guests_per_hour(@crowds, @setup.hours)
  @setup.hours = hours
  @clock = now
  if not is_new_meal { return }

  // Counting starts over, so the guests so far will never be counted.
  @pace = new_pace(@setup, now)
  conditions = Conditions { ..@conditions(), guests_per_hour: earlier_pace }
  for id in 0..@dishes.size {
    @recount.guess(edit @batches, @service(id, conditions))
    @recount.keep_guesses(edit @batches, id)
  }
}

// Reports how many volunteers are on hand, including those who are busy with a batch.
export fn Kitchen.set_volunteers(edit self, now: Time, volunteers: u16) fails Refusal {
  claim if fails { identical(self, old self) }
  claim succeeds == (now >= old @clock)
  claim if succeeds {
    identical(self, Kitchen { ..old self, clock: now, setup: @setup })
  }

  claim @setup == Setup { ..old @setup, resources: @setup.resources }
  claim if succeeds {
    @setup.resources == Resources { ..old @setup.resources, hands: volunteers }
  }

  @check_clock(now)
  @setup.resources.hands = volunteers
  @clock = now
}

// Reports how many burners and pots can be used, including those that are in use.
export fn Kitchen.set_equipment(edit self, now: Time, burners: u16, pots: u16) fails Refusal {
  claim if fails { identical(self, old self) }
  claim succeeds == (now >= old @clock)
  claim if succeeds {
    identical(self, Kitchen { ..old self, clock: now, setup: @setup })
  }

  claim @setup == Setup { ..old @setup, resources: @setup.resources }
  claim if succeeds {
    @setup.resources == Resources { ..old @setup.resources, burners, pots }
  }

  @check_clock(now)
  @setup.resources = Resources { ..@setup.resources, burners, pots }
  @clock = now
}

// Reports that the cooks began a new batch. It needn't have been called for, or fit what's free.
export fn Kitchen.start(edit self, now: Time, dish: DishId, size: BatchSize, step: Step) -> BatchId
    fails Refusal {
  claim if fails { identical(self, old self) }
  claim if succeeds {
    identical(self, Kitchen { ..old self, clock: now, batches: @batches, last_id: result })
  }

  claim if succeeds { result > old @last_id }

  // **The cooks have the last word.**
  claim succeeds == (now >= old @clock and 0 <= dish < @dishes.size)
  claim if succeeds {
    @batches
      == old @batches + [
        Batch {
          id: result,
          dish,
          size,
          recipe: @dishes[dish].recipe(size),
          stage: stage_of(step, now),
        },
      ]
  }

  @check_clock(now)
  recipe = (@dishes.get(dish) else fail Refusal.unknown_dish).recipe(size)

  @last_id += 1
  @batches.push(Batch { id: @last_id, dish, size, recipe, stage: stage_of(step, now) })
  @clock = now
  @last_id
}

// Reports that the cooks took a batch on to a later step. That needn't have been called for either.
export fn Kitchen.move_on(edit self, now: Time, id: BatchId, step: Step) fails Refusal {
  claim if fails { identical(self, old self) }
  claim if succeeds {
    identical(self, Kitchen { ..old self, clock: now, batches: @batches })
  }

  claim rules.only_stage_differs(@batches, old @batches, id)

  // **The cooks have the last word.**
  claim succeeds
    == (now >= old @clock
      and (old @batches).any(batch => batch.id == id and can_move_on(batch.stage, step)))
  claim if succeeds {
    @batches.any(batch => batch.id == id and batch.stage == stage_of(step, now))
  }

  @check_clock(now)
  at = @find_batch(id)
  if not can_move_on(@batches[at].stage, step) { fail :wrong_stage }

  @batches[at].stage = stage_of(step, now)
  @clock = now
}

// Reports that a batch's preparing or cooking finished just now, which frees its hands and burners.
export fn Kitchen.finish(edit self, now: Time, id: BatchId) fails Refusal {
  claim if fails { identical(self, old self) }
  claim if succeeds {
    identical(self, Kitchen { ..old self, clock: now, batches: @batches, recount: @recount })
  }

  claim rules.only_stage_differs(@batches, old @batches, id)
  claim succeeds
    == (now >= old @clock
      and (old @batches).any(
        batch => batch.id == id and batch.stage is :preparing(_) | :cooking(_)
      ))
  claim if succeeds {
    every at, before in old @batches {
      if before.id == id { rules.is_finished(@batches[at], before, now, now) }
    }
  }

  // **Holding limit.** It runs from this report.
  claim if succeeds {
    every batch in @batches {
      if batch.id == id and batch.stage is :ready(food) { food.finished_at == now }
    }
  }

  @check_clock(now)
  at = @find_batch(id)
  if @batches[at].stage is not :preparing(_) | :cooking(_) { fail :wrong_stage }

  @clock = now
  if @batches[at].stage is :preparing(_) {
    @batches[at].stage = :prepared
  } else {
    @change_pots(@batches[at].dish, :finished(@batches[at].cooked(now, now)))
  }
}

// Reports that a batch's cooking finished at a stated time, from when that began up to now. Its age
// and its holding limit run from then. But it's full now, and only now frees its hands and burners.
export fn Kitchen.finish_at(edit self, now: Time, id: BatchId, finished_at: Time) fails Refusal {
  claim if fails { identical(self, old self) }
  claim if succeeds {
    identical(self, Kitchen { ..old self, clock: now, batches: @batches, recount: @recount })
  }

  claim if finished_at == now { rules.only_stage_differs(@batches, old @batches, id) }

  // **No food is brought back.**
  claim @batches.size == (old @batches).size and every at, before in old @batches {
    if before.id == id {
      @batches[at] == Batch { ..before, stage: @batches[at].stage }
    } else {
      rules.is_same_batch(@batches[at], before)
        and rules.food_left(@batches[at]) <= rules.food_left(before)
    }
  }

  claim if succeeds and finished_at < now {
    every late in old @batches {
      every at, before in old @batches {
        if late.id == id
            and rules.is_next_to_serve(
              before,
              late.dish,
              old @batches,
              now,
              @setup.holding_minutes * 60,
            ) {
          rules.food_at_most(@batches[at]) == rules.food_left(@batches[at])
        }
      }
    }
  }

  claim succeeds
    == (now >= old @clock
      and (old @batches).any(
        batch => batch.id == id and batch.stage is :cooking(began) and began <= finished_at <= now
      ))

  // **Holding limit.** It runs from when the cooks say that the batch finished.
  claim if succeeds {
    every at, before in old @batches {
      if before.id == id { rules.is_finished(@batches[at], before, finished_at, now) }
    }
  }

  @check_clock(now)
  at = @find_batch(id)
  :cooking(began) = @batches[at].stage else fail :wrong_stage
  if not began <= finished_at <= now { fail :bad_finish_time }

  @clock = now
  @change_pots(@batches[at].dish, :finished(@batches[at].cooked(finished_at, now)))
}

// Reports that a batch's pot is empty, whether it was eaten or thrown out, at any stage.
export fn Kitchen.empty_pot(edit self, now: Time, id: BatchId) fails Refusal {
  claim if fails { identical(self, old self) }
  claim if succeeds {
    identical(self, Kitchen { ..old self, clock: now, batches: @batches, recount: @recount })
  }

  claim succeeds == (now >= old @clock and (old @batches).any(batch => batch.id == id))
  claim if succeeds {
    any at, emptied in old @batches {
      emptied.id == id and rules.are_same_batches(@batches, (old @batches).without(at))
    }
  }

  // **No food is brought back** to a pot that a late one went ahead of.
  claim every after in @batches {
    any before in old @batches { rules.is_not_refilled(after, before) }
  }

  @check_clock(now)
  at = @find_batch(id)
  @clock = now

  dish = @batches[at].dish
  if @batches[at].stage is not :ready(_) {
    _ = @batches.remove(at)
  } else if serving.is_expired(@batches[at], now, seconds(@setup.holding_minutes)) {
    @recount.throw_out(edit @batches, at, @service(dish, @conditions()))
  } else {
    @change_pots(dish, :emptied(id))
  }
}

// Reports that all of one finished batch was poured into another of its dish, which frees its pot.
// The other keeps its number and size, and has what both had left, up to 65,535 servings. Its age
// and its holding limit run from when the older of the two finished.
export fn Kitchen.pour(edit self, now: Time, from: BatchId, into: BatchId) fails Refusal {
  claim if fails { identical(self, old self) }
  claim if succeeds {
    identical(self, Kitchen { ..old self, clock: now, batches: @batches, recount: @recount })
  }

  claim succeeds
    == (now >= old @clock and any poured in old @batches {
      poured.id == from
        and any other in old @batches { other.id == into and rules.can_be_poured(poured, other) }
    })

  // **Holding limit.** It runs from when the older food finished. No other batch's changes.
  claim if succeeds {
    every from_at, poured in old @batches {
      if poured.id == from {
        rules.are_poured_together(@batches, (old @batches).without(from_at), poured, into)
      }
    }
  }

  // **Pouring makes no food,** and makes none fit to serve that wasn't.
  claim every dish: DishId {
    holding = @setup.holding_minutes * 60
    rules.food_of(dish, @batches) <= rules.food_of(dish, old @batches)
      and rules.food_to_serve(dish, @batches, now, holding)
        <= rules.food_to_serve(dish, old @batches, now, holding)
  }

  @check_clock(now)
  (from_at, into_at) = (@find_batch(from), @find_batch(into))
  if @batches[from_at].stage is not :ready(_) or @batches[into_at].stage is not :ready(_) {
    fail :wrong_stage
  }

  dish = @batches[into_at].dish
  if from == into or @batches[from_at].dish != dish { fail :bad_pour }

  @clock = now
  @change_pots(dish, :poured(Pour { from, into }))
}

// Turns down a dish's calls until a time, and lets the other dishes have what they would take. A
// time that has already come brings the calls back.
export fn Kitchen.put_off(edit self, now: Time, dish: DishId, until: Time) fails Refusal {
  claim if fails { identical(self, old self) }
  claim succeeds == (now >= old @clock and 0 <= dish < @dishes.size)
  claim if succeeds {
    identical(self, Kitchen { ..old self, clock: now, put_off_until: @put_off_until })
  }

  claim if succeeds { @put_off_until.get(dish) == until }
  claim every other: DishId {
    other == dish or @put_off_until.get(other) == (old @put_off_until).get(other)
  }

  @check_clock(now)
  if not 0 <= dish < @dishes.size { fail :unknown_dish }

  @put_off_until[dish] = until
  @clock = now
}

// Books a crowd on top of the walk-ins, and returns its number. It needs some guests, and has to
// end after it starts. It may have begun or ended already, to explain guests who came unannounced.
export fn Kitchen.book_crowd(
  edit self,
  now: Time,
  guests: u16,
  starts_at: Time,
  ends_at: Time,
) -> CrowdId fails Refusal {
  claim if fails { identical(self, old self) }
  claim succeeds == (now >= old @clock and guests > 0 and starts_at < ends_at)
  claim if succeeds {
    identical(self, Kitchen { ..old self, clock: now, crowds: @crowds, last_crowd_id: result })
  }

  claim if succeeds {
    result == old @last_crowd_id + 1
      and @crowds == old @crowds + [Crowd { id: result, guests, starts_at, ends_at }]
  }

  @check_clock(now)
  if guests == 0 or ends_at <= starts_at { fail :bad_crowd }

  @last_crowd_id += 1
  @crowds.push(Crowd { id: @last_crowd_id, guests, starts_at, ends_at })
  @clock = now
  @last_crowd_id
}

// Cancels a crowd, even one that has ended. Until then, one that didn't come lowers the pace.
export fn Kitchen.cancel_crowd(edit self, now: Time, id: CrowdId) fails Refusal {
  claim if fails { identical(self, old self) }
  claim succeeds == (now >= old @clock and (old @crowds).any(crowd => crowd.id == id))
  claim if succeeds {
    identical(self, Kitchen { ..old self, clock: now, crowds: @crowds })
  }

  claim if succeeds { @crowds == (old @crowds).filter(crowd => crowd.id != id) }

  @check_clock(now)
  if not @crowds.any(crowd => crowd.id == id) { fail :unknown_crowd }

  @crowds.retain(crowd => crowd.id != id)
  @clock = now
}

// Says what to do now. Ask again after each report, and as time passes.
export fn Kitchen.advise(edit self, now: Time) -> Advice fails Refusal {
  claim fails == (now < old @clock)
  claim identical(self, Kitchen { ..old self, clock: max(now, old @clock) })

  // src/promises.stet spells out each of these.
  claim if succeeds { @shows_how_things_stand(result) }
  claim if succeeds { @offers_oldest_that_keeps(result) }
  claim if succeeds {
    result.guests_per_hour == @pace.guests_per_hour(@crowds, @setup.hours)
  }

  claim if succeeds { @pace_leaves_out_crowds(result) }
  claim if succeeds {
    @counts_food_that_is_cooking(result, soonest_first(@batches, now))
  }

  claim if succeeds { @hides_no_dish_that_is_out(result) }
  claim if succeeds {
    @work_follows_from_food(result, soonest_first(@batches, now))
  }

  claim if succeeds { @calls_nothing_too_early(result) }
  claim if succeeds { @avoids_harms(result, soonest_first(@batches, now)) }
  claim if succeeds { @calls_fit(result) }
  claim if succeeds { @calls_can_be_followed(result) }
  claim if succeeds { @most_urgent_goes_first(result) }
  claim if succeeds { @only_waits_if_it_has_to(result) }

  @check_clock(now)
  @clock = now

  conditions = @conditions()
  free = left_free(@setup.resources, @batches)
  in_order = soonest_first(@batches, now)
  plan = @plan(in_order, conditions, free)
  Advice {
    calls: plan.calls,
    waiting: plan.waiting,
    guests_per_hour: conditions.guests_per_hour,
    dishes: List.filled_by(@dishes.size, dish => @outlook(dish, in_order, conditions)),
    expired: @batches
      .filter(batch => serving.is_expired(batch, now, conditions.holding))
      .map(batch => batch.id),
    batches: @batches,
    free,
    has_closed: now >= conditions.hours.closes_at,
    crowds: @crowds.filter(crowd => now < crowd.ends_at),
  }
}

// ---- What the reports share ----

// Changes a dish's finished pots now. The guests since the last count are only guessed at if the
// change needs that.
inline fn Kitchen.change_pots(edit self, dish: DishId, event: Event) {
  proved require event.can_happen_to(@batches)

  change = Change { dish, time: @clock, event }
  if change.may_reorder() { @recount.guess(edit @batches, @service(dish, @conditions())) }
  @recount.record(edit @batches, change, seconds(@setup.holding_minutes))
}

fn Kitchen.conditions(self) -> Conditions {
  Conditions {
    now: @clock,
    hours: @setup.hours,
    holding: seconds(@setup.holding_minutes),
    margin: seconds(@setup.margin_minutes),
    guests_per_hour: @pace.guests_per_hour(@crowds, @setup.hours),
    schedule: Frozen.of(Schedule(@crowds, @setup.hours)),
  }
}

fn Kitchen.service(self, dish: DishId, conditions: Conditions) -> Service {
  Service { dish_id: dish, dish: @dishes[dish], conditions }
}

fn Kitchen.check_clock(self, now: Time) fails Refusal {
  if now < @clock { fail :clock_went_back }
}

fn Kitchen.find_batch(self, id: BatchId) -> Size fails Refusal {
  at = position(@batches, id)
  if @batches.get(at) is some(batch) and batch.id == id { at } else { fail :unknown_batch }
}

fn new_pace(setup: Setup, now: Time) -> Pace {
  Pace.new(
    max(now, setup.hours.opens_at),
    seconds(setup.pace_minutes),
    setup.expected_guests_per_hour,
  )
}
