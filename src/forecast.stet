// How long the food lasts, as the claims use it. workload.stet has the work that this leaves. Like
// rules.stet, this calls none of the library's code.

import ./arrivals { Flow }
import ./batch { Batch }
import ./rules
import ./service { Conditions }

// What one dish's forecast takes as given. `appetite` is its servings for each 100 guests.
pub spec data Hall { conditions: Conditions, appetite: Int }

// How many guest parts this much is enough for.
spec fn enough_for(hundredths: Int, hall: Hall) -> Int {
  max(hundredths, 0) * 3600 / max(hall.appetite, 1)
}

// The last whole second by which the guests since `from` have wanted no more than this much.
pub spec fn eaten_at(hundredths: Int, from: Int, hall: Hall) -> Int {
  arrivals.last_second(from, enough_for(hundredths, hall), hall.flow())
}

pub spec fn Hall.flow(self) -> Flow {
  schedule = @conditions.schedule
  Flow { pace: @conditions.guests_per_hour, crowds: schedule.crowds, hours: schedule.hours }
}

// When a batch was finished, or else the soonest that it could be.
pub spec fn ready_at(batch: Batch, now: Int) -> Int {
  soak = Int(batch.recipe.soak_minutes) * 60
  prepare = Int(batch.recipe.prepare_minutes) * 60
  cook = Int(batch.recipe.cook_minutes) * 60
  match batch.stage {
    :soaking(began) => max(began + soak, now) + prepare + cook
    :preparing(began) => max(began + prepare, now) + cook
    :prepared => now + cook
    :cooking(began) => max(began + cook, now)
    :ready(food) => food.finished_at
  }
}

// How long the food lasts with one more pot behind it. That's begun once it's there and the food
// ahead is gone, and ends when it's eaten or expires.
pub spec fn with_pot(lasts: Int, hundredths: Int, from: Int, finished: Int, hall: Hall) -> Int {
  max(lasts, min(eaten_at(hundredths, max(lasts, from), hall), finished + hall.conditions.holding))
}

pub spec fn with_finished(lasts: Int, pots: [Batch], hall: Hall) -> Int {
  claim result >= lasts

  last = pots.last() else return lasts
  ahead = with_finished(lasts, pots[..pots.size - 1], hall)
  :ready(food) = last.stage else return ahead
  with_pot(ahead, food.hundredths_left, food.as_of, food.finished_at, hall)
}

pub spec fn with_cooking(lasts: Int, pots: [Batch], hall: Hall) -> Int {
  claim result >= lasts

  last = pots.last() else return lasts
  ahead = with_cooking(lasts, pots[..pots.size - 1], hall)
  done = ready_at(last, hall.conditions.now)
  with_pot(ahead, Int(last.recipe.servings) * 100, done, done, hall)
}

// Whether batches are in the order that they'll be eaten. The functions below take them so.
pub spec fn is_soonest_first(batches: [Batch], now: Int) -> Bool {
  every i in 0..batches.size {
    every j in i..batches.size { ready_at(batches[i], now) <= ready_at(batches[j], now) }
  }
}

pub spec fn finished(batches: [Batch], dish: Int) -> [Batch] {
  batches.filter(batch => batch.dish == dish and batch.stage is :ready(_))
}

pub spec fn cooking(batches: [Batch], dish: Int) -> [Batch] {
  batches.filter(batch => batch.dish == dish and batch.stage is :cooking(_))
}

// When the last of a dish's finished food is gone.
pub spec fn on_hand_until(batches: [Batch], dish: Int, hall: Hall) -> Int {
  max(
    with_finished(hall.conditions.hours.opens_at, finished(batches, dish), hall),
    hall.conditions.now,
  )
}

// When the food that's cooking is gone too.
pub spec fn food_lasts_until(batches: [Batch], dish: Int, hall: Hall) -> Int {
  with_cooking(on_hand_until(batches, dish, hall), cooking(batches, dish), hall)
}

// The first time that the food is gone while the next pot is still cooking.
pub spec fn first_gap(lasts: Int, pots: [Batch], hall: Hall) -> Int? {
  claim if lasts <= hall.conditions.now and pots.size > 0 { result == lasts }

  last = pots.last() else return none
  if first_gap(lasts, pots[..pots.size - 1], hall) is some(gap) { return gap }
  ahead = with_cooking(lasts, pots[..pots.size - 1], hall)
  if ahead < max(ready_at(last, hall.conditions.now), hall.conditions.now + 1) {
    ahead
  } else {
    none
  }
}

pub spec fn runs_out_at(batches: [Batch], dish: Int, hall: Hall) -> Int? {
  gap = first_gap(on_hand_until(batches, dish, hall), cooking(batches, dish), hall)
  time = gap else food_lasts_until(batches, dish, hall)
  if time < hall.conditions.hours.closes_at { time } else { none }
}

// When all of these pots would be eaten, if they were served one after another from this time.
pub spec fn all_eaten_at(from: Int, pots: [Batch], hall: Hall) -> Int {
  last = pots.last() else return from
  eaten_at(Int(last.recipe.servings) * 100, all_eaten_at(from, pots[..pots.size - 1], hall), hall)
}

// **Food that's cooking counts.** In whatever order the pots come, all of their servings are added
// to the food on hand, as far ahead as the holding limit. Each counts from when it will be ready.
pub proof fn cooking_counts(lasts: Int, pots: [Batch], hall: Hall) {
  spec now = hall.conditions.now
  spec holding = hall.conditions.holding

  require every pot in pots { pot.stage is :cooking(_) }

  claim with_cooking(lasts, pots, hall) >= min(all_eaten_at(lasts, pots, hall), now + holding)
  claim every pot in pots {
    done = ready_at(pot, now)
    with_cooking(lasts, pots, hall)
      >= min(eaten_at(Int(pot.recipe.servings) * 100, done, hall), done + holding)
  }

  if pots.last() is some(last) {
    ahead = pots[..pots.size - 1]
    cooking_counts(lasts, ahead, hall)

    (amount, done) = (Int(last.recipe.servings) * 100, ready_at(last, now))
    from = max(with_cooking(lasts, ahead, hall), done)
    is_eaten_no_later(amount, done, hall, from, hall)
    is_eaten_no_later(amount, min(all_eaten_at(lasts, ahead, hall), from), hall, from, hall)
  }
}

// The pots can be taken from the front as well as from the back.
pub proof fn first_pot_goes_first(lasts: Int, pots: [Batch], hall: Hall) {
  require pots.size > 0

  spec done = ready_at(pots[0], hall.conditions.now)
  spec next = with_pot(lasts, Int(pots[0].recipe.servings) * 100, done, done, hall)

  claim with_cooking(lasts, pots, hall) == with_cooking(next, pots[1..], hall)
  claim if lasts < max(done, hall.conditions.now + 1) {
    first_gap(lasts, pots, hall) == lasts
  } else {
    first_gap(lasts, pots, hall) == first_gap(next, pots[1..], hall)
  }

  if pots.size > 1 { first_pot_goes_first(lasts, pots[..pots.size - 1], hall) }
}

proof fn is_eaten_no_later(hundredths: Int, early: Int, busy: Hall, late: Int, quiet: Hall) {
  require early <= late and quiet.appetite == busy.appetite
  require arrivals.is_part_of(quiet.flow(), busy.flow())
  claim eaten_at(hundredths, early, busy) <= eaten_at(hundredths, late, quiet)

  arrivals.ends_no_later(early, busy.flow(), late, quiet.flow(), enough_for(hundredths, busy))
}

// No food is counted on once it has expired. So a dish with no batches is needed at once.
pub proof fn expired_food_does_not_count(batches: [Batch], dish: Int, hall: Hall, time: Int) {
  require time >= hall.conditions.now and time >= hall.conditions.hours.opens_at
  require have_expired_by(time, finished(batches, dish), hall)
  require have_expired_by(time, cooking(batches, dish), hall)
  claim food_lasts_until(batches, dish, hall) <= time

  pots_end_by(time, hall.conditions.hours.opens_at, finished(batches, dish), hall)

  // The cooking pots then start from a time that meets the same bound.
  pots_end_by(time, on_hand_until(batches, dish, hall), cooking(batches, dish), hall)
}

// A dish that has nothing to serve while the hall is open has run out, whatever is cooking.
pub proof fn unserved_dish_is_out(batches: [Batch], dish: Int, hall: Hall) {
  spec now = hall.conditions.now

  require hall.conditions.hours.opens_at <= now < hall.conditions.hours.closes_at
  require every batch in batches {
    not rules.may_serve(batch, dish, now, hall.conditions.holding)
  }

  claim runs_out_at(batches, dish, hall) == Int(now)

  pots_end_by(now, hall.conditions.hours.opens_at, finished(batches, dish), hall)
}

pub spec fn have_expired_by(time: Int, pots: [Batch], hall: Hall) -> Bool {
  every pot in pots {
    ready_at(pot, hall.conditions.now) + hall.conditions.holding <= time
  }
}

proof fn pots_end_by(time: Int, lasts: Int, pots: [Batch], hall: Hall) {
  require lasts <= time and have_expired_by(time, pots, hall)
  claim with_finished(lasts, pots, hall) <= time and with_cooking(lasts, pots, hall) <= time

  if pots.size > 0 { pots_end_by(time, lasts, pots[..pots.size - 1], hall) }
}

// **With no crowds,** food lasts just as long as the pace says, whenever it's served.
pub proof fn walk_ins_eat_evenly(hundredths: Int, from: Int, hall: Hall) {
  spec pace = max(hall.conditions.guests_per_hour, 1)

  require hall.flow().crowds.size == 0 and hundredths >= 0 and hall.appetite > 0

  claim eaten_at(hundredths, from, hall) == from + hundredths * 3600 / hall.appetite / pace

  parts = enough_for(hundredths, hall)
  arrivals.last_second_reaches(from + parts / pace, from, parts, hall.flow())
  arrivals.last_second_reaches(from + parts / pace + 1, from, parts, hall.flow())
}

// A dish that had a run-out time still has one, and it's no later.
pub spec fn is_no_later(after: Int?, before: Int?) -> Bool {
  limit = before else return true
  after is some(time) and time <= limit
}

// The two differ in nothing, but that the busy one may have more crowds.
spec fn only_adds_crowds(busy: Hall, quiet: Hall) -> Bool {
  (with_more, without) = (busy.conditions, quiet.conditions)
  arrivals.is_part_of(quiet.flow(), busy.flow())
    and busy.appetite == quiet.appetite
    and identical(with_more, Conditions { ..without, schedule: with_more.schedule })
}

pub proof fn crowds_add_no_time(batches: [Batch], dish: Int, busy: Hall, quiet: Hall) {
  require only_adds_crowds(busy, quiet)
  claim is_no_later(runs_out_at(batches, dish, busy), runs_out_at(batches, dish, quiet))

  opens_at = busy.conditions.hours.opens_at
  pots_end_no_later(finished(batches, dish), opens_at, busy, opens_at, quiet)

  (early, late) = (on_hand_until(batches, dish, busy), on_hand_until(batches, dish, quiet))
  pots_end_no_later(cooking(batches, dish), early, busy, late, quiet)
}

pub proof fn pots_end_no_later(pots: [Batch], early: Int, busy: Hall, late: Int, quiet: Hall) {
  require early <= late and only_adds_crowds(busy, quiet)
  claim with_finished(early, pots, busy) <= with_finished(late, pots, quiet)
  claim with_cooking(early, pots, busy) <= with_cooking(late, pots, quiet)
  claim is_no_later(first_gap(early, pots, busy), first_gap(late, pots, quiet))
  claim if first_gap(early, pots, busy) is some(gap) { gap <= with_cooking(early, pots, busy) }

  if pots.last() is some(last) {
    ahead = pots[..pots.size - 1]
    pots_end_no_later(ahead, early, busy, late, quiet)

    done = ready_at(last, busy.conditions.now)
    is_eaten_no_later(
      Int(last.recipe.servings) * 100,
      max(with_cooking(early, ahead, busy), done),
      busy,
      max(with_cooking(late, ahead, quiet), done),
      quiet,
    )
    if last.stage is :ready(food) {
      is_eaten_no_later(
        food.hundredths_left,
        max(with_finished(early, ahead, busy), food.as_of),
        busy,
        max(with_finished(late, ahead, quiet), food.as_of),
        quiet,
      )
    }
  }
}
