// Presses any buttons in any order, and checks the advice after each press.

import ../langar { Advice, Hours, Kitchen, Setup }
import ../src/batch { Batch }
import ../src/clock { Time }
import ../src/crowd { Crowd }
import ../src/menu { BatchSize, Dish, Step }
import ./helpers { follow, minute, outlook }
import ./kitchens { small_menu, small_setup }

type Few = u16 where it <= 6
type Which = Int where 0 <= it <= 1

// Its times are in steps that don't divide an hour, and it may go past closing.
type Booking { guests: u8, start: u8, length: u8 }

// A batch is named by its place on the board, so that most presses reach one.
type Press =
  | wait(u8)
  | count(u8)
  | volunteers(Few)
  | equipment(Few, Few)
  | start(Which, BatchSize, Step)
  | move_on(Few, Step)
  | finish(Few)
  | finish_late(Few, u8)
  | finish_all
  | empty(Few)
  | pour(Few, Few)
  | put_off(Which, u8)
  | book(Booking)
  | cancel(Few)
  | follow_calls

const closes = 3 * 3600

type Day { kitchen: Kitchen, now: Time = 0, crowds: List<Crowd> = [] }

fn Day.new() -> Day {
  Day {
    kitchen: Kitchen.new(
      0,
      Setup { ..small_setup, holding_minutes: 45, hours: Hours { opens_at: 0, closes_at: closes } },
      small_menu,
    ),
  }
}

fn Day.advice(edit self) -> Advice { @kitchen.advise(@now) }

fn Day.press(edit self, press: Press) {
  advice = @advice()
  ids = advice.batches.map(batch => batch.id)
  match press {
    :wait(time) => @now += u32(time) * 7
    :count(guests) => @kitchen.count_heads(@now, guests)
    :volunteers(hands) => @kitchen.set_volunteers(@now, hands)
    :equipment(burners, pots) => @kitchen.set_equipment(@now, burners, pots)
    :start(dish, size, step) => _ = @kitchen.start(@now, dish, size, step)
    :move_on(at, step) => if ids.get(at) is some(id) {
      @kitchen.move_on(@now, id, step) catch :wrong_stage {}
    }
    :finish(at) => if ids.get(at) is some(id) {
      @kitchen.finish(@now, id) catch :wrong_stage {}
    }
    :finish_late(at, minutes) => {
      if advice.batches.get(at) is some(batch) and batch.stage is :cooking(began) {
        @kitchen.finish_at(@now, batch.id, min(began + minute(minutes), @now))
      }
    }
    :finish_all => for id in ids {
      @kitchen.finish(@now, id) catch :wrong_stage {}
    }
    :empty(at) => if ids.get(at) is some(id) { @kitchen.empty_pot(@now, id) }
    :pour(from, into) => {
      finished = advice.batches.filter(batch => batch.stage is :ready(_))
      if finished.size > 1 {
        (poured, other) = (finished[from % finished.size], finished[into % finished.size])
        @kitchen.pour(@now, poured.id, other.id) catch :bad_pour {}
      }
    }
    :put_off(dish, minutes) => @kitchen.put_off(@now, dish, @now + minute(minutes))
    :book(booking) => {
      (guests, starts_at) = (u16(booking.guests) + 1, u32(booking.start) * 43)
      ends_at = starts_at + u32(booking.length) * 13 + 1
      id = @kitchen.book_crowd(@now, guests, starts_at, ends_at)
      @crowds.push(Crowd { id, guests, starts_at, ends_at })
    }
    :cancel(at) => if at < @crowds.size { @kitchen.cancel_crowd(@now, @crowds.remove(at).id) }
    :follow_calls => for call in advice.calls { follow(edit @kitchen, @now, call) }
  }
}

test "every call can be followed, and takes just what it said" (presses: List<Press>) {
  var day = Day()
  for press in presses {
    day.press(press)
    before = day.advice()
    var obedient = copy day
    obedient.press(:follow_calls)
    after = obedient.advice().free
    expect after.burners + before.calls.sum(call => call.needs.burners) == before.free.burners
    expect after.pots + before.calls.sum(call => call.needs.pots) == before.free.pots
    expect after.hands + before.calls.sum(call => call.needs.hands) == before.free.hands
  }
}

test "a dish isn't left to run out with nothing done or said" (presses: List<Press>) {
  var day = Day()
  for press in presses {
    day.press(press)
    advice = day.advice()
    for id, outlook in advice.dishes {
      is_nearly_out = outlook.runs_out_at is some(time) and time <= day.now + minute(25)
      is_on_its_way = advice.batches.any(batch => batch.dish == id and batch.stage is not :ready(_))
      is_asked_for = advice.calls.any(call => call.dish == id)
        or advice.waiting.any(each => each.call.dish == id)
      is_too_late = day.now + minute(70) >= closes
      expect not is_nearly_out or is_on_its_way or is_asked_for or is_too_late or outlook.is_put_off
    }
  }
}

// `left` is in 360,000ths of a serving, so that one second's guests eat a whole number of them.
type Pot { order: Int, from: Int, until: Int, left: Int }

fn to_pot(batch: Batch, now: Int) -> Pot? {
  match batch.stage {
    :ready(food) => Pot {
      order: food.finished_at,
      from: food.as_of,
      until: food.finished_at + 45 * 60,
      left: Int(food.hundredths_left) * 3600,
    }
    :cooking(began) => {
      done = max(now, began + Int(batch.recipe.cook_minutes) * 60)
      Pot {
        order: done + 1,
        from: max(done, now + 1),  // It can't be served until it's reported finished.
        until: done + 45 * 60,
        left: Int(batch.recipe.servings) * 360_000,
      }
    }
    else => none
  }
}

// Returns the guests an hour who are planned for in each second until closing.
fn planned_rates(pace: Int, crowds: [Crowd]) -> List<Int> {
  var rates = List.filled(closes, max(pace, 1))
  for crowd in crowds {
    rate = (Int(crowd.guests) * 3600).ceil_div(crowd.ends_at - crowd.starts_at)
    for second in crowd.starts_at..min(crowd.ends_at, closes) { rates[second] += rate }
  }

  rates
}

// Serves the hall one second at a time, and returns the first from `now` on when there's nothing.
fn slow_run_out(advice: Advice, rates: [Int], id: Int, dish: Dish, now: Int) -> Int? {
  var pots = advice.batches
    .filter(batch => batch.dish == id)
    .filter_map(batch => to_pot(batch, now))
    .sorted_by(pot => pot.order)
  var at = 0
  for second in 0..closes {
    appetite = rates[second] * dish.servings_per_100_guests
    while at < pots.size
        and second >= pots[at].from
        and (second >= pots[at].until or pots[at].left < appetite) {
      at += 1
    }

    if at < pots.size and second >= pots[at].from {
      pots[at].left -= appetite
    } else if second >= now {
      return second
    }
  }

  none
}

test "the projection agrees with serving the hall second by second" (presses: List<Press>) {
  var day = Day()
  for press in presses { day.press(press) }
  advice = day.advice()
  rates = planned_rates(advice.guests_per_hour, day.crowds)
  for id, dish in small_menu {
    expect advice.dishes[id].runs_out_at == slow_run_out(advice, rates, id, dish, day.now)
  }
}
