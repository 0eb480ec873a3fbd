// Calls that have to come in time, though one size takes much longer than the other.

import random { Rng }
import ../langar { Hours, Kitchen, Setup }
import ../src/clock { Time }
import ../src/menu { Dish, Recipe }
import ../src/resources { Resources }
import ./helpers {
  all_calls, clock_text, describe, draw, draw_dish, follow, is_done, minute, time_of,
}
import ./kitchens { dal, display_menu, display_setup, rice, sabzi }

// Half dal cooks in 20 minutes, and batch 1 lasts until it expires at 14:15.
fn quiet_afternoon() -> Kitchen {
  var dishes = copy display_menu
  dishes[dal].half.cook_minutes = 20
  var kitchen = Kitchen.new(0, display_setup, dishes)
  kitchen.set_hours(time_of(11, 0), Hours { opens_at: time_of(12, 0), closes_at: time_of(18, 0) })
  for other in [sabzi, rice] { kitchen.put_off(time_of(11, 0), other, time_of(18, 0)) }
  kitchen.finish(time_of(12, 15), kitchen.start(time_of(11, 30), dal, :full, :cook))
  kitchen.count_heads(time_of(12, 15), 10)
  kitchen
}

fn with_two_crowds() -> Kitchen {
  var kitchen = quiet_afternoon()
  _ = kitchen.book_crowd(time_of(12, 15), 85, time_of(14, 15), time_of(14, 20))
  _ = kitchen.book_crowd(time_of(12, 15), 150, time_of(16, 20), time_of(16, 25))
  kitchen
}

// ---- A pot that will be too late ----

// Batch 2 is cooking until 14:28, and batch 3 is a half that's prepared by 13:45.
fn cook_too_late(edit kitchen: Kitchen) {
  _ = kitchen.start(time_of(13, 3), dal, :full, :soak)
  _ = kitchen.start(time_of(13, 5), dal, :half, :soak)
  kitchen.move_on(time_of(13, 33), 2, :prepare)
  kitchen.move_on(time_of(13, 35), 3, :prepare)
  kitchen.finish(time_of(13, 43), 2)
  kitchen.move_on(time_of(13, 43), 2, :cook)
  kitchen.finish(time_of(13, 45), 3)
}

test "a prepared half is called ahead of a pot that will be too late, with or without crowds" {
  var kitchen = if each(true, false) { with_two_crowds() } else { quiet_afternoon() }
  cook_too_late(edit kitchen)
  now = time_of(13, 45)
  expect all_calls(edit kitchen, now) == [(dal, "cook half #3, 10 min")]
  expect kitchen.advise(now).dishes[dal].runs_out_at == Int(time_of(14, 15))
}

test "so it is if that pot would last until closing, and the pot still counts" {
  var kitchen = quiet_afternoon()
  cook_too_late(edit kitchen)
  now = time_of(13, 45)
  kitchen.set_hours(now, Hours { opens_at: time_of(12, 0), closes_at: time_of(16, 0) })
  _ = kitchen.book_crowd(now, 150, time_of(14, 30), time_of(14, 40))
  expect all_calls(edit kitchen, now) == [(dal, "cook half #3, 10 min")]
  kitchen.move_on(now, 3, :cook)
  expect all_calls(edit kitchen, now).is_empty()
  expect kitchen.advise(now).dishes[dal].runs_out_at is none
}

test "a soaked half is called ahead of it too, unless there's nobody to finish it" {
  var kitchen = quiet_afternoon()
  _ = kitchen.start(time_of(13, 0), dal, :half, :soak)
  _ = kitchen.start(time_of(13, 34), dal, :full, :cook)
  expect all_calls(edit kitchen, time_of(13, 34)).is_empty()
  now = time_of(13, 35)
  expect all_calls(edit kitchen, now) == [(dal, "prepare half #2, 10 min")]
  kitchen.set_volunteers(now, 0)
  expect all_calls(edit kitchen, now).is_empty() and kitchen.advise(now).waiting.is_empty()
}

test "a prepared half waits behind a pot that's just in time" {
  var kitchen = quiet_afternoon()
  kitchen.finish(time_of(13, 30), kitchen.start(time_of(13, 20), dal, :half, :prepare))
  _ = kitchen.start(time_of(13, 30), dal, :full, :cook)
  expect all_calls(edit kitchen, time_of(13, 45)).is_empty()
}

// ---- Sizes ----

test "a booking only turns a half into a full batch while that would be in time" {
  var kitchen = quiet_afternoon()
  (now, call) = each((time_of(12, 50), "soak full, 0 min"), (time_of(13, 5), "soak half, 10 min"))
  kitchen.set_volunteers(now, each(6, 0))  // Soaking takes nobody.
  _ = kitchen.book_crowd(now, 200, time_of(15, 30), time_of(15, 40))
  expect all_calls(edit kitchen, now) == [(dal, call)]
}

test "a late full batch only gives way to a half if a crowd is booked within the hours" {
  var kitchen = Kitchen.new(0, display_setup, [display_menu[dal]])
  now = time_of(10, 40)
  _ = kitchen.book_crowd(now, 50, time_of(15, 0), time_of(15, 10))
  expect all_calls(edit kitchen, now) == [(dal, "soak full, -5 min")]
  id = kitchen.book_crowd(now, 50, time_of(14, 0), time_of(14, 10))
  expect all_calls(edit kitchen, now) == [(dal, "soak half, 5 min")]
  kitchen.cancel_crowd(now, id)
  expect all_calls(edit kitchen, now) == [(dal, "soak full, -5 min")]
}

test "a half that the cooks began early doesn't turn a crowd's batches into halves" {
  var kitchen = Kitchen.new(0, display_setup, [display_menu[dal]])
  kitchen.set_equipment(0, 20, 8)
  kitchen.set_volunteers(0, 20)
  _ = kitchen.book_crowd(0, 600, time_of(12, 0), time_of(12, 40))
  _ = kitchen.start(time_of(10, 0), dal, :half, :soak)
  expect all_calls(edit kitchen, time_of(10, 31)) == [(dal, "soak full, 582 s")]
}

// ---- Following the calls ----

// Draws the board each minute until closing, reports the steps whose time is up, and follows the
// first call until none is left. Returns all that went wrong.
fn follow_calls(edit kitchen: Kitchen, from: Time) -> List<Text> {
  var faults = List<Text>(), now = from, advice = kitchen.advise(from)
  while not advice.has_closed {
    for batch in advice.batches {
      if is_done(batch, now) { kitchen.finish(now, batch.id) }
    }

    advice = kitchen.advise(now)
    time = clock_text(now)
    while advice.calls.first() is some(call) {
      if call.spare_seconds < 0 { faults.push("{time} late: {describe(call)}") }
      follow(edit kitchen, now, call)
      advice = kitchen.advise(now)
    }

    now += 60
    if advice.dishes[0].runs_out_at is some(out_at) and out_at < now { faults.push("{time} out") }
    advice = kitchen.advise(now)
  }

  faults
}

test "a full batch isn't called ahead of the half that's needed before it" {
  var kitchen = with_two_crowds()
  expect follow_calls(edit kitchen, from: time_of(12, 15)) == []
}

test "a booking for later doesn't make the next call late" {
  var kitchen = quiet_afternoon()
  _ = kitchen.book_crowd(time_of(12, 15), 300, time_of(16, 10), time_of(16, 25))
  expect follow_calls(edit kitchen, from: time_of(12, 15)) == []
}

test "with no booking, that call is for a half, at the margin" {
  var kitchen = quiet_afternoon()
  for now in time_of(12, 15)..time_of(13, 5) by 60 {
    expect all_calls(edit kitchen, now).is_empty()
  }

  expect all_calls(edit kitchen, time_of(13, 5)) == [(dal, "soak half, 10 min")]
}

test "a slow half for the end of the meal doesn't take the place of the full batch before it" {
  dish = Dish { ..display_menu[dal], half: Recipe { ..display_menu[dal].half, cook_minutes: 90 } }
  var kitchen = Kitchen.new(0, Setup { ..display_setup, expected_guests_per_hour: 300 }, [dish])
  kitchen.set_equipment(0, 20, 20)
  expect follow_calls(edit kitchen, from: time_of(9, 0)) == []
}

// It has one dish, and nothing has to be begun before 9:00.
fn draw_ample_kitchen(edit rng: Rng, crowds: Int) -> Kitchen {
  dish = draw_dish(edit rng)
  (noon, length) = (time_of(12, 0), draw(edit rng, 120, 360))
  plan = Setup {
    ..display_setup,
    resources: Resources { burners: 999, pots: 999, hands: 999 },
    margin_minutes: draw(edit rng, 1, 15),
    expected_guests_per_hour: draw(edit rng, 0, 20) * draw(edit rng, 1, 20),
    hours: Hours { opens_at: noon, closes_at: noon + minute(length) },
  }

  var kitchen = Kitchen.new(0, plan, [dish])
  for _ in 0..crowds {
    (guests, starts_at) = (draw(edit rng, 20, 300), noon + minute(draw(edit rng, 0, length - 1)))
    _ = kitchen.book_crowd(0, guests, starts_at, starts_at + minute(draw(edit rng, 2, 30)))
  }

  kitchen
}

test "cooks who follow every call in an ample kitchen feed any booked crowds" (seed: u32) {
  var rng = random.new(seed)
  var kitchen = draw_ample_kitchen(edit rng, crowds: 1 + seed % 4)
  expect follow_calls(edit kitchen, from: time_of(9, 0)).first() == none
}

test "cooks who follow every call in an ample kitchen feed a hall with no crowds" (seed: u32) {
  var rng = random.new(seed)
  var kitchen = draw_ample_kitchen(edit rng, crowds: 0)
  expect follow_calls(edit kitchen, from: time_of(9, 0)).first() == none
}
