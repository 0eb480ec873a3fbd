// Pouring one pot into another. The display's guests eat a half pot of rice in 40 minutes.

import ../langar { Hours, Kitchen }
import ../src/batch { BatchId }
import ../src/clock { Time }
import ../src/menu { Dish, Recipe }
import ./helpers { all_calls, amounts, outlook, time_of }
import ./kitchens { dal, display_kitchen, display_menu, display_setup, rice, sabzi }

fn cook_half(edit kitchen: Kitchen, now: Time) -> BatchId { kitchen.start(now, rice, :half, :cook) }

fn two_halves() -> Kitchen {
  var kitchen = display_kitchen()
  for minutes in [30, 35] { _ = cook_half(edit kitchen, time_of(11, u32(minutes))) }
  kitchen.finish(time_of(11, 50), 1)
  kitchen.finish(time_of(11, 55), 2)
  kitchen
}

test "a pour frees a pot, and loses no food" {
  var kitchen = two_halves()
  now = time_of(12, 20)
  expect kitchen.advise(now).free.pots == 6
  expect outlook(edit kitchen, now, rice) == "#1, out 13:20"
  kitchen.pour(now, 2, 1)
  expect kitchen.advise(now).free.pots == 7
  expect kitchen.advise(now).batches.map(batch => (batch.id, batch.size)) == [(1, :half)]
  expect outlook(edit kitchen, now, rice) == "#1, out 13:20"

  kitchen.count_heads(time_of(12, 30), 75)
  expect amounts(edit kitchen, time_of(12, 30)) == [75_00]
  expect outlook(edit kitchen, time_of(12, 30), rice) == "#1, out 13:20"
  expect kitchen.empty_pot(time_of(12, 31), 2) fails :unknown_batch
  expect cook_half(edit kitchen, time_of(12, 31)) == 3
}

test "the pot that's freed goes to the most urgent work" {
  var kitchen = two_halves()
  kitchen.set_equipment(time_of(11, 55), 4, 2)
  now = time_of(12, 20)
  before = kitchen.advise(now)
  expect before.calls.is_empty()
  for dish in [dal, sabzi] {
    expect before.waiting.any(each => each.call.dish == dish and each.lacks.pots == 1)
  }

  kitchen.pour(now, 2, 1)
  expect all_calls(edit kitchen, now) == [(dal, "soak full, -85 min")]
  expect kitchen.advise(now).waiting.any(each => each.call.dish == sabzi and each.lacks.pots == 1)
}

test "when the pot ahead is emptied, two that were poured together count as both" {
  var kitchen = two_halves()
  kitchen.finish(time_of(12, 16), cook_half(edit kitchen, time_of(11, 56)))
  kitchen.pour(time_of(12, 20), 3, 2)
  now = time_of(12, 30)
  kitchen.count_heads(now, 125)
  expect kitchen.advise(now).dishes[rice].offered == 1
  expect amounts(edit kitchen, now) == [0, 105_00]
  kitchen.empty_pot(now, 1)
  expect amounts(edit kitchen, now) == [120_00]
  expect outlook(edit kitchen, now, rice) == "#2, out 13:18"
}

test "guests who found none before a pour aren't fed by it" {
  var kitchen = display_kitchen()
  for hour in [11, 12] {
    kitchen.finish(time_of(u32(hour), 50), cook_half(edit kitchen, time_of(u32(hour), 30)))
  }

  now = time_of(12, 55)
  expect outlook(edit kitchen, now, rice) == "#1, out 13:30"
  kitchen.pour(now, 2, 1)
  expect outlook(edit kitchen, now, rice) == "#1, out 13:30"
  kitchen.count_heads(time_of(13, 0), 150)
  expect amounts(edit kitchen, time_of(13, 0)) == [45_00]
}

test "a pot may have more than a full batch" {
  var kitchen = display_kitchen()
  _ = kitchen.start(time_of(11, 30), rice, :full, :cook)
  _ = cook_half(edit kitchen, time_of(11, 35))
  kitchen.finish(time_of(11, 55), 1)
  kitchen.finish(time_of(11, 56), 2)
  kitchen.pour(time_of(11, 58), 2, 1)
  expect amounts(edit kitchen, time_of(11, 58)) == [180_00]

  now = time_of(12, 30)
  kitchen.count_heads(now, 150)
  expect amounts(edit kitchen, now) == [90_00] and kitchen.advise(now).guests_per_hour == 300
  expect outlook(edit kitchen, now, rice) == "#1, out 13:00"
}

test "a late pot goes ahead of two that were poured together, which keep their estimate" {
  var kitchen = display_kitchen()
  for minutes in [30, 35, 40] { _ = cook_half(edit kitchen, time_of(11, u32(minutes))) }
  kitchen.finish(time_of(11, 55), 2)
  kitchen.finish(time_of(12, 0), 3)
  kitchen.pour(time_of(12, 10), 3, 2)
  kitchen.finish_at(time_of(12, 20), 1, time_of(11, 50))
  kitchen.count_heads(time_of(12, 30), 100)
  expect amounts(edit kitchen, time_of(12, 30)) == [40_00, 80_00]
  expect outlook(edit kitchen, time_of(12, 30), rice) == "#1, out 13:30"
  kitchen.empty_pot(time_of(12, 35), 1)
  expect amounts(edit kitchen, time_of(12, 35)) == [80_00]
  expect outlook(edit kitchen, time_of(12, 35), rice) == "#2, out 13:15"
}

test "a pour is refused for the clock, the batches, their stages, and then the pair" {
  var kitchen = two_halves()
  _ = kitchen.start(time_of(11, 55), dal, :full, :cook)
  _ = cook_half(edit kitchen, time_of(11, 55))
  now = time_of(12, 40)
  kitchen.finish(now, 3)
  before = kitchen.advise(now)
  expect kitchen.pour(time_of(12, 39), 9, 9) fails :clock_went_back
  expect kitchen.pour(now, 9, 4) fails :unknown_batch
  expect kitchen.pour(now, 4, 9) fails :unknown_batch
  expect kitchen.pour(now, 4, each(1, 3, 4)) fails :wrong_stage
  expect kitchen.pour(now, each(1, 3), 4) fails :wrong_stage
  expect kitchen.pour(now, each(1, 3), 1) fails :bad_pour
  expect kitchen.advise(now) == before
}

test "food keeps no longer for being poured into a newer pot" {
  var kitchen = two_halves()
  kitchen.count_heads(time_of(12, 20), 0)
  kitchen.pour(time_of(12, 20), 1, 2)
  expect outlook(edit kitchen, time_of(13, 50) - 1, rice) == "#2, out 13:50"
  advice = kitchen.advise(time_of(13, 50))
  expect advice.dishes[rice].offered is none and advice.expired == [2]
}

test "a pot goes ahead of the others when older food is poured into it" {
  var kitchen = two_halves()
  kitchen.finish(time_of(12, 16), cook_half(edit kitchen, time_of(11, 56)))
  kitchen.pour(time_of(12, 20), 1, 3)
  kitchen.count_heads(time_of(12, 30), 75)
  expect amounts(edit kitchen, time_of(12, 30)) == [60_00, 75_00]
  expect outlook(edit kitchen, time_of(12, 30), rice) == "#3, out 13:55"
}

test "fresh food that's mixed with expired food is thrown out with it" {
  var kitchen = two_halves()
  now = time_of(13, 50)
  kitchen.count_heads(now, 0)
  (from, into) = each((1, 2), (2, 1))
  kitchen.pour(now, from, into)
  expect kitchen.advise(now).expired == [into]
  expect outlook(edit kitchen, now, rice) == "none, out 13:50"
}

// Batches 2 and 3 both finish at 11:50.
fn with_tied_pots(first_finishes_at: Time) -> Kitchen {
  var kitchen = display_kitchen()
  for _ in 0..3 { _ = cook_half(edit kitchen, time_of(11, 30)) }
  for id in [2, 3] { kitchen.finish(time_of(11, 50), id) }
  kitchen.finish(first_finishes_at, 1)
  kitchen
}

test "food that was eaten isn't brought back when a pour puts its pot behind one of the same age" {
  (first_finishes_at, from, into, ahead, left) =
    each((time_of(11, 50), 1, 3, 2, u32(90_00)), (time_of(11, 55), 3, 1, 1, u32(30_00)))

  var kitchen = with_tied_pots(first_finishes_at)
  now = time_of(12, 20)
  kitchen.pour(now, from, into)
  expect kitchen.advise(now).dishes[rice].offered == ahead
  kitchen.empty_pot(now, ahead)
  expect amounts(edit kitchen, now) == [left]
  kitchen.count_heads(now, 50)
  expect amounts(edit kitchen, now) == [left]
}

test "a pour doesn't put right a count that was too high" {
  var kitchen = two_halves()
  kitchen.finish(time_of(12, 16), cook_half(edit kitchen, time_of(11, 56)))
  kitchen.count_heads(time_of(12, 30), 125)
  kitchen.pour(time_of(12, 30), 1, 3)
  expect amounts(edit kitchen, time_of(12, 30)) == [45_00, 60_00]
}

test "a pour's guess includes the crowds, and stands if a new meal begins before the count" {
  var kitchen = two_halves()
  now = time_of(12, 20)
  _ = kitchen.book_crowd(now, 25, time_of(12, 0), time_of(12, 10))
  kitchen.pour(now, 2, 1)
  expect amounts(edit kitchen, now) == [75_00]
  kitchen.set_hours(now, Hours { opens_at: time_of(13, 0), closes_at: time_of(15, 0) })
  kitchen.count_heads(time_of(13, 10), 25)
  expect amounts(edit kitchen, time_of(13, 10)) == [60_00]
}

test "a pot never counts as more than 65,535 servings" {
  half = display_menu[rice].half
  dish = Dish { servings_per_100_guests: 100, full: Recipe { ..half, servings: 40_000 }, half }
  var kitchen = Kitchen.new(0, display_setup, [dish])
  now = time_of(12, 0)
  for _ in 0..3 { kitchen.finish(now, kitchen.start(now, 0, :full, :cook)) }
  kitchen.pour(now, 3, 2)
  expect amounts(edit kitchen, now) == [40_000_00, 65_535_00]
  kitchen.count_heads(time_of(12, 10), 40_035)
  expect amounts(edit kitchen, time_of(12, 10)) == [0, 65_500_00]
  kitchen.empty_pot(time_of(12, 10), 1)
  expect amounts(edit kitchen, time_of(12, 10)) == [65_535_00]
}
