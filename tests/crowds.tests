// Booked crowds, in the sample display's kitchen.

import ../langar { Hours }
import ./helpers { add_food, amounts, calls_for, outlook, time_of }
import ./kitchens { dal, display_kitchen, rice, with_rice }

// ---- The pace ----

test "the pace leaves out the guests that a crowd was due to bring, until it's cancelled" {
  var kitchen = display_kitchen()
  (guests, pace, pace_if_cancelled) =
    each((125, 150, 550), (155, 270, 670), (95, 30, 430), (25, 0, 150))
  id = kitchen.book_crowd(time_of(11, 0), 100, time_of(12, 30), time_of(12, 40))
  kitchen.count_heads(time_of(12, 30), 75)
  kitchen.count_heads(time_of(12, 40), u16(guests))
  expect kitchen.advise(time_of(12, 40)).guests_per_hour == pace
  kitchen.cancel_crowd(time_of(12, 41), id)
  expect kitchen.advise(time_of(12, 41)).guests_per_hour == pace_if_cancelled
}

test "a crowd that's booked afterward explains a count, as far as it's within the hours" {
  var kitchen = display_kitchen()
  kitchen.count_heads(time_of(12, 30), 75)
  kitchen.count_heads(time_of(12, 40), 125)
  expect kitchen.advise(time_of(12, 40)).guests_per_hour == 550
  _ = kitchen.book_crowd(time_of(12, 41), 100, time_of(12, 30), time_of(12, 40))
  expect kitchen.advise(time_of(12, 41)).guests_per_hour == 150
  kitchen.set_hours(time_of(12, 41), Hours { opens_at: time_of(12, 0), closes_at: time_of(12, 35) })
  expect kitchen.advise(time_of(12, 41)).guests_per_hour == 350
}

// ---- Planning ----

test "crowds bring a run-out time forward, even once they've ended, until they're cancelled" {
  var kitchen = with_rice(finished_at: time_of(11, 25))
  expect outlook(edit kitchen, time_of(11, 25), rice) == "#1, out 13:20"
  _ = kitchen.book_crowd(time_of(11, 30), 75, time_of(12, 20), time_of(12, 30))
  expect outlook(edit kitchen, time_of(11, 30), rice) == "#1, out 12:50"
  _ = kitchen.book_crowd(time_of(11, 30), 100, time_of(12, 25), time_of(12, 35))
  expect outlook(edit kitchen, time_of(11, 30), rice) == "#1, out 12:30"
  expect kitchen.advise(time_of(11, 30)).crowds.map(crowd => crowd.id) == [1, 2]

  kitchen.cancel_crowd(time_of(11, 40), 1)
  expect outlook(edit kitchen, time_of(11, 40), rice) == "#1, out 12:40"
  expect kitchen.advise(time_of(12, 34)).crowds.map(crowd => crowd.id) == [2]
  expect kitchen.advise(time_of(12, 35)).crowds.is_empty()
  expect outlook(edit kitchen, time_of(12, 35), rice) == "#1, out 12:40"
  kitchen.cancel_crowd(time_of(12, 36), 2)
  expect outlook(edit kitchen, time_of(12, 36), rice) == "#1, out 13:20"
}

test "only the part of a crowd that's within the current hours is planned for" {
  var kitchen = with_rice(finished_at: time_of(11, 25))
  _ = kitchen.book_crowd(time_of(11, 30), 100, time_of(11, 50), time_of(12, 10))
  expect outlook(edit kitchen, time_of(11, 30), rice) == "#1, out 13:00"
  kitchen.set_hours(time_of(11, 40), Hours { opens_at: time_of(11, 50), closes_at: time_of(15, 0) })
  expect kitchen.advise(time_of(11, 40)).crowds.size == 1
  expect outlook(edit kitchen, time_of(11, 40), rice) == "#1, out 12:30"
}

test "a crowd's batches are called ahead of it" {
  var kitchen = display_kitchen()
  kitchen.set_equipment(time_of(9, 0), 20, 40)
  kitchen.set_volunteers(time_of(9, 0), 40)
  is_booked = each(true, false)
  if is_booked {
    _ = kitchen.book_crowd(time_of(9, 0), 600, time_of(13, 0), time_of(13, 40))
  }

  _ = kitchen.start(time_of(11, 5), dal, :full, :cook)
  shown = outlook(edit kitchen, time_of(11, 5), dal)
  first = calls_for(edit kitchen, time_of(11, 35), dal)
  _ = kitchen.start(time_of(11, 35), dal, :full, :soak)
  second = calls_for(edit kitchen, time_of(11, 40), dal)
  if is_booked {
    expect shown == "none, out 13:02:51"
      and first == ["soak full, 171 s"]
      and second == ["soak full, 556 s"]
  } else {
    expect first.is_empty() and second.is_empty()
  }
}

test "in a quiet hall, a batch is only full if a crowd would eat it in time" {
  var kitchen = display_kitchen()
  now = time_of(12, 15)
  kitchen.count_heads(now, 5)
  expect kitchen.advise(now).guests_per_hour == 20
  expect calls_for(edit kitchen, now, rice) == ["cook half, -20 min"]

  var soon = copy kitchen
  _ = soon.book_crowd(now, 300, time_of(13, 0), time_of(13, 30))
  expect calls_for(edit soon, now, rice)[0] == "cook full, -25 min"
  _ = kitchen.book_crowd(now, 300, time_of(14, 30), time_of(15, 0))
  expect calls_for(edit kitchen, now, rice) == ["cook half, -20 min"]
}

// Pots don't share one second's guests. README.md lists this among the limits.
test "no pot lasts through a second in which more is wanted than it holds" {
  var kitchen = display_kitchen()
  (guests, runs_out_at) = each((199, "13:20:24"), (200, "12:00"))
  _ = kitchen.book_crowd(0, u16(guests), time_of(12, 0), time_of(12, 0) + 1)
  for _ in 0..2 { _ = add_food(edit kitchen, time_of(12, 0), dal) }
  expect outlook(edit kitchen, time_of(12, 0), dal) == "#1, out {runs_out_at}"
}

// ---- What's left in the pots ----

test "a count's guests came in proportion to the planned rate, and a cancellation doesn't undo that" {
  var kitchen = display_kitchen()
  _ = kitchen.book_crowd(time_of(11, 0), 75, time_of(12, 0), time_of(12, 10))
  _ = kitchen.start(time_of(11, 30), rice, :half, :cook)
  _ = kitchen.start(time_of(11, 30), rice, :full, :cook)
  kitchen.finish(time_of(11, 50), 1)
  kitchen.finish(time_of(11, 55), 2)
  kitchen.empty_pot(time_of(12, 10), 1)
  now = time_of(12, 30)
  kitchen.count_heads(now, 150)
  expect amounts(edit kitchen, now) == [90_00] and kitchen.advise(now).guests_per_hour == 150
  expect outlook(edit kitchen, now, rice) == "#2, out 13:30"

  kitchen.cancel_crowd(now, 1)
  expect amounts(edit kitchen, now) == [90_00] and kitchen.advise(now).guests_per_hour == 300
  expect outlook(edit kitchen, now, rice) == "#2, out 13:00"
}

test "that rate is the one from before the count, with at least one walk-in an hour" {
  var kitchen = display_kitchen()
  (earlier_guests, left) = each((75, 74_90), (0, 119_60))
  kitchen.count_heads(time_of(12, 30), u16(earlier_guests))
  _ = kitchen.book_crowd(time_of(12, 30), 225, time_of(12, 30), time_of(12, 40))
  _ = add_food(edit kitchen, time_of(12, 40), rice)

  // The plan had 50 in 300 coming after 12:40, or else a third of a guest in 225½.
  kitchen.count_heads(time_of(13, 0), 451)
  expect amounts(edit kitchen, time_of(13, 0)) == [u32(left)]
}

test "a late report's guess includes the crowd, and so does the count that replaces it" {
  var kitchen = display_kitchen()
  _ = kitchen.book_crowd(time_of(11, 0), 25, time_of(12, 5), time_of(12, 10))
  _ = kitchen.start(time_of(11, 30), rice, :half, :cook)
  kitchen.finish(time_of(11, 55), kitchen.start(time_of(11, 35), rice, :half, :cook))
  kitchen.finish_at(time_of(12, 20), 1, time_of(11, 50))
  expect amounts(edit kitchen, time_of(12, 20)) == [60_00, 15_00]
  expect outlook(edit kitchen, time_of(12, 20), rice) == "#1, out 13:10"

  kitchen.count_heads(time_of(12, 30), 100)
  expect amounts(edit kitchen, time_of(12, 30)) == [45_00, 15_00]
  expect outlook(edit kitchen, time_of(12, 30), rice) == "#1, out 13:10"
}

test "at a pace of 0, a late report guesses that only the crowds came" {
  var kitchen = with_rice(finished_at: time_of(11, 25))
  late = kitchen.start(time_of(12, 0), rice, :half, :cook)
  kitchen.count_heads(time_of(12, 15), 0)
  is_booked = each(true, false)
  if is_booked {
    _ = kitchen.book_crowd(time_of(12, 15), 50, time_of(12, 30), time_of(12, 40))
  }

  kitchen.finish_at(time_of(13, 15), late, time_of(12, 20))
  expect amounts(edit kitchen, time_of(13, 15))[0] == if is_booked { 90_00 } else { 120_00 }
}
