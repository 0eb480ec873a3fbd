// Pots that are reported late. The display's guests eat a half pot of rice in 40 minutes.

import ../langar { Hours, Kitchen }
import ./helpers { amounts, outlook, time_of }
import ./kitchens { display_kitchen, rice }

// Batch 1 is still down as cooking, and batch 2 is served from the opening at 12:00.
fn with_forgotten_pot() -> Kitchen {
  var kitchen = display_kitchen()
  _ = kitchen.start(time_of(11, 30), rice, :half, :cook)
  kitchen.finish(time_of(11, 55), kitchen.start(time_of(11, 35), rice, :half, :cook))
  kitchen
}

test "a late pot goes ahead of one that's partly served, which keeps its estimate" {
  var kitchen = with_forgotten_pot()
  kitchen.finish_at(time_of(12, 20), 1, time_of(11, 50))
  expect outlook(edit kitchen, time_of(12, 20), rice) == "#1, out 13:20"
  if each(true, false) {
    kitchen.count_heads(time_of(12, 30), 75)
    expect amounts(edit kitchen, time_of(12, 30)) == [45_00, 30_00]
    expect outlook(edit kitchen, time_of(12, 30), rice) == "#1, out 13:20"
  }

  kitchen.empty_pot(time_of(13, 0), 1)
  expect outlook(edit kitchen, time_of(13, 0), rice) == "#2, out 13:20"
}

test "emptying the late pot puts right a count that was too high, but refills nothing" {
  var kitchen = with_forgotten_pot()
  kitchen.count_heads(time_of(12, 20), 50)
  kitchen.finish_at(time_of(12, 20), 1, time_of(11, 50))
  kitchen.count_heads(time_of(13, 0), 125)
  expect amounts(edit kitchen, time_of(13, 0)) == [0, 15_00]
  kitchen.empty_pot(time_of(13, 0), 1)
  expect amounts(edit kitchen, time_of(13, 0)) == [30_00]
}

test "a pot that had expired when it was reported fed nobody" {
  var kitchen = with_forgotten_pot()
  kitchen.empty_pot(time_of(13, 10), 2)
  kitchen.finish(time_of(13, 10), kitchen.start(time_of(13, 10), rice, :half, :cook))
  kitchen.finish_at(time_of(13, 40), 1, time_of(11, 35))
  expect outlook(edit kitchen, time_of(13, 40), rice) == "#3, out 13:50"
  kitchen.empty_pot(time_of(13, 40), 1)
  expect outlook(edit kitchen, time_of(13, 40), rice) == "#3, out 13:50"
}

test "a late report takes no guests from a pot while the hall is closed" {
  var kitchen = with_forgotten_pot()
  kitchen.set_hours(time_of(12, 0), Hours { opens_at: time_of(12, 0), closes_at: time_of(12, 10) })
  kitchen.finish_at(time_of(12, 30), 1, time_of(11, 50))
  expect amounts(edit kitchen, time_of(12, 30)) == [60_00, 45_00]
}

test "a count replaces the guess at how many came before a late report" {
  var kitchen = with_forgotten_pot()
  kitchen.finish_at(time_of(12, 20), 1, time_of(11, 50))
  (guests, first, second) = each((120, 36_00, 12_00), (0, 60_00, 60_00))
  kitchen.count_heads(time_of(12, 30), u16(guests))
  expect amounts(edit kitchen, time_of(12, 30)) == [u32(first), u32(second)]
}

test "it does so even if the late pot has been emptied by then" {
  var kitchen = with_forgotten_pot()
  kitchen.finish_at(time_of(12, 20), 1, time_of(11, 50))
  kitchen.empty_pot(time_of(12, 45), 1)
  kitchen.count_heads(time_of(12, 46), 46 * 4)
  expect amounts(edit kitchen, time_of(12, 46)) == [9_60]
}

test "the guess stands if a new meal begins before the count" {
  var kitchen = with_forgotten_pot()
  kitchen.finish_at(time_of(12, 20), 1, time_of(11, 50))
  kitchen.set_hours(time_of(12, 20), Hours { opens_at: time_of(13, 0), closes_at: time_of(15, 0) })
  kitchen.count_heads(time_of(13, 10), 25)
  expect amounts(edit kitchen, time_of(13, 10)) == [45_00, 30_00]
}

test "guests aren't lost with a pot that's emptied before it was offered or they were counted" {
  var kitchen = with_forgotten_pot()
  for _ in 0..2 {
    kitchen.finish(time_of(12, 0), kitchen.start(time_of(12, 0), rice, :half, :cook))
  }

  kitchen.finish_at(time_of(12, 20), 1, time_of(11, 50))
  kitchen.empty_pot(time_of(13, 30), 3)
  kitchen.count_heads(time_of(13, 30), 225)
  expect amounts(edit kitchen, time_of(13, 30)) == [0, 0, 45_00]
}
