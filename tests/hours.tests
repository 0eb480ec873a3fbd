// Changing the hours in the middle of a meal. The display's guests eat 90 servings of rice an hour.

import ../langar { Hours }
import ../src/clock { Time }
import ./helpers { amounts, outlook, time_of }
import ./kitchens { display_setup, rice, with_rice }

fn opening_at(opens_at: Time) -> Hours { Hours { ..display_setup.hours, opens_at } }

test "a new opening time guesses the uncounted guests by the new hours, and that stands" {
  var kitchen = with_rice(finished_at: time_of(11, 55))
  kitchen.set_hours(time_of(12, 40), opening_at(time_of(11, 55)))
  expect amounts(edit kitchen, time_of(12, 40)) == [52_50]
  expect kitchen.advise(time_of(12, 40)).guests_per_hour == 150
  expect outlook(edit kitchen, time_of(12, 40), rice) == "#1, out 13:15"
  kitchen.count_heads(time_of(12, 46), 15)
  expect amounts(edit kitchen, time_of(12, 46)) == [43_50]
  expect kitchen.advise(time_of(12, 46)).guests_per_hour == 150
  expect outlook(edit kitchen, time_of(12, 46), rice) == "#1, out 13:15"
}

test "the guess goes by the pace from before the change, which then starts over" {
  var kitchen = with_rice(finished_at: time_of(11, 55))
  kitchen.count_heads(time_of(12, 20), 100)
  kitchen.set_hours(time_of(12, 30), opening_at(time_of(11, 55)))
  expect amounts(edit kitchen, time_of(12, 30)) == [30_00]
  expect kitchen.advise(time_of(12, 30)).guests_per_hour == 150
  expect outlook(edit kitchen, time_of(12, 30), rice) == "#1, out 12:50"
}

test "that pace allows for the crowds in the old hours, and the guess for those in the new" {
  var kitchen = with_rice(finished_at: time_of(11, 55))
  _ = kitchen.book_crowd(time_of(12, 0), 50, time_of(12, 0), time_of(12, 25))
  kitchen.count_heads(time_of(12, 10), 45)
  kitchen.set_hours(time_of(12, 30), opening_at(time_of(12, 20)))
  expect amounts(edit kitchen, time_of(12, 30)) == [72_00]
}

test "it guesses nobody if the hall isn't open yet by the new hours" {
  var kitchen = with_rice(finished_at: time_of(11, 55))
  kitchen.set_hours(time_of(12, 20), opening_at(time_of(12, 30)))
  expect amounts(edit kitchen, time_of(12, 20)) == [120_00]
  expect kitchen.advise(time_of(12, 20)).guests_per_hour == 150
  expect outlook(edit kitchen, time_of(12, 20), rice) == "#1, out 13:50"
}

test "a new closing time guesses nothing" {
  var kitchen = with_rice(finished_at: time_of(11, 55))
  kitchen.set_hours(time_of(12, 40), Hours { ..display_setup.hours, closes_at: time_of(16, 0) })
  expect amounts(edit kitchen, time_of(12, 40)) == [120_00]
  kitchen.count_heads(time_of(12, 46), 115)
  expect amounts(edit kitchen, time_of(12, 46)) == [51_00]
  expect kitchen.advise(time_of(12, 46)).guests_per_hour == 150
  expect outlook(edit kitchen, time_of(12, 46), rice) == "#1, out 13:20"
}
