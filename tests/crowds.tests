// Booked crowds, in the sample display's kitchen.

import ../langar { Hours, Kitchen }
import ./sample { display_menu, display_setup, time_of }

fn display_kitchen() -> Kitchen { Kitchen.new(0, display_setup, display_menu) }

// ---- The pace ----

test "the pace leaves out the guests that a crowd was due to bring, until it's cancelled" {
  var kitchen = display_kitchen()
  (guests, pace, pace_if_cancelled) =
    each((125, 150, 550), (155, 270, 670), (95, 30, 430), (25, 0, 150))
  id = kitchen.book_crowd(time_of(11, 0), 100, time_of(12, 30), time_of(12, 40))
  kitchen.count_heads(time_of(12, 30), 75)
  kitchen.count_heads(time_of(12, 40), u16(guests))
  expect kitchen.advise(time_of(12, 40)).guests_per_hour == pace
  kitchen.cancel_crowd(time_of(12, 41), id)
  expect kitchen.advise(time_of(12, 41)).guests_per_hour == pace_if_cancelled
}

test "a crowd that's booked afterward explains a count, as far as it's within the hours" {
  var kitchen = display_kitchen()
  kitchen.count_heads(time_of(12, 30), 75)
  kitchen.count_heads(time_of(12, 40), 125)
  expect kitchen.advise(time_of(12, 40)).guests_per_hour == 550
  _ = kitchen.book_crowd(time_of(12, 41), 100, time_of(12, 30), time_of(12, 40))
  expect kitchen.advise(time_of(12, 41)).guests_per_hour == 150
  kitchen.set_hours(time_of(12, 41), Hours { opens_at: time_of(12, 0), closes_at: time_of(12, 35) })
  expect kitchen.advise(time_of(12, 41)).guests_per_hour == 350
}
