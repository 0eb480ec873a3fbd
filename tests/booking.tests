// Booking and cancelling crowds.

import ../langar { Hours, Kitchen }
import ../src/clock { Time }
import ../src/crowd { Crowd }
import ./helpers { time_of }
import ./kitchens { dal, small_kitchen }

fn listed(edit kitchen: Kitchen, now: Time) -> List<Int> {
  kitchen.advise(now).crowds.map(crowd => crowd.id)
}

test "a crowd needs guests, and has to end after it starts" {
  var kitchen = small_kitchen()
  (now, early, late) = (time_of(11, 0), time_of(13, 0), time_of(13, 40))
  expect kitchen.book_crowd(now, 0, early, late) fails :bad_crowd
  expect kitchen.book_crowd(now, 50, early, early) fails :bad_crowd
  expect kitchen.book_crowd(now, 50, late, early) fails :bad_crowd
  expect kitchen.book_crowd(now, 50, early, late) == 1
  expect kitchen.advise(now).crowds
    == [Crowd { id: 1, guests: 50, starts_at: early, ends_at: late }]
}

test "a crowd is cancelled just once, and its number is no other crowd's" {
  var kitchen = small_kitchen()
  now = time_of(11, 0)
  expect kitchen.cancel_crowd(now, each(-1, 0, 1)) fails :unknown_crowd
  expect kitchen.book_crowd(now, 50, time_of(13, 0), time_of(13, 40)) == 1
  kitchen.cancel_crowd(now, 1)
  expect kitchen.cancel_crowd(now, 1) fails :unknown_crowd
  expect kitchen.book_crowd(now, 50, time_of(13, 0), time_of(13, 40)) == 2
  expect kitchen.cancel_crowd(now, 1) fails :unknown_crowd
  expect kitchen.start(now, dal, :full, :cook) == 1
}

test "a booking or a cancellation is refused for the clock first" {
  var kitchen = small_kitchen()
  _ = kitchen.book_crowd(time_of(11, 0), 50, 0, 1)
  expect kitchen.book_crowd(time_of(10, 59), 0, 1, 0) fails :clock_went_back
  expect kitchen.cancel_crowd(time_of(10, 59), 9) fails :clock_went_back
}

test "crowds are listed by number until they end, whatever the hours" {
  var kitchen = small_kitchen()
  for ends_at in [400, 100, 300, 200] { _ = kitchen.book_crowd(100, 5, 50, Time(ends_at)) }
  kitchen.set_hours(100, Hours { opens_at: 500, closes_at: 600 })
  expect listed(edit kitchen, 199) == [1, 3, 4]
  expect listed(edit kitchen, 200) == [1, 3]
  for id in [1, 2, 4] { kitchen.cancel_crowd(200, id) }
  expect listed(edit kitchen, 200) == [3]
}
