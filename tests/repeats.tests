// A batch that the cooks began when it was called isn't called for again.

import ../langar { Kitchen }
import ../src/resources { Resources }
import ./sample { dal, display_menu, display_setup, time_of }

// Two volunteers can prepare a full dal, but not a half.
fn with_too_few_for_a_half() -> Kitchen {
  var dishes = copy display_menu
  dishes[dal].half.prepare_hands = 3
  var kitchen = Kitchen.new(0, display_setup, dishes)
  kitchen.set_volunteers(0, 2)
  kitchen
}

test "a half that lacks volunteers still counts, if a full batch wouldn't be ready by closing" {
  var kitchen = with_too_few_for_a_half()
  now = time_of(13, 40)
  _ = kitchen.start(now, dal, :half, :soak)
  advice = kitchen.advise(now)
  expect advice.calls.map(call => (call.step, call.size, call.dish, call.spare_seconds / 60))
    == [(:prepare, :half, 1, -40)]
  expect advice.waiting.map(each => (each.call.dish, each.lacks)) == [(2, Resources { hands: 1 })]
}

test "a full batch is called in its place up to the last second that it could be" {
  var kitchen = with_too_few_for_a_half()
  last = time_of(13, 35) - 1
  _ = kitchen.start(last, dal, :half, :soak)
  expect kitchen.advise(last).calls.any(call => call.dish == dal and call.size is :full)
  expect not kitchen.advise(last + 1).calls.any(call => call.dish == dal)
}
