// A batch that the cooks began when it was called isn't called for again.

import random
import ../langar { Advice, Kitchen, Setup }
import ../src/demand { Call }
import ../src/resources { Resources }
import ./sample {
  dal, display_menu, display_setup, draw, draw_dish, follow, is_done, minute, time_of,
}

// Two volunteers can prepare a full dal, but not a half.
fn with_too_few_for_a_half() -> Kitchen {
  var dishes = copy display_menu
  dishes[dal].half.prepare_hands = 3
  var kitchen = Kitchen.new(0, display_setup, dishes)
  kitchen.set_volunteers(0, 2)
  kitchen
}

test "a half that lacks volunteers still counts, if a full batch wouldn't be ready by closing" {
  var kitchen = with_too_few_for_a_half()
  now = time_of(13, 40)
  _ = kitchen.start(now, dal, :half, :soak)
  advice = kitchen.advise(now)
  expect advice.calls.map(call => (call.step, call.size, call.dish, call.spare_seconds / 60))
    == [(:prepare, :half, 1, -40)]
  expect advice.waiting.map(each => (each.call.dish, each.lacks)) == [(2, Resources { hands: 1 })]
}

test "a full batch is called in its place up to the last second that it could be" {
  var kitchen = with_too_few_for_a_half()
  last = time_of(13, 35) - 1
  _ = kitchen.start(last, dal, :half, :soak)
  expect kitchen.advise(last).calls.any(call => call.dish == dal and call.size is :full)
  expect not kitchen.advise(last + 1).calls.any(call => call.dish == dal)
}

fn times_listed(call: Call, advice: Advice) -> Int {
  advice.calls.count(each => each == call) + advice.waiting.count(each => each.call == call)
}

test "a call leaves the board when it's followed, in any kitchen, however far behind" (seed: u32) {
  var rng = random.new(seed), now = time_of(10, 0) + minute(draw(edit rng, 0, 240))
  plan = Setup {
    ..display_setup,
    expected_guests_per_hour: draw(edit rng, 0, 30) * draw(edit rng, 1, 30),
  }

  var kitchen = Kitchen.new(now, plan, [draw_dish(edit rng), draw_dish(edit rng)])
  kitchen.set_equipment(now, draw(edit rng, 1, 10), draw(edit rng, 4, 30))
  for _ in 0..seed % 4 {
    starts_at = time_of(12, 0) + minute(draw(edit rng, 0, 179))
    _ = kitchen.book_crowd(
      now,
      draw(edit rng, 20, 400),
      starts_at,
      starts_at + minute(draw(edit rng, 2, 30)),
    )
  }

  while now < plan.hours.closes_at {
    kitchen.set_volunteers(now, draw(edit rng, 1, 3) * draw(edit rng, 1, 4))
    for batch in kitchen.advise(now).batches {
      if is_done(batch, now) { kitchen.finish(now, batch.id) }
    }

    var before = kitchen.advise(now)
    while before.calls.first() is some(call) {
      follow(edit kitchen, now, call)
      after = kitchen.advise(now)
      expect times_listed(call, after) < times_listed(call, before)
      before = after
    }

    now += minute(draw(edit rng, 1, 20))
  }
}
