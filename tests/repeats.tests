// A batch that the cooks began when it was called isn't called for again.

import random
import ../langar { Advice, Hours, Kitchen, Setup }
import ../src/demand { Call }
import ../src/menu { BatchSize }
import ../src/resources { Resources }
import ./sample {
  dal, display_menu, display_setup, draw, draw_dish, follow, is_done, minute, time_of,
}

// Two volunteers can prepare a full dal, but not a half.
fn with_too_few_for_a_half() -> Kitchen {
  var dishes = copy display_menu
  dishes[dal].half.prepare_hands = 3
  var kitchen = Kitchen.new(0, display_setup, dishes)
  kitchen.set_volunteers(0, 2)
  kitchen
}

test "a half that lacks volunteers still counts, if a full batch wouldn't be ready by closing" {
  var kitchen = with_too_few_for_a_half()
  now = time_of(13, 40)
  _ = kitchen.start(now, dal, :half, :soak)
  advice = kitchen.advise(now)
  expect advice.calls.map(call => (call.step, call.size, call.dish, call.spare_seconds / 60))
    == [(:prepare, :half, 1, -40)]
  expect advice.waiting.map(each => (each.call.dish, each.lacks)) == [(2, Resources { hands: 1 })]
}

test "a full batch is called in its place up to the last second that it could be" {
  var kitchen = with_too_few_for_a_half()
  last = time_of(13, 35) - 1
  _ = kitchen.start(last, dal, :half, :soak)
  expect kitchen.advise(last).calls.any(call => call.dish == dal and call.size is :full)
  expect not kitchen.advise(last + 1).calls.any(call => call.dish == dal)
}

// Rice is out, and batch 1 is ready at 14:54. At 3,000 guests an hour, it lasts until 14:58.
fn with_late_rice(walk_ins: u16) -> Kitchen {
  plan = Setup { ..display_setup, expected_guests_per_hour: walk_ins }
  var kitchen = Kitchen.new(0, plan, [display_menu[2]])
  if walk_ins < 3000 {
    _ = kitchen.book_crowd(0, 3000 - walk_ins, time_of(14, 0), time_of(15, 0))
  }

  _ = kitchen.start(time_of(14, 29), 0, :full, :cook)
  kitchen
}

test "a crowd's last batch isn't a half that would be eaten before the late pot ahead of it" {
  var kitchen = with_late_rice(walk_ins: 150)
  now = time_of(14, 29)
  calls = kitchen.advise(now).calls
  expect calls.size == 1
  follow(edit kitchen, now, calls[0])
  expect kitchen.advise(now).calls.is_empty()
}

test "nor is such a half called early for the sake of a burner" {
  var dishes = [display_menu[2]; 3]
  dishes[0].full.cook_minutes = 60
  dishes[0].full.burners = 0
  var kitchen = Kitchen.new(0, Setup { ..display_setup, expected_guests_per_hour: 1200 }, dishes)
  now = time_of(13, 45)
  kitchen.set_equipment(now, 1, 8)
  kitchen.set_hours(now, Hours { ..display_setup.hours, opens_at: time_of(14, 40) })
  _ = kitchen.start(now, 0, :full, :cook)
  for dish in [1, 2] {
    for size in BatchSize.all { kitchen.finish(now, kitchen.start(now, dish, size, :cook)) }
  }

  expect kitchen.advise(now).calls.is_empty()
}

fn times_listed(call: Call, advice: Advice) -> Int {
  advice.calls.count(each => each == call) + advice.waiting.count(each => each.call == call)
}

test "a call leaves the board when it's followed, in any kitchen, however far behind" (seed: u32) {
  var rng = random.new(seed), now = time_of(10, 0) + minute(draw(edit rng, 0, 240))
  plan = Setup {
    ..display_setup,
    expected_guests_per_hour: draw(edit rng, 0, 30) * draw(edit rng, 1, 30),
  }

  var kitchen = Kitchen.new(now, plan, [draw_dish(edit rng), draw_dish(edit rng)])
  kitchen.set_equipment(now, draw(edit rng, 1, 10), draw(edit rng, 4, 30))
  for _ in 0..seed % 4 {
    starts_at = time_of(12, 0) + minute(draw(edit rng, 0, 179))
    _ = kitchen.book_crowd(
      now,
      draw(edit rng, 20, 400),
      starts_at,
      starts_at + minute(draw(edit rng, 2, 30)),
    )
  }

  while now < plan.hours.closes_at {
    kitchen.set_volunteers(now, draw(edit rng, 1, 3) * draw(edit rng, 1, 4))
    for batch in kitchen.advise(now).batches {
      if is_done(batch, now) { kitchen.finish(now, batch.id) }
    }

    var before = kitchen.advise(now)
    while before.calls.first() is some(call) {
      follow(edit kitchen, now, call)
      after = kitchen.advise(now)
      expect times_listed(call, after) < times_listed(call, before)
      before = after
    }

    now += minute(draw(edit rng, 1, 20))
  }
}
