// A batch that the cooks began when it was called isn't called for again, unless it was due and
// took the place of another.

import random
import ../langar { Advice, Hours, Kitchen, Setup }
import ../src/clock { Time }
import ../src/demand { Call }
import ../src/menu { BatchSize, Dish, Recipe }
import ../src/resources { Resources }
import ./helpers { all_calls, draw, draw_dish, follow, is_done, minute, time_of }
import ./kitchens { dal, display_menu, display_setup, rice, sabzi }

// Two volunteers can prepare a full dal, but not a half.
fn with_too_few_for_a_half() -> Kitchen {
  var dishes = copy display_menu
  dishes[dal].half.prepare_hands = 3
  var kitchen = Kitchen.new(0, display_setup, dishes)
  kitchen.set_volunteers(0, 2)
  kitchen
}

test "a half that lacks volunteers still counts, if a full batch wouldn't be ready by closing" {
  var kitchen = with_too_few_for_a_half()
  now = time_of(13, 40)
  _ = kitchen.start(now, dal, :half, :soak)
  expect all_calls(edit kitchen, now) == [(sabzi, "prepare half, -40 min")]
  waiting = kitchen.advise(now).waiting
  expect waiting.map(each => (each.call.dish, each.lacks)) == [(rice, Resources { hands: 1 })]
}

test "a full batch is called in its place up to the last second that it could be" {
  var kitchen = with_too_few_for_a_half()
  last = time_of(13, 35) - 1
  _ = kitchen.start(last, dal, :half, :soak)
  expect kitchen.advise(last).calls.any(call => call.dish == dal and call.size is :full)
  expect not kitchen.advise(last + 1).calls.any(call => call.dish == dal)
}

// Rice is out, and batch 1 is ready at 14:54. At 3,000 guests an hour, it lasts until 14:58.
fn with_late_rice(walk_ins: u16) -> Kitchen {
  plan = Setup { ..display_setup, expected_guests_per_hour: walk_ins }
  var kitchen = Kitchen.new(0, plan, [display_menu[rice]])
  if walk_ins < 3000 {
    _ = kitchen.book_crowd(0, 3000 - walk_ins, time_of(14, 0), time_of(15, 0))
  }

  _ = kitchen.start(time_of(14, 29), 0, :full, :cook)
  kitchen
}

test "a crowd's last batch isn't a half that would be eaten before the late pot ahead of it" {
  var kitchen = with_late_rice(walk_ins: 150)
  now = time_of(14, 29)
  calls = kitchen.advise(now).calls
  expect calls.size == 1
  follow(edit kitchen, now, calls[0])
  expect kitchen.advise(now).calls.is_empty()
}

// The size can't give way, since there's no crowd or a full batch would be late. And the half is
// due, so it isn't held back for its turn.
test "if it has to be a half, it's only called until the gap before that pot is filled" {
  (walk_ins, now, needed) =
    each((u16(3000), time_of(14, 29), 4), (u16(150), time_of(14, 33) + 30, 2))
  var kitchen = with_late_rice(walk_ins), halves = 0
  kitchen.set_equipment(now, 20, 20)
  kitchen.set_volunteers(now, 20)
  while kitchen.advise(now).calls.first() is some(call) {
    follow(edit kitchen, now, call)
    halves += 1
  }

  // Each lasts two minutes, and they cover all but four from the first one until closing.
  expect halves == needed
}

test "such a half isn't called early for the sake of a burner" {
  var dishes = [display_menu[rice]; 3]
  dishes[0].full.cook_minutes = 60
  dishes[0].full.burners = 0
  var kitchen = Kitchen.new(0, Setup { ..display_setup, expected_guests_per_hour: 1200 }, dishes)
  now = time_of(13, 45)
  kitchen.set_equipment(now, 1, 8)
  kitchen.set_hours(now, Hours { ..display_setup.hours, opens_at: time_of(14, 40) })
  _ = kitchen.start(now, 0, :full, :cook)
  for dish in [1, 2] {
    for size in BatchSize.all { kitchen.finish(now, kitchen.start(now, dish, size, :cook)) }
  }

  expect kitchen.advise(now).calls.is_empty()
}

test "a half that would outlast the gap is still called early" {
  var kitchen = Kitchen.new(0, display_setup, [display_menu[rice]; 3])
  now = time_of(11, 45)
  kitchen.set_equipment(now, 1, 8)
  kitchen.set_hours(now, Hours { ..display_setup.hours, closes_at: time_of(12, 30) })
  _ = kitchen.book_crowd(now, 300, time_of(12, 0), time_of(12, 30))
  for dish in 0..3 { _ = kitchen.start(now, dish, :full, :cook) }
  expect kitchen.advise(now).waiting.map(each => (each.call.size, each.call.spare_seconds / 60))
    == [(:half, 21); 2]
}

test "a slow half isn't called early until the full batch ahead of it has been begun" {
  var dish = copy display_menu[rice]
  dish.half.cook_minutes = 50
  hours = Hours { opens_at: time_of(12, 0), closes_at: time_of(12, 30) }
  plan = Setup { ..display_setup, expected_guests_per_hour: 600, hours }
  var kitchen = Kitchen.new(0, plan, [dish; 2])
  kitchen.set_equipment(0, 1, 8)
  expect kitchen.advise(time_of(11, 0)).calls.map(call => call.size) == [:full]
}

fn times_listed(call: Call, advice: Advice) -> Int {
  advice.calls.count(each => each == call) + advice.waiting.count(each => each.call == call)
}

// It takes that one's place, so the rest are sized afresh, and one of them may look just like it.
fn passes_other_size(call: Call, advice: Advice) -> Bool {
  call.batch is none and advice.waiting.any(each => {
    each.call.dish == call.dish and each.call.batch is none and each.call.size != call.size
  })
}

// Work that's due is never held back for its turn, even if it would take the place of a batch
// that's ahead of it, and that's late or not yet cooking.
fn is_due_behind_another(call: Call, advice: Advice, dish: Dish, now: Time) -> Bool {
  out_at = advice.dishes[call.dish].runs_out_at else return false
  call.batch is none
    and call.spare_seconds <= minute(display_setup.margin_minutes)
    and out_at < now + dish.recipe(call.size).total_duration() + call.spare_seconds
}

fn can_be_made(recipe: Recipe, burners: u16, hands: u16, now: Time) -> Bool {
  total = Resources { burners, hands }
  total.covers(recipe.needs(:cook))
    and (recipe.prepare_minutes == 0 or total.covers(recipe.needs(:prepare)))
    and now + recipe.total_duration() < display_setup.hours.closes_at
}

test "a call leaves the board when it's followed, in any kitchen, however far behind" (seed: u32) {
  var rng = random.new(seed), now = time_of(10, 0) + minute(draw(edit rng, 0, 240))
  plan = Setup {
    ..display_setup,
    expected_guests_per_hour: draw(edit rng, 0, 30) * draw(edit rng, 1, 30),
  }

  dishes = [draw_dish(edit rng), draw_dish(edit rng)]
  (burners, crowds) = (draw(edit rng, 1, 10), seed % 4)
  var kitchen = Kitchen.new(now, plan, dishes)
  kitchen.set_equipment(now, burners, draw(edit rng, 4, 30))
  for _ in 0..crowds {
    starts_at = time_of(12, 0) + minute(draw(edit rng, 0, 179))
    _ = kitchen.book_crowd(
      now,
      draw(edit rng, 20, 400),
      starts_at,
      starts_at + minute(draw(edit rng, 2, 30)),
    )
  }

  while now < plan.hours.closes_at {
    hands = draw(edit rng, 1, 3) * draw(edit rng, 1, 4)
    kitchen.set_volunteers(now, hands)
    for batch in kitchen.advise(now).batches {
      if is_done(batch, now) { kitchen.finish(now, batch.id) }
    }

    var before = kitchen.advise(now)
    while before.calls.first() is some(call) {
      follow(edit kitchen, now, call)
      after = kitchen.advise(now)
      dish = dishes[call.dish]
      other = if call.size is :full { dish.half } else { dish.full }
      has_choice = crowds > 0
        and can_be_made(other, burners, hands, now)
        and other.total_duration() <= dish.recipe(call.size).total_duration() + call.spare_seconds
      expect times_listed(call, after) < times_listed(call, before)
        or passes_other_size(call, before)
        or (not has_choice and is_due_behind_another(call, before, dish, now))
      before = after
    }

    now += minute(draw(edit rng, 1, 20))
  }
}
