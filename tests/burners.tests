// Batches whose cooking takes more burners than the whole kitchen has.

import ../langar { Advice, Kitchen }
import ../src/menu { Dish, Recipe }
import ../src/resources { Resources }
import ./helpers { all_calls, describe, time_of }
import ./kitchens { dal, display_kitchen, display_menu, display_setup, rice, sabzi }

fn waiting_dal(advice: Advice) -> List<(Text, Resources)> {
  queue = advice.waiting.filter(each => each.call.dish == dal)
  queue.map(each => (describe(each.call), each.lacks))
}

test "a batch that has lost its burner isn't called to be prepared, though cooks may" {
  var kitchen = display_kitchen()
  id = kitchen.start(time_of(10, 25), dal, :full, :soak)
  kitchen.set_equipment(time_of(10, 30), 1, 8)
  now = time_of(10, 55)
  expect all_calls(edit kitchen, now)[0] == (dal, "soak half, -10 min")
  expect waiting_dal(kitchen.advise(now)) == [("prepare full #1, 10 min", Resources { burners: 1 })]
  expect kitchen.move_on(now, id, :prepare) succeeds
}

test "a dish that can't be cooked at either size leaves the pot to one that can" {
  two_burner_dal = Dish {
    ..display_menu[dal],
    half: Recipe { ..display_menu[dal].half, burners: 2 },
  }

  var kitchen = Kitchen.new(0, display_setup, [two_burner_dal, display_menu[rice]])
  now = time_of(11, 25)
  kitchen.set_equipment(now, 1, 1)
  expect all_calls(edit kitchen, now) == [(1, "cook full, 10 min")]
  expect waiting_dal(kitchen.advise(now)) == [("soak full, -50 min", Resources { burners: 1 })]

  kitchen.set_equipment(now, 2, 1)
  advice = kitchen.advise(now)
  expect all_calls(edit kitchen, now) == [(dal, "soak full, -50 min")]
  expect advice.waiting.map(each => (each.call.dish, each.lacks)) == [(1, Resources { pots: 1 })]
}

test "a new batch is the size that there are burners for, even with no volunteers" {
  var kitchen = display_kitchen()
  kitchen.set_volunteers(time_of(9, 0), 0)
  kitchen.set_equipment(time_of(9, 0), 1, 8)

  // Nor does a full batch that can't be cooked stand in for it.
  if each(false, true) { _ = kitchen.start(time_of(10, 25), dal, :full, :soak) }
  expect all_calls(edit kitchen, time_of(10, 35)) == [(dal, "soak half, 10 min")]
}

test "such a batch is short of just the burners that the kitchen lacks, whatever is busy" {
  var kitchen = display_kitchen()
  now = time_of(11, 30)
  kitchen.finish(now, kitchen.start(now, dal, :full, :prepare))
  _ = kitchen.start(now, rice, :full, :cook)
  kitchen.set_equipment(now, 1, 8)
  kitchen.set_volunteers(now, 1)
  expect waiting_dal(kitchen.advise(now)) == [("cook full #1, -15 min", Resources { burners: 1 })]
}

test "burners that are merely busy don't stop soaking or preparing" {
  var kitchen = display_kitchen()
  now = time_of(11, 0)
  kitchen.set_volunteers(now, 8)
  for _ in 0..4 { _ = kitchen.start(now, rice, :full, :cook) }
  expect all_calls(edit kitchen, now)
    == [(dal, "soak full, -25 min"), (sabzi, "prepare full, 10 min")]
}
