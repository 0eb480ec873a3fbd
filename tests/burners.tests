// Batches whose cooking takes more burners than the whole kitchen has.

import ../langar { Advice, Kitchen }
import ../src/demand { Call }
import ../src/menu { Dish, Recipe }
import ../src/resources { Resources }
import ./helpers { time_of }
import ./kitchens { dal, display_kitchen, display_menu, display_setup, rice }

fn describe(call: Call) -> Text {
  "{call.step.name} {call.size.name} {call.dish} #{call.batch else 0}, {call.spare_seconds / 60}"
}

fn calls(advice: Advice) -> List<Text> { advice.calls.map(describe) }

fn waiting_dal(advice: Advice) -> List<(Text, Resources)> {
  queue = advice.waiting.filter(each => each.call.dish == dal)
  queue.map(each => (describe(each.call), each.lacks))
}

test "a batch that has lost its burner isn't called to be prepared, though cooks may" {
  var kitchen = display_kitchen()
  id = kitchen.start(time_of(10, 25), dal, :full, :soak)
  kitchen.set_equipment(time_of(10, 30), 1, 8)
  advice = kitchen.advise(time_of(10, 55))
  expect calls(advice)[0] == "soak half 0 #0, -10"
  expect waiting_dal(advice) == [("prepare full 0 #1, 10", Resources { burners: 1 })]
  expect kitchen.move_on(time_of(10, 55), id, :prepare) succeeds
}

test "a dish that can't be cooked at either size leaves the pot to one that can" {
  two_burner_dal = Dish {
    ..display_menu[dal],
    half: Recipe { ..display_menu[dal].half, burners: 2 },
  }

  var kitchen = Kitchen.new(0, display_setup, [two_burner_dal, display_menu[rice]])
  now = time_of(11, 25)
  kitchen.set_equipment(now, 1, 1)
  expect calls(kitchen.advise(now)) == ["cook full 1 #0, 10"]
  expect waiting_dal(kitchen.advise(now)) == [("soak full 0 #0, -50", Resources { burners: 1 })]

  kitchen.set_equipment(now, 2, 1)
  advice = kitchen.advise(now)
  expect calls(advice) == ["soak full 0 #0, -50"]
  expect advice.waiting.map(each => (each.call.dish, each.lacks)) == [(1, Resources { pots: 1 })]
}

test "a new batch is the size that there are burners for, even with no volunteers" {
  var kitchen = display_kitchen()
  kitchen.set_volunteers(time_of(9, 0), 0)
  kitchen.set_equipment(time_of(9, 0), 1, 8)

  // Nor does a full batch that can't be cooked stand in for it.
  if each(false, true) { _ = kitchen.start(time_of(10, 25), dal, :full, :soak) }
  expect calls(kitchen.advise(time_of(10, 35))) == ["soak half 0 #0, 10"]
}

test "such a batch is short of just the burners that the kitchen lacks, whatever is busy" {
  var kitchen = display_kitchen()
  now = time_of(11, 30)
  kitchen.finish(now, kitchen.start(now, dal, :full, :prepare))
  _ = kitchen.start(now, rice, :full, :cook)
  kitchen.set_equipment(now, 1, 8)
  kitchen.set_volunteers(now, 1)
  expect waiting_dal(kitchen.advise(now)) == [("cook full 0 #1, -15", Resources { burners: 1 })]
}

test "burners that are merely busy don't stop soaking or preparing" {
  var kitchen = display_kitchen()
  now = time_of(11, 0)
  kitchen.set_volunteers(now, 8)
  for _ in 0..4 { _ = kitchen.start(now, rice, :full, :cook) }
  expect calls(kitchen.advise(now)) == ["soak full 0 #0, -25", "prepare full 1 #0, 10"]
}
