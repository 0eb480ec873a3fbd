// At the small kitchen's 120 guests an hour, a full pot of dal lasts 60 minutes and takes 80 to
// make. Pulao lasts 120 and takes 20. The margin is 5.

import ../langar { Hours, Kitchen }
import ../src/menu { Dish, Recipe }
import ../src/resources { Resources }
import ./helpers { add_food, calls_for, minute }
import ./kitchens { dal, pulao, small_kitchen, small_menu, small_setup }

// Leaves both dishes out of food, with a full batch of dal that's ready to cook.
fn with_prepared_dal() -> Kitchen {
  var kitchen = small_kitchen()
  kitchen.finish(0, kitchen.start(0, dal, :full, :prepare))
  kitchen
}

test "each step is called in time for the opening, and not before" {
  var kitchen = small_kitchen()
  kitchen.set_hours(0, Hours { opens_at: minute(100), closes_at: minute(160) })
  expect calls_for(edit kitchen, minute(15) - 1, dal).is_empty()
  expect calls_for(edit kitchen, minute(15), dal) == ["soak full, 5 min"]
  id = kitchen.start(minute(15), dal, :full, :soak)
  expect calls_for(edit kitchen, minute(45) - 1, dal).is_empty()
  expect calls_for(edit kitchen, minute(45), dal) == ["prepare full #1, 5 min"]
  kitchen.move_on(minute(45), id, :prepare)
  kitchen.finish(minute(50), id)
  expect calls_for(edit kitchen, minute(55) - 1, dal).is_empty()
  expect calls_for(edit kitchen, minute(55), dal) == ["cook full #1, 5 min"]
}

test "food that's cooking isn't called for again" {
  var kitchen = small_kitchen()
  kitchen.count_heads(minute(10), 40)
  expect calls_for(edit kitchen, minute(10), pulao) == ["cook full, -20 min"]
  _ = kitchen.start(minute(10), pulao, :full, :cook)
  expect calls_for(edit kitchen, minute(10), pulao).is_empty()
  expect calls_for(edit kitchen, minute(99), pulao).is_empty()  // Nor is it once it's overdue.
}

test "a rush calls for several batches at once" {
  var kitchen = small_kitchen()
  for _ in 0..2 { _ = add_food(edit kitchen, minute(10), pulao) }
  _ = add_food(edit kitchen, minute(10), dal)
  kitchen.count_heads(minute(10), 1200)
  advice = kitchen.advise(minute(10))
  expect advice.calls.map(call => call.dish) == [dal, pulao, dal]
  expect advice.calls.map(call => call.spare_seconds / 60) == [-79, -16, 1]
  expect not advice.waiting.is_empty() and advice.waiting.all(each => each.lacks.pots == 1)
}

test "a half is called when a full batch would expire, or outlast the meal" {
  var quiet = small_kitchen()
  quiet.count_heads(minute(10), 0)
  expect calls_for(edit quiet, minute(10), dal) == ["soak half, -70 min"]

  var late = small_kitchen()
  late.set_hours(0, Hours { opens_at: 0, closes_at: minute(110) })
  expect calls_for(edit late, 0, dal) == ["soak half, -70 min"]
  late.set_hours(0, Hours { opens_at: 0, closes_at: minute(111) })
  expect calls_for(edit late, 0, dal) == ["soak full, -80 min"]
  late.set_hours(0, Hours { opens_at: 0, closes_at: minute(70) })
  expect calls_for(edit late, 0, dal).is_empty()
}

test "a half is called when there aren't the burners or the volunteers for a full batch" {
  var kitchen = small_kitchen()

  // Neither two volunteers nor one burner can keep up, so the second batch is brought forward too.
  kitchen.set_volunteers(0, 2)
  expect calls_for(edit kitchen, 0, dal) == ["soak half, -70 min", "soak half, 30 min"]

  kitchen.set_volunteers(0, 5)
  kitchen.set_equipment(0, 1, 6)
  expect calls_for(edit kitchen, 0, dal) == ["soak half, -70 min", "soak half, 30 min"]
}

test "the dish with the least time to spare gets the last pot, whatever the menu's order" {
  var kitchen = Kitchen.new(0, small_setup, each(small_menu, small_menu.reversed()))
  kitchen.set_equipment(0, 3, 1)
  advice = kitchen.advise(0)
  expect advice.calls.map(call => call.spare_seconds) == [-80 * 60]
  expect advice.waiting.map(each => each.lacks) == [Resources { pots: 1 }]
}

test "a burner is kept for an urgent dish that needs two" {
  var kitchen = with_prepared_dal()
  other = kitchen.start(0, dal, :full, :cook)
  kitchen.count_heads(minute(40), 2400)
  expect calls_for(edit kitchen, minute(40), pulao).is_empty()
  expect kitchen.advise(minute(40)).waiting.any(each => each.call.batch == 1)
  kitchen.empty_pot(minute(40), other)
  expect calls_for(edit kitchen, minute(40), dal).has("cook full #1, -40 min")
}

test "a batch that the kitchen can no longer cook doesn't hold up the others" {
  var kitchen = with_prepared_dal()
  kitchen.set_equipment(0, 1, 6)
  waiting = kitchen.advise(0).waiting
  expect waiting.map(each => (each.call.dish, each.lacks.burners)) == [(dal, 1)]
  expect calls_for(edit kitchen, 0, pulao) == ["cook half, -20 min"]
}

test "a dish that's waiting for a pot doesn't stop the batch that has one" {
  var kitchen = small_kitchen()
  kitchen.set_equipment(0, 2, 2)
  _ = add_food(edit kitchen, 0, dal)
  kitchen.finish(0, kitchen.start(0, dal, :full, :prepare))
  expect kitchen.advise(minute(15)).waiting[0].call.dish == pulao
  expect calls_for(edit kitchen, minute(15), dal) == ["cook full #2, 5 min"]
}

test "a dish that's put off leaves its pot to the next, and is called again afterward" {
  var kitchen = small_kitchen()
  kitchen.set_equipment(0, 3, 1)
  kitchen.put_off(0, dal, minute(10))
  advice = kitchen.advise(minute(10) - 1)
  expect advice.calls.map(call => call.dish) == [pulao] and advice.waiting.is_empty()
  expect advice.dishes[dal].is_put_off and advice.dishes[dal].runs_out_at == 10 * 60 - 1
  expect kitchen.advise(minute(10)).calls.map(call => call.dish) == [dal]
}

test "cooks can change their minds about putting a dish off" {
  var kitchen = small_kitchen()
  kitchen.put_off(0, dal, minute(999))
  kitchen.put_off(1, dal, 0)
  expect calls_for(edit kitchen, 1, dal) == ["soak full, -80 min"]
  expect kitchen.put_off(1, each(-1, 2), 5) fails :unknown_dish
}

test "dishes that need the same burner at once are started early, as far as they'll keep" {
  var kitchen = Kitchen.new(0, small_setup, [small_menu[pulao]; 5])
  kitchen.set_equipment(0, 1, 6)
  kitchen.set_hours(0, Hours { opens_at: minute(200), closes_at: minute(250) })

  // Five in a row would need a head start of 80 minutes, but a half lasts 60, and keeps for 115.
  expect kitchen.advise(minute(117)).calls.is_empty()
  expect kitchen.advise(minute(118)).calls.map(call => call.dish) == [0]

  for dish in 2..5 { kitchen.put_off(minute(118), dish, minute(999)) }
  expect kitchen.advise(minute(155) - 1).calls.is_empty()
  expect kitchen.advise(minute(155)).calls.map(call => call.dish) == [0]
}

test "food that a crowd will eat quickly can be started earlier still" {
  var kitchen = Kitchen.new(0, small_setup, [small_menu[pulao]; 7])
  kitchen.set_equipment(0, 1, 7)
  kitchen.set_hours(0, Hours { opens_at: minute(200), closes_at: minute(220) })
  _ = kitchen.book_crowd(0, 200, minute(200), minute(220))

  // Seven in a row would need a head start of 120 minutes, but each lasts 20, and keeps for 115.
  expect kitchen.advise(minute(80) - 1).calls.is_empty()
  expect kitchen.advise(minute(80)).calls.map(call => call.dish) == [0]
}

test "dishes that need the same hands at once are started early" {
  var kitchen = Kitchen.new(0, small_setup, [small_menu[dal]; 2])
  kitchen.set_equipment(0, 4, 6)
  kitchen.set_volunteers(0, 4)
  kitchen.set_hours(0, Hours { opens_at: minute(200), closes_at: minute(250) })

  // Each takes three volunteers to prepare, so one has to be 10 minutes ahead of the other.
  expect kitchen.advise(minute(105) - 1).calls.is_empty()
  expect kitchen.advise(minute(105)).calls.map(call => call.dish) == [0]
}

test "a dish that's started early doesn't take the last pot from a more urgent one" {
  slow = Recipe { ..small_menu[pulao].full, cook_minutes: 85, cook_hands: 0 }
  kheer = Dish { servings_per_100_guests: 100, full: slow, half: slow }
  var kitchen = Kitchen.new(0, small_setup, [small_menu[dal], small_menu[dal], kheer])
  kitchen.set_volunteers(0, 4)
  kitchen.set_hours(0, Hours { opens_at: minute(200), closes_at: minute(250) })

  // The first dal has 15 minutes to spare, and is due for the hands' sake. The kheer has 10.
  kitchen.set_equipment(0, 5, 2)
  expect kitchen.advise(minute(105)).calls.map(call => call.dish) == [0]
  kitchen.set_equipment(minute(105), 5, 1)
  expect kitchen.advise(minute(105)).calls.is_empty()
  expect kitchen.advise(minute(110)).calls.map(call => call.dish) == [2]
}

test "batches that have been prepared don't queue for those hands again" {
  var kitchen = Kitchen.new(0, small_setup, [small_menu[dal]; 2])
  kitchen.set_equipment(0, 4, 6)
  kitchen.set_hours(0, Hours { opens_at: minute(200), closes_at: minute(250) })
  for dish in 0..2 { kitchen.finish(0, kitchen.start(0, dish, :full, :prepare)) }
  expect kitchen.advise(minute(155) - 1).calls.is_empty()
  expect kitchen.advise(minute(155)).calls.map(call => call.dish) == [0, 1]
}

test "a half is called in place of a full batch that has lost its burner" {
  var kitchen = Kitchen.new(0, small_setup, [small_menu[dal]])
  kitchen.set_hours(0, Hours { opens_at: 0, closes_at: minute(90) })
  kitchen.finish(0, kitchen.start(0, dal, :full, :prepare))
  expect calls_for(edit kitchen, 0, dal) == ["cook full #1, -40 min"]
  kitchen.set_equipment(0, 1, 6)
  expect calls_for(edit kitchen, 0, dal) == ["soak half, -70 min"]
}

test "that half is called in time, and not only once the full batch is ready to cook" {
  var kitchen = Kitchen.new(0, small_setup, [small_menu[dal]])
  kitchen.set_hours(0, Hours { opens_at: minute(85), closes_at: minute(115) })
  _ = kitchen.start(0, dal, :full, each(:soak, :prepare))
  kitchen.set_equipment(minute(1), 1, 6)
  expect calls_for(edit kitchen, minute(10) - 1, dal).is_empty()
  expect calls_for(edit kitchen, minute(10), dal) == ["soak half, 5 min"]
}

test "a half is called when only a half would be ready before closing" {
  var kitchen = small_kitchen()
  kitchen.count_heads(minute(10), 600)
  kitchen.set_hours(minute(10), Hours { opens_at: 0, closes_at: minute(85) })
  expect calls_for(edit kitchen, minute(10), dal)
    == [-70, 1, 2, 3, 4].map(spare => "soak half, {spare} min")
}

test "a full batch is called when only that would be ready before closing" {
  // It has one burner, and not two.
  slow_half = Recipe { ..small_menu[dal].half, cook_minutes: 70 }
  var kitchen = Kitchen.new(0, small_setup, [Dish { ..small_menu[dal], half: slow_half }])
  kitchen.set_hours(0, Hours { opens_at: 0, closes_at: minute(105) })
  expect calls_for(edit kitchen, 0, dal) == ["soak full, -80 min"]
}

test "a full batch is called when there are only the volunteers for that" {
  by_hand = Recipe { ..small_menu[pulao].half, cook_hands: 2 }  // The full batch has a rice cooker.
  var kitchen = Kitchen.new(0, small_setup, [Dish { ..small_menu[pulao], half: by_hand }])
  kitchen.set_volunteers(0, 1)
  expect calls_for(edit kitchen, 0, 0) == ["cook full, -20 min"]
}
