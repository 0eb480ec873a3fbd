import ../langar { Hours, Kitchen, Setup }
import ../src/menu { Dish, Recipe }
import ../src/resources { Resources }
import ./helpers { minute }
import ./kitchens { dal, pulao, small_kitchen, small_menu, small_setup }

test "a batch holds what its stage needs, and its pot until that's emptied" {
  var kitchen = small_kitchen()
  id = kitchen.start(0, dal, :full, :soak)
  expect kitchen.advise(0).free == Resources { burners: 3, pots: 5, hands: 5 }
  kitchen.move_on(minute(30), id, :prepare)
  expect kitchen.advise(minute(50)).free == Resources { burners: 3, pots: 5, hands: 2 }
  kitchen.finish(minute(50), id)
  expect kitchen.advise(minute(50)).free == Resources { burners: 3, pots: 5, hands: 5 }
  kitchen.move_on(minute(50), id, :cook)
  expect kitchen.advise(minute(99)).free == Resources { burners: 1, pots: 5, hands: 4 }
  kitchen.finish(minute(99), id)
  expect kitchen.advise(minute(99)).free == Resources { burners: 3, pots: 5, hands: 5 }
  kitchen.empty_pot(minute(99), id)
  expect kitchen.advise(minute(99)).free == small_setup.resources
}

test "cooks may start more than there's room for, and it has to finish before any is free" {
  var kitchen = small_kitchen()
  for _ in 0..3 { _ = kitchen.start(0, dal, :full, :cook) }
  kitchen.finish(0, 1)
  expect kitchen.advise(0).free.burners == 0
  kitchen.finish(0, 2)
  expect kitchen.advise(0).free.burners == 1
}

test "volunteers and equipment come and go" {
  var kitchen = small_kitchen()
  _ = kitchen.start(0, dal, :full, :prepare)
  kitchen.set_volunteers(1, 2)
  kitchen.set_equipment(2, 1, 9)
  expect kitchen.advise(2).free == Resources { burners: 1, pots: 8, hands: 0 }
}

test "a second press of a button is refused, and can't reach a newer batch" {
  var kitchen = small_kitchen()
  id = kitchen.start(0, pulao, :full, :cook)
  expect kitchen.move_on(1, id, :cook) fails :wrong_stage
  kitchen.finish(1, id)
  expect kitchen.finish(2, id) fails :wrong_stage
  expect kitchen.move_on(2, id, each(:soak, :prepare, :cook)) fails :wrong_stage
  kitchen.empty_pot(2, id)
  expect kitchen.start(3, pulao, :full, :cook) != id
  expect kitchen.empty_pot(3, id) fails :unknown_batch
}

test "an unknown dish and an earlier time are refused" {
  var kitchen = small_kitchen()
  expect kitchen.start(99, each(-1, 2), :full, :cook) fails :unknown_dish
  _ = kitchen.advise(10)
  expect kitchen.start(9, dal, :full, :cook) fails :clock_went_back
  expect kitchen.advise(9) fails :clock_went_back
}

test "a stated time is checked after the clock, the batch and its stage" {
  var kitchen = small_kitchen()
  cooking = kitchen.start(100, pulao, :full, :cook)
  other = kitchen.start(100, dal, :full, each(:soak, :prepare))
  before = kitchen.advise(150)
  expect kitchen.finish_at(149, 9, 201) fails :clock_went_back
  expect kitchen.finish_at(200, 9, 201) fails :unknown_batch
  expect kitchen.finish_at(200, other, each(200, 201)) fails :wrong_stage
  expect kitchen.finish_at(200, cooking, each(99, 201)) fails :bad_finish_time
  expect kitchen.advise(150) == before

  kitchen.finish_at(200, cooking, each(100, 200))
  expect kitchen.finish_at(200, cooking, 200) fails :wrong_stage
}

test "a menu that makes no sense is refused" {
  good = small_menu[0]
  bad = each(
    Dish { ..good, servings_per_100_guests: 0 },
    Dish { ..good, half: Recipe { ..good.half, servings: 0 } },
    Dish { ..good, half: good.full, full: good.half },
  )
  expect Kitchen.new(0, small_setup, [good, bad]) fails :bad_dish(1)
  expect Kitchen.new(0, small_setup, []) fails :no_dishes
}

test "hours and an average that take no time are refused" {
  hours = Hours { opens_at: 5, closes_at: 5 }
  expect Kitchen.new(0, Setup { ..small_setup, pace_minutes: 0 }, small_menu) fails :no_pace_minutes
  expect Kitchen.new(0, Setup { ..small_setup, hours }, small_menu) fails :bad_hours
  var kitchen = small_kitchen()
  expect kitchen.set_hours(0, hours) fails :bad_hours
}

test "the pace outlasts a silence and a later closing, but not a new meal" {
  var kitchen = small_kitchen()
  kitchen.count_heads(minute(10), 100)
  kitchen.set_hours(minute(60), Hours { opens_at: 0, closes_at: minute(90) })
  expect kitchen.advise(minute(60)).guests_per_hour == 600

  kitchen.set_hours(minute(90), Hours { opens_at: minute(300), closes_at: minute(400) })
  expect kitchen.advise(minute(90)).guests_per_hour == 120
  expect kitchen.count_heads(minute(299), 5) fails :not_open_yet
  kitchen.count_heads(minute(310), 50)
  expect kitchen.advise(minute(310)).guests_per_hour == 300
}

test "a display that's switched on in the middle of a meal counts from then" {
  var kitchen = Kitchen.new(minute(500), small_setup, small_menu)
  kitchen.count_heads(minute(510), 50)
  expect kitchen.advise(minute(510)).guests_per_hour == 300
}

test "a margin that would let food expire before it's needed is refused" {
  expect Kitchen.new(
    0,
    Setup { ..small_setup, margin_minutes: 120 },
    small_menu,
  ) fails :margin_too_long
}
