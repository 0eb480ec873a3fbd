import ./helpers { add_food, minute }
import ./kitchens { dal, pulao, small_kitchen }

test "the batch that was finished first is served first, whichever was started first" {
  var kitchen = small_kitchen()
  slow = kitchen.start(0, pulao, :full, :cook)
  expect kitchen.advise(0).dishes[pulao].offered is none
  quick = add_food(edit kitchen, minute(20), pulao)
  kitchen.finish(minute(21), slow)
  expect kitchen.advise(minute(21)).dishes.map(dish => dish.offered) == [none, some(quick)]
  kitchen.empty_pot(minute(30), quick)
  expect kitchen.advise(minute(30)).dishes[pulao].offered == slow
}

test "of two batches that were finished together, the one that was started first is served" {
  var kitchen = small_kitchen()
  first = add_food(edit kitchen, 0, dal)
  _ = add_food(edit kitchen, 0, dal)
  expect kitchen.advise(0).dishes[dal].offered == first
}

test "a batch that's reported late takes its place by the stated time, and ties as any other" {
  var kitchen = small_kitchen()
  for _ in 0..3 { _ = kitchen.start(0, pulao, :full, :cook) }
  kitchen.finish(20, 2)
  (late, finished_at, oldest) = each((1, 21, 2), (1, 20, 1), (3, 20, 2), (3, 19, 3))
  kitchen.finish_at(30, late, u32(finished_at))
  expect kitchen.advise(30).dishes[pulao].offered == oldest
}

test "a batch is withdrawn at the holding limit, and keeps its pot until that's emptied" {
  var kitchen = small_kitchen()
  older = add_food(edit kitchen, 0, dal)
  newer = add_food(edit kitchen, minute(10), dal)
  before = kitchen.advise(minute(120) - 1)
  expect before.dishes[dal].offered == older and before.expired.is_empty()
  after = kitchen.advise(minute(120))
  expect after.dishes[dal].offered == newer and after.expired == [older] and after.free.pots == 4
  expect kitchen.advise(minute(130)).dishes[dal].offered is none
}

test "setting the clock back doesn't bring a withdrawn batch out again" {
  var kitchen = small_kitchen()
  _ = add_food(edit kitchen, 0, dal)
  _ = kitchen.advise(minute(120))
  expect kitchen.advise(minute(60)) fails :clock_went_back
}

test "the holding limit works at the end of the clock's range" {
  var kitchen = small_kitchen()
  id = add_food(edit kitchen, u32.max_value() - 1, dal)
  expect kitchen.advise(u32.max_value()).dishes[dal].offered == id
}
