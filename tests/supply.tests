// The small kitchen expects 120 guests an hour, so a full pot of dal lasts for 60 minutes.

import ../langar { Hours, Kitchen }
import ../src/clock { Time }
import ./helpers { add_food, minute }
import ./kitchens { dal, small_kitchen }

fn dal_runs_out(edit kitchen: Kitchen, now: Time) -> Int? {
  kitchen.advise(now).dishes[dal].runs_out_at
}

test "a dish with no food is out now, or as soon as the hall opens" {
  var kitchen = small_kitchen()
  expect dal_runs_out(edit kitchen, 7) == 7
  kitchen.set_hours(7, Hours { opens_at: minute(100), closes_at: minute(200) })
  expect dal_runs_out(edit kitchen, 7) == 100 * 60
}

test "guests go on eating between counts, and a rush brings the time forward" {
  var kitchen = small_kitchen()
  _ = add_food(edit kitchen, 0, dal)
  expect dal_runs_out(edit kitchen, minute(9)) == 60 * 60
  kitchen.count_heads(minute(10), 60)
  expect dal_runs_out(edit kitchen, minute(10)) == 20 * 60
}

test "food that's cooking counts if it will be ready in time" {
  var kitchen = small_kitchen()
  _ = add_food(edit kitchen, 0, dal)
  _ = kitchen.start(minute(20), dal, :full, :cook)
  expect dal_runs_out(edit kitchen, minute(20)) == 120 * 60
}

test "food that will be ready too late doesn't hide the gap before it" {
  var kitchen = small_kitchen()
  _ = add_food(edit kitchen, 0, dal)
  _ = kitchen.start(minute(21), dal, :full, :cook)
  expect dal_runs_out(edit kitchen, minute(21)) == 60 * 60
}

test "a pot that has overrun its cooking time is expected at any moment" {
  var kitchen = small_kitchen()
  _ = kitchen.start(0, dal, :full, :cook)
  _ = add_food(edit kitchen, 0, dal)
  expect dal_runs_out(edit kitchen, minute(60) - 1) == 120 * 60
}

test "food doesn't count beyond its holding limit, even in an empty hall" {
  var kitchen = small_kitchen()
  for _ in 0..3 { _ = add_food(edit kitchen, 0, dal) }
  expect dal_runs_out(edit kitchen, 0) == 120 * 60
  kitchen.count_heads(minute(10), 0)
  expect dal_runs_out(edit kitchen, minute(10)) == 120 * 60
}

test "a dish that lasts until closing doesn't run out" {
  var kitchen = small_kitchen()
  _ = add_food(edit kitchen, 0, dal)
  kitchen.set_hours(0, Hours { opens_at: 0, closes_at: minute(60) })
  expect dal_runs_out(edit kitchen, 0) is none
}

test "a dish that's out stays out until its overdue pot is reported finished" {
  var kitchen = small_kitchen()
  kitchen.set_hours(0, Hours { opens_at: 0, closes_at: minute(100) })
  id = kitchen.start(0, dal, :full, :cook)
  now = minute(u32(each(39, 40, 55)))
  expect dal_runs_out(edit kitchen, now) == Int(now)
  kitchen.finish(minute(55), id)
  expect dal_runs_out(edit kitchen, minute(55)) is none
}
