// Throwing out expired pots. The display's guests eat a half pot of rice in 40 minutes.

import ../langar { Kitchen }
import ../src/menu { DishId }
import ./sample { amounts, display_menu, display_setup, time_of }

const rice: DishId = 2

// Batch 1 expires and is thrown out at 12:55, between counts at 12:15 and 13:00.
fn thrown_out_between(first_count: u16, second_count: u16) -> Kitchen {
  var kitchen = Kitchen.new(0, display_setup, display_menu)
  kitchen.finish(time_of(10, 55), kitchen.start(time_of(10, 30), rice, :full, :cook))
  kitchen.finish(time_of(12, 15), kitchen.start(time_of(11, 55), rice, :half, :cook))
  kitchen.count_heads(time_of(12, 15), first_count)
  kitchen.empty_pot(time_of(12, 55), 1)
  kitchen.count_heads(time_of(13, 0), second_count)
  kitchen
}

test "a low count shows that the pot that was thrown out fed everyone until it expired" {
  var kitchen = thrown_out_between(110, 90)
  advice = kitchen.advise(time_of(13, 0))
  expect amounts(edit kitchen, time_of(13, 0)) == [54_00]
  expect advice.dishes[rice].runs_out_at == Int(time_of(13, 45))
  expect not advice.calls.any(call => call.dish == rice)
  expect not advice.waiting.any(each => each.call.dish == rice)
}

test "a high count shows that it didn't" {
  var kitchen = thrown_out_between(10, 300)
  outlook = kitchen.advise(time_of(13, 0)).dishes[rice]
  expect amounts(edit kitchen, time_of(13, 0)) == [0]
  expect outlook.offered == 2 and outlook.runs_out_at == Int(time_of(13, 0))
}
