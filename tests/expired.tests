// Throwing out expired pots. The display's guests eat a half pot of rice in 40 minutes.

import random { Rng }
import ../langar { Hours, Kitchen, Setup }
import ../src/batch { Batch }
import ../src/clock { Time }
import ./helpers { add_food, amounts, draw, minute, outlook, time_of }
import ./kitchens { dal, display_kitchen, display_menu, display_setup, pulao, rice, small_kitchen }

// Batch 1 expires and is thrown out at 12:55, between counts at 12:15 and 13:00.
fn thrown_out_between(first_count: u16, second_count: u16) -> Kitchen {
  var kitchen = display_kitchen()
  kitchen.finish(time_of(10, 55), kitchen.start(time_of(10, 30), rice, :full, :cook))
  kitchen.finish(time_of(12, 15), kitchen.start(time_of(11, 55), rice, :half, :cook))
  kitchen.count_heads(time_of(12, 15), first_count)
  kitchen.empty_pot(time_of(12, 55), 1)
  kitchen.count_heads(time_of(13, 0), second_count)
  kitchen
}

test "a low count shows that the pot that was thrown out fed everyone until it expired" {
  var kitchen = thrown_out_between(110, 90)
  advice = kitchen.advise(time_of(13, 0))
  expect amounts(edit kitchen, time_of(13, 0)) == [54_00]
  expect advice.dishes[rice].runs_out_at == Int(time_of(13, 45))
  expect not advice.calls.any(call => call.dish == rice)
  expect not advice.waiting.any(each => each.call.dish == rice)
}

test "a high count shows that it didn't" {
  var kitchen = thrown_out_between(10, 300)
  outlook = kitchen.advise(time_of(13, 0)).dishes[rice]
  expect amounts(edit kitchen, time_of(13, 0)) == [0]
  expect outlook.offered == 2 and outlook.runs_out_at == Int(time_of(13, 0))
}

test "emptying a pot only puts right the next one's estimate up to the holding limit" {
  var kitchen = display_kitchen()
  kitchen.finish(time_of(11, 20), kitchen.start(time_of(11, 0), rice, :half, :cook))
  kitchen.finish(time_of(12, 0), kitchen.start(time_of(11, 40), rice, :half, :cook))
  kitchen.count_heads(time_of(13, 15), 190)
  (now, left) = each((time_of(13, 19), 60_00), (time_of(13, 20), 6_00))
  kitchen.empty_pot(now, 1)
  expect amounts(edit kitchen, now) == [u32(left)]
}

test "guests who ate from a pot that's thrown out aren't taken from the next one too" {
  var kitchen = small_kitchen()
  kitchen.set_hours(0, Hours { opens_at: minute(70), closes_at: minute(300) })
  expired = add_food(edit kitchen, 0, dal)
  _ = add_food(edit kitchen, minute(70), dal)
  expect outlook(edit kitchen, minute(120), dal) == "#2, out 3:00"
  kitchen.empty_pot(minute(120), expired)
  expect outlook(edit kitchen, minute(120), dal) == "#2, out 3:00"

  // A hundred of these came while the first pot was being served.
  kitchen.count_heads(minute(130), 120)
  expect outlook(edit kitchen, minute(130), dal) == "#2, out 3:00"
}

type Minute = u32 where it <= 60

// After this many minutes, a pot of one dish is finished, or else the guests are counted.
type Report { after: Minute, is_pulao: Bool, guests: u8? }

test "throwing out expired food, in any order, changes no run-out time" (
  opens: Minute,
  reports: List<Report>,
  picks: List<u8>,
  crowds: List<(u8, u8, Minute)>,
) {
  var kitchen = small_kitchen(), now: Time = 0
  kitchen.set_hours(0, Hours { opens_at: minute(opens), closes_at: u32.max_value() })
  for (guests, start, length) in crowds {
    starts_at = minute(u32(start) * 3)
    _ = kitchen.book_crowd(0, u16(guests) + 1, starts_at, starts_at + minute(length + 1))
  }

  for report in reports {
    now += minute(report.after)
    match report.guests {
      some(guests) => kitchen.count_heads(now, guests / 8) catch :not_open_yet {}
      none => _ = add_food(edit kitchen, now, if report.is_pulao { pulao } else { dal })
    }
  }

  for pick in picks {
    now += minute(10)
    before = kitchen.advise(now)
    if before.expired.is_empty() { continue }
    kitchen.empty_pot(now, before.expired[Int(pick) % before.expired.size])
    expect kitchen.advise(now).dishes == before.dishes
  }
}

// Makes any report that bears on what's left in these batches. It may be refused.
fn report_anything(edit kitchen: Kitchen, edit rng: Rng, now: Time, batches: [Batch]) {
  ids = batches.map(batch => batch.id)
  (one, other) = (rng.choice(ids) else 0, rng.choice(ids) else 0)
  nearby = now - minute(60) + draw(edit rng, 0, 70 * 60)
  match rng.below(12) {
    0..=3 => kitchen.finish(now, kitchen.start(now, rice, :half, :cook))
    4 => _ = kitchen.start(now, rice, :half, :cook)
    5 => for batch in batches {
      if batch.stage is :cooking(began) { kitchen.finish_at(now, batch.id, max(began, nearby)) }
    }
    6 => kitchen.empty_pot(now, one)
    7 => kitchen.pour(now, one, other)
    8 => _ = kitchen.book_crowd(now, draw(edit rng, 1, 100), nearby, nearby + minute(7))
    9 => kitchen.set_hours(now, Hours { opens_at: nearby, closes_at: u32.max_value() })
    else => kitchen.count_heads(now, draw(edit rng, 0, 20) * draw(edit rng, 0, 30))
  }
}

test "after any count, the other pots have what they would if no expired pot had been thrown out" (
  seed: u32,
) {
  var rng = random.new(seed), now = time_of(12, 0)
  hours = Hours { opens_at: now, closes_at: u32.max_value() }
  var tidy = Kitchen.new(0, Setup { ..display_setup, holding_minutes: 45, hours }, display_menu)
  var untidy = copy tidy
  for _ in 0..50 {
    now += draw(edit rng, 0, 3) * draw(edit rng, 1, 500)
    before = tidy.advise(now)
    for id in before.expired {
      if rng.below(2) == 0 { tidy.empty_pot(now, id) }
    }

    after = tidy.advise(now)
    expect after.dishes == before.dishes

    var same_rng = copy rng
    report_anything(edit tidy, edit rng, now, after.batches) catch _ {}
    report_anything(edit untidy, edit same_rng, now, after.batches) catch _ {}

    var thrown = copy tidy, kept = copy untidy
    guests = draw(edit rng, 0, 300)
    thrown.count_heads(now, guests) catch :not_open_yet { continue }
    kept.count_heads(now, guests)
    (advice, expected) = (thrown.advise(now), kept.advise(now))
    expect advice.batches.all(batch => expected.batches.has(batch))
    expect advice.dishes == expected.dishes
  }
}
