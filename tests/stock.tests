import ./helpers { add_food, amounts, minute }
import ./kitchens { dal, pulao, small_kitchen }

test "each dish is eaten at its own rate, down to parts of a serving" {
  var kitchen = small_kitchen()
  for dish in [dal, pulao] { _ = add_food(edit kitchen, 0, dish) }
  kitchen.count_heads(minute(5), 21)
  expect amounts(edit kitchen, minute(5)) == [99_00, 109_50]
}

test "the oldest batch is eaten first, and then the next" {
  var kitchen = small_kitchen()
  newer = kitchen.start(0, dal, :full, :cook)
  _ = add_food(edit kitchen, 0, dal)
  kitchen.finish(1, newer)
  kitchen.count_heads(minute(10), 150)
  expect amounts(edit kitchen, minute(10)) == [90_00, 0]
}

test "a batch only feeds those who came after it was finished and before it expired" {
  var kitchen = small_kitchen()
  _ = add_food(edit kitchen, minute(30), dal)
  kitchen.count_heads(minute(40), 40)
  expect amounts(edit kitchen, minute(40)) == [110_00]
  kitchen.count_heads(minute(260), 20)
  expect amounts(edit kitchen, minute(260)) == [100_00]
}

test "guests who came while a dish was out aren't taken from any later pot" {
  var kitchen = small_kitchen()
  for _ in 0..2 { _ = add_food(edit kitchen, minute(5), dal) }
  kitchen.count_heads(minute(10), 300)
  expect amounts(edit kitchen, minute(10)) == [0, 90_00]
}

test "emptying the pot that's being served puts right a count that was too high" {
  var kitchen = small_kitchen()
  first = add_food(edit kitchen, 0, dal)
  _ = add_food(edit kitchen, 0, dal)
  _ = add_food(edit kitchen, 0, pulao)
  kitchen.count_heads(minute(10), 150)
  kitchen.empty_pot(minute(15), first)
  expect amounts(edit kitchen, minute(15)) == [120_00, 45_00]

  // Half of these came before the first pot was emptied.
  kitchen.count_heads(minute(20), 40)
  expect amounts(edit kitchen, minute(20)) == [100_00, 25_00]
}

test "emptying any other pot leaves the estimate alone" {
  var kitchen = small_kitchen()
  _ = add_food(edit kitchen, 0, dal)
  spoiled = add_food(edit kitchen, 0, dal)
  kitchen.count_heads(minute(10), 50)
  kitchen.empty_pot(minute(10), spoiled)
  expect amounts(edit kitchen, minute(10)) == [70_00]
}

test "an expired pot keeps its estimate when a later one is emptied" {
  var kitchen = small_kitchen()
  _ = add_food(edit kitchen, 0, dal)
  kitchen.count_heads(minute(10), 50)
  later = add_food(edit kitchen, minute(100), dal)
  kitchen.empty_pot(minute(120), later)
  expect amounts(edit kitchen, minute(120)) == [70_00]
}

test "a pot is still offered when the estimate says it's empty" {
  var kitchen = small_kitchen()
  id = add_food(edit kitchen, 0, dal)
  kitchen.count_heads(0, u16.max_value())
  expect amounts(edit kitchen, 0) == [0] and kitchen.advise(0).dishes[dal].offered == id
}

type Gap = u32 where it <= 50
type Flow = u16 where it <= 6

// Guests come at this many a minute, and a pot of dal is finished at the end of each gap.
type Spell { guests: Flow, gaps: List<Gap>, last_gap: Gap }

test "the estimates agree with serving the hall minute by minute" (spells: List<Spell>) {
  var kitchen = small_kitchen(), now: u32 = 0, left = List<u32>(), expiries = List<u32>()
  for spell in spells {
    began = now
    gaps = spell.gaps.first_items(3) + [spell.last_gap]
    for at, gap in gaps {
      for time in now..now + gap {
        var hunger = u32(spell.guests) * 100
        for pot, expiry in expiries {
          portion = if time < expiry { min(hunger, left[pot]) } else { 0 }
          left[pot] -= portion
          hunger -= portion
        }
      }

      now += gap
      if at < gaps.size - 1 {
        _ = add_food(edit kitchen, minute(now), dal)
        left.push(120_00)
        expiries.push(now + 120)
      }
    }

    kitchen.count_heads(minute(now), spell.guests * u16(now - began))
    expect amounts(edit kitchen, minute(now)) == left
  }
}
