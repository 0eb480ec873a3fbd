// Any small kitchen, in the hours before it opens. Each dish's time to spare then follows from its
// recipe alone, so it's known even for work that the advice doesn't list.

import ../langar { Hours, Kitchen, Setup }
import ../src/menu { Dish, Recipe, Step }
import ../src/resources { Resources }
import ./helpers { minute }
import ./kitchens { small_setup }

type Few = u16 where it <= 2
type Short = u16 where it <= 45

type Method { soak: Short, prepare: Short, cook: Short, hands: Few, burners: Few }

fn Method.minutes(self) -> Int { Int(@soak) + @prepare + @cook }

fn Method.dish(self) -> Dish {
  recipe = Recipe {
    servings: 100,
    soak_minutes: @soak,
    prepare_minutes: @prepare,
    prepare_hands: @hands,
    cook_minutes: @cook,
    cook_hands: @hands,
    burners: @burners,
  }

  Dish { servings_per_100_guests: 100, full: recipe, half: recipe }
}

test "the calls leave a pot for each dish with less time to spare, listed or not" (
  methods: [Method; 4],
  spare_pots: Few,
) {
  plan = Setup {
    ..small_setup,
    resources: Resources { burners: 2, pots: spare_pots + 1, hands: 2 },
    hours: Hours { opens_at: minute(240), closes_at: minute(400) },
  }

  var kitchen = Kitchen.new(0, plan, methods.map(method => method.dish()))
  for time in 0..240 {
    advice = kitchen.advise(minute(u32(time)))
    last = advice.calls.last() else continue
    passed_over = [0, 1, 2, 3].count(id => {
      (240 - time - methods[id].minutes()) * 60 < last.spare_seconds
        and not advice.calls.any(call => call.dish == id)
    })

    expect advice.calls.size + passed_over <= advice.free.pots
  }
}

test "a dish that there aren't the burners for changes no other dish's work" (
  methods: [Method; 4],
  spare_pots: Few,
  begun_with: Step?,
) {
  plan = Setup {
    ..small_setup,
    resources: Resources { burners: 1, pots: spare_pots + 1, hands: 2 },
    hours: Hours { opens_at: minute(240), closes_at: minute(400) },
  }

  var kitchen = Kitchen.new(0, plan, methods.map(method => method.dish()))
  if begun_with is some(step) { _ = kitchen.start(0, 0, :full, step) }
  var without = copy kitchen
  for id, method in methods {
    if method.burners > 1 { without.put_off(0, id, minute(400)) }
  }

  for time in 0..240 by 3 {
    (advice, expected) = (kitchen.advise(minute(u32(time))), without.advise(minute(u32(time))))
    expect advice.calls == expected.calls
    expect advice.waiting.filter(each => methods[each.call.dish].burners <= 1) == expected.waiting
  }
}
