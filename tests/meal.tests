// Whole meals, with cooks who do as they're told and a hall that eats real food. The library only
// sees what a display would report: rough counts every five minutes, and the cooks' buttons.

import ../langar { Hours, Kitchen, Setup }
import ../src/batch { BatchId }
import ../src/clock { Time }
import ../src/crowd { Crowd }
import ../src/menu { Dish, Recipe }
import ../src/resources { Resources }
import ./helpers { follow, is_done, minute }
import ./kitchens { display_menu, display_setup, small_menu, small_setup }

const opens = 180
const closes = 480

const full_sabzi = Recipe {
  servings: 120,
  soak_minutes: 0,
  prepare_minutes: 15,
  prepare_hands: 2,
  cook_minutes: 25,
  cook_hands: 1,
  burners: 1,
}

const three_dishes: List<Dish> = small_menu + [
  Dish {
    servings_per_100_guests: 100,
    full: full_sabzi,
    half: Recipe { ..full_sabzi, servings: 60 },
  },
]

// Amounts are in hundredths of a serving.
type Meal {
  kitchen: Kitchen,
  menu: List<Dish>,
  pots: Map<BatchId, Int> = Map(),
  cooked: Int = 0,
  wanted: Int = 0,
  eaten: Int = 0,
}

fn Meal.percent_fed(self) -> Int { @eaten * 100 / @wanted }
fn Meal.percent_wasted(self) -> Int { (@cooked - @eaten) * 100 / @cooked }

fn Meal.work(edit self, now: Time) {
  before = @kitchen.advise(now)
  for id in before.expired { @kitchen.empty_pot(now, id) }
  for batch in before.batches.filter(batch => is_done(batch, now)) {
    @kitchen.finish(now, batch.id)
    if batch.stage is :cooking(_) {
      @pots[batch.id] = Int(batch.recipe.servings) * 100
      @cooked += Int(batch.recipe.servings) * 100
    }
  }

  for call in @kitchen.advise(now).calls { follow(edit @kitchen, now, call) }
}

fn Meal.serve(edit self, now: Time, guests: Int) {
  for id, dish in @menu {
    var hunger = guests * dish.servings_per_100_guests
    @wanted += hunger
    while hunger > 0 and @kitchen.advise(now).dishes[id].offered is some(pot) {
      left = @pots.get(pot) else panic("an offered batch was never finished")
      portion = min(hunger, left)
      hunger -= portion
      @eaten += portion
      @pots[pot] = left - portion
      if portion == left { @kitchen.empty_pot(now, pot) }
    }
  }
}

fn run_meal(resources: Resources, percent_counted: Int, arrivals: fn(Int) -> Int) -> Meal {
  plan = Setup {
    ..small_setup,
    resources,
    margin_minutes: 15,
    pace_minutes: 15,
    expected_guests_per_hour: u16(arrivals(0) * 60),
    hours: Hours { opens_at: minute(opens), closes_at: minute(closes) },
  }

  run_kitchen(plan, three_dishes, percent_counted, arrivals)
}

// `arrivals` gives the guests in each minute since opening. The counter reports `percent_counted`
// of them.
fn run_kitchen(
  plan: Setup,
  menu: [Dish],
  percent_counted: Int,
  arrivals: fn(Int) -> Int,
  crowd: Crowd? = none,
) -> Meal {
  var meal = Meal { kitchen: Kitchen.new(0, plan, menu), menu }, uncounted = 0
  if crowd is some(booked) {
    _ = meal.kitchen.book_crowd(0, booked.guests, booked.starts_at, booked.ends_at)
  }

  for time in 0..Int(plan.hours.closes_at) / 60 {
    now = minute(u32(time))
    if time > opens and time % 5 == 0 {
      meal.kitchen.count_heads(now, u16(uncounted * percent_counted / 100))
      uncounted = 0
    }

    meal.work(now)
    if time >= opens {
      meal.serve(now, arrivals(time - opens))
      uncounted += arrivals(time - opens)
    }
  }

  meal
}

const roomy = Resources { burners: 6, pots: 20, hands: 12 }

test "at a steady pace, every guest gets every dish, even if the counts are a fifth too high" {
  guests = each(2, 4)
  meal = run_meal(roomy, each(100, 120), _ => guests)
  expect meal.eaten == meal.wanted and meal.percent_wasted() <= 13
}

test "counts that are a fifth too low leave a few portions unserved" {
  expect run_meal(roomy, 80, _ => 4).percent_fed() >= 96
}

// The first batches that are called for a rush take up to 80 minutes, so some of it goes short.
test "the kitchen catches up with a rush that doubles the pace, and slows down after it" {
  meal = run_meal(roomy, 100, time => if 90 <= time < 180 { 4 } else { 2 })
  expect meal.percent_fed() >= 93 and meal.percent_wasted() <= 11
}

// This hall would keep nearly six burners going.
test "a kitchen that's too small keeps its burners busy" {
  meal = run_meal(Resources { ..roomy, burners: 3 }, 100, _ => 6)
  expect meal.percent_fed() >= 58 and meal.percent_wasted() <= 2
}

test "a kitchen with few burners still has every dish ready in time" {
  (burners, guests) = each((2, 1), (3, 2), (4, 4))
  meal = run_meal(Resources { ..roomy, burners: u16(burners) }, 100, _ => guests)
  expect meal.eaten == meal.wanted
}

// These dishes need 65 minutes of the burner in each hour.
test "a single burner nearly keeps up by cooking ahead" {
  expect run_meal(Resources { ..roomy, burners: 1 }, 100, _ => 1).percent_fed() >= 99
}

// Runs the sample display's three-hour lunch, with this many guests in each minute.
fn run_lunch(volunteers: u16, guests: Int, pots: u16 = 8) -> Meal {
  plan = Setup {
    ..display_setup,
    resources: Resources { burners: 4, pots, hands: volunteers },
    expected_guests_per_hour: u16(guests * 60),
    hours: Hours { opens_at: minute(opens), closes_at: minute(opens + 180) },
  }

  run_kitchen(plan, display_menu, 100, _ => guests)
}

test "the sample display's kitchen feeds everyone, though its work queues for hands" {
  (volunteers, most_guests) = each((3, 2), (4, 3), (5, 4), (6, 4))
  meal = run_lunch(u16(volunteers), each(1..most_guests + 1))
  expect meal.eaten == meal.wanted
}

test "at 300 guests an hour, that kitchen needs more pots to feed everyone" {
  expect run_lunch(6, 5).percent_fed() >= 99
  meal = run_lunch(6, 5, pots: 12)
  expect meal.eaten == meal.wanted
}

// An hour after opening, 600 guests eat within forty minutes, on top of 150 walk-ins an hour.
test "booking Sunday's crowd gets it fed, with little waste" {
  plan = Setup {
    ..display_setup,
    resources: Resources { burners: 10, pots: 24, hands: 20 },
    hours: Hours { opens_at: minute(opens), closes_at: minute(opens + 180) },
  }

  crowd = Crowd { id: 1, guests: 600, starts_at: minute(opens + 60), ends_at: minute(opens + 100) }
  arrivals = List.filled_by(180, time => 2 + time % 2 + if 60 <= time < 100 { 15 } else { 0 })
  unbooked = run_kitchen(plan, display_menu, 100, time => arrivals[time])
  booked = run_kitchen(plan, display_menu, 100, time => arrivals[time], crowd)
  expect unbooked.percent_fed() <= 60
  expect booked.eaten == booked.wanted and booked.percent_wasted() <= 3
}
