// A small kitchen that the tests share.

import ../langar { Hours, Kitchen, Setup }
import ../src/batch { BatchId }
import ../src/menu { Dish, DishId, Recipe, Time }
import ../src/resources { Resources }

pub const dal: DishId = 0
pub const rice: DishId = 1

const full_dal = Recipe {
  servings: 120,
  soak_minutes: 30,
  prepare_minutes: 10,
  prepare_hands: 3,
  cook_minutes: 40,
  cook_hands: 1,
  burners: 2,
}

const full_rice = Recipe {
  servings: 120,
  soak_minutes: 0,
  prepare_minutes: 0,
  prepare_hands: 0,
  cook_minutes: 20,
  cook_hands: 1,
  burners: 1,
}

pub const dishes: List<Dish> = [
  Dish {
    servings_per_100_guests: 100,
    full: full_dal,
    half: Recipe { ..full_dal, servings: 60, prepare_hands: 2, cook_minutes: 30, burners: 1 },
  },
  Dish { servings_per_100_guests: 50, full: full_rice, half: Recipe { ..full_rice, servings: 60 } },
]

pub const setup = Setup {
  resources: Resources { burners: 3, pots: 6, hands: 5 },
  holding_minutes: 120,
  margin_minutes: 5,
  pace_minutes: 10,
  expected_guests_per_hour: 120,
  hours: Hours { opens_at: 0, closes_at: 24 * 3600 },
}

pub fn minute(count: u32) -> Time { count * 60 }

pub fn new_kitchen() -> Kitchen { Kitchen.new(0, setup, dishes) }

// Puts a full batch on the serving line.
pub fn add_food(edit kitchen: Kitchen, now: Time, dish: DishId) -> BatchId {
  id = kitchen.start(now, dish, :full, :cook)
  kitchen.finish(now, id)
  id
}
