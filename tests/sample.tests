// A small kitchen that the tests share.

import random { Rng }
import ../langar { Hours, Kitchen, Setup }
import ../src/batch { Batch, BatchId }
import ../src/demand { Call }
import ../src/menu { Dish, DishId, Recipe, Time }
import ../src/resources { Resources }

pub const dal: DishId = 0
pub const rice: DishId = 1

const full_dal = Recipe {
  servings: 120,
  soak_minutes: 30,
  prepare_minutes: 10,
  prepare_hands: 3,
  cook_minutes: 40,
  cook_hands: 1,
  burners: 2,
}

const full_rice = Recipe {
  servings: 120,
  soak_minutes: 0,
  prepare_minutes: 0,
  prepare_hands: 0,
  cook_minutes: 20,
  cook_hands: 1,
  burners: 1,
}

pub const dishes: List<Dish> = [
  Dish {
    servings_per_100_guests: 100,
    full: full_dal,
    half: Recipe { ..full_dal, servings: 60, prepare_hands: 2, cook_minutes: 30, burners: 1 },
  },
  Dish { servings_per_100_guests: 50, full: full_rice, half: Recipe { ..full_rice, servings: 60 } },
]

pub const setup = Setup {
  resources: Resources { burners: 3, pots: 6, hands: 5 },
  holding_minutes: 120,
  margin_minutes: 5,
  pace_minutes: 10,
  expected_guests_per_hour: 120,
  hours: Hours { opens_at: 0, closes_at: 24 * 3600 },
}

pub fn minute(count: u32) -> Time { count * 60 }

pub fn new_kitchen() -> Kitchen { Kitchen.new(0, setup, dishes) }

// Puts a full batch on the serving line.
pub fn add_food(edit kitchen: Kitchen, now: Time, dish: DishId) -> BatchId {
  id = kitchen.start(now, dish, :full, :cook)
  kitchen.finish(now, id)
  id
}

pub fn follow(edit kitchen: Kitchen, now: Time, call: Call) {
  match call.batch {
    some(id) => kitchen.move_on(now, id, call.step)
    none => _ = kitchen.start(now, call.dish, call.size, call.step)
  }
}

// Whether the time for its preparing or cooking is up.
pub fn is_done(batch: Batch, now: Time) -> Bool {
  match batch.stage {
    :preparing(began) => now >= began + minute(batch.recipe.prepare_minutes)
    :cooking(began) => now >= began + minute(batch.recipe.cook_minutes)
    else => false
  }
}

// Returns the hundredths of a serving in each finished batch.
pub fn amounts(edit kitchen: Kitchen, now: Time) -> List<u32> {
  kitchen.advise(now).batches.filter_map(batch => {
    if batch.stage is :ready(food) { some(food.hundredths_left) } else { none }
  })
}

// Generated numbers lean toward the ends of their ranges, so some tests draw theirs from a seed.
pub fn draw(edit rng: Rng, least: Int, most: Int) -> u16 {
  u16(least + rng.below(most - least + 1))
}

fn draw_recipe(edit rng: Rng, servings: u16) -> Recipe {
  Recipe {
    servings,
    soak_minutes: draw(edit rng, 0, 1) * draw(edit rng, 1, 30),
    prepare_minutes: draw(edit rng, 0, 1) * draw(edit rng, 1, 15),
    prepare_hands: draw(edit rng, 1, 3),
    cook_minutes: draw(edit rng, 5, 50),
    cook_hands: draw(edit rng, 1, 3),
    burners: draw(edit rng, 1, 2),
  }
}

// Either size may be much the quicker, or the smaller job.
pub fn draw_dish(edit rng: Rng) -> Dish {
  servings = draw(edit rng, 30, 120)
  Dish {
    servings_per_100_guests: draw(edit rng, 50, 130),
    full: draw_recipe(edit rng, servings * 2),
    half: draw_recipe(edit rng, servings),
  }
}

// ---- The kitchen of hosts/c/display.c ----

// The minutes are for soaking, preparing and cooking, and the hands are for preparing.
fn recipe(servings: u16, minutes: [u16; 3], hands: u16, burners: u16) -> Recipe {
  Recipe {
    servings,
    soak_minutes: minutes[0],
    prepare_minutes: minutes[1],
    prepare_hands: hands,
    cook_minutes: minutes[2],
    cook_hands: 1,
    burners,
  }
}

// Dal, sabzi and rice.
pub const display_menu: List<Dish> = [
  Dish {
    servings_per_100_guests: 100,
    full: recipe(200, [30, 10, 45], 2, 2),
    half: recipe(100, [30, 10, 35], 1, 1),
  },
  Dish {
    servings_per_100_guests: 90,
    full: recipe(160, [0, 20, 30], 4, 1),
    half: recipe(80, [0, 15, 25], 2, 1),
  },
  Dish {
    servings_per_100_guests: 60,
    full: recipe(120, [0, 0, 25], 0, 1),
    half: recipe(60, [0, 0, 20], 0, 1),
  },
]

pub const display_setup = Setup {
  resources: Resources { burners: 4, pots: 8, hands: 6 },
  holding_minutes: 120,
  margin_minutes: 10,
  pace_minutes: 15,
  expected_guests_per_hour: 150,
  hours: Hours { opens_at: time_of(12, 0), closes_at: time_of(15, 0) },
}

pub fn time_of(hours: u32, minutes: u32) -> Time { minute(hours * 60 + minutes) }
