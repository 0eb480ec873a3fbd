// The two kitchens that the tests share.

import ../langar { Hours, Kitchen, Setup }
import ../src/clock { Time }
import ../src/menu { Dish, DishId, Recipe }
import ../src/resources { Resources }
import ./helpers { minute, time_of }

// It comes first on both menus.
pub const dal: DishId = 0

// ---- A small kitchen with round numbers, which is open all day ----

pub const pulao: DishId = 1

const full_dal = Recipe {
  servings: 120,
  soak_minutes: 30,
  prepare_minutes: 10,
  prepare_hands: 3,
  cook_minutes: 40,
  cook_hands: 1,
  burners: 2,
}

const full_pulao = Recipe {
  servings: 120,
  soak_minutes: 0,
  prepare_minutes: 0,
  prepare_hands: 0,
  cook_minutes: 20,
  cook_hands: 1,
  burners: 1,
}

pub const small_menu: List<Dish> = [
  Dish {
    servings_per_100_guests: 100,
    full: full_dal,
    half: Recipe { ..full_dal, servings: 60, prepare_hands: 2, cook_minutes: 30, burners: 1 },
  },
  Dish {
    servings_per_100_guests: 50,
    full: full_pulao,
    half: Recipe { ..full_pulao, servings: 60 },
  },
]

pub const small_setup = Setup {
  resources: Resources { burners: 3, pots: 6, hands: 5 },
  holding_minutes: 120,
  margin_minutes: 5,
  pace_minutes: 10,
  expected_guests_per_hour: 120,
  hours: Hours { opens_at: 0, closes_at: 24 * 3600 },
}

pub fn small_kitchen() -> Kitchen { Kitchen.new(0, small_setup, small_menu) }

// ---- The kitchen of hosts/c/display.c ----

pub const sabzi: DishId = 1
pub const rice: DishId = 2

// The minutes are for soaking, preparing and cooking, and the hands are for preparing.
fn recipe(servings: u16, minutes: [u16; 3], hands: u16, burners: u16) -> Recipe {
  Recipe {
    servings,
    soak_minutes: minutes[0],
    prepare_minutes: minutes[1],
    prepare_hands: hands,
    cook_minutes: minutes[2],
    cook_hands: 1,
    burners,
  }
}

// Dal, sabzi and rice.
pub const display_menu: List<Dish> = [
  Dish {
    servings_per_100_guests: 100,
    full: recipe(200, [30, 10, 45], 2, 2),
    half: recipe(100, [30, 10, 35], 1, 1),
  },
  Dish {
    servings_per_100_guests: 90,
    full: recipe(160, [0, 20, 30], 4, 1),
    half: recipe(80, [0, 15, 25], 2, 1),
  },
  Dish {
    servings_per_100_guests: 60,
    full: recipe(120, [0, 0, 25], 0, 1),
    half: recipe(60, [0, 0, 20], 0, 1),
  },
]

pub const display_setup = Setup {
  resources: Resources { burners: 4, pots: 8, hands: 6 },
  holding_minutes: 120,
  margin_minutes: 10,
  pace_minutes: 15,
  expected_guests_per_hour: 150,
  hours: Hours { opens_at: time_of(12, 0), closes_at: time_of(15, 0) },
}

pub fn display_kitchen() -> Kitchen { Kitchen.new(0, display_setup, display_menu) }

// That kitchen, with a full batch of rice as batch 1.
pub fn with_rice(finished_at: Time) -> Kitchen {
  var kitchen = display_kitchen()
  kitchen.finish(finished_at, kitchen.start(finished_at - minute(25), rice, :full, :cook))
  kitchen
}
