// The dishes, and what each step of making one takes.

import ./clock { Minutes, Span, seconds }
import ./resources { Resources }

// A dish's position in the menu, from 0.
pub type DishId = Int

pub type BatchSize = full | half

// The steps of making a batch, in their order.
pub type Step = soak | prepare | cook

// How to make one size of batch, which stays in one pot from its first step until it's eaten.
pub data Recipe {
  servings: u16,
  // This is 0 if the dish isn't soaked.
  soak_minutes: Minutes,
  // This is 0 if the dish needs no preparing.
  prepare_minutes: Minutes,
  prepare_hands: u16,
  cook_minutes: Minutes,
  cook_hands: u16,
  burners: u16,
}

pub data Dish {
  // This is over 100 if people come back for more.
  servings_per_100_guests: u16,
  full: Recipe,
  half: Recipe,
}

pub fn Dish.recipe(self, size: BatchSize) -> Recipe {
  claim result == if size is :full { @full } else { @half }

  match size {
    :full => @full
    :half => @half
  }
}

pub fn Dish.is_valid(self) -> Bool {
  @servings_per_100_guests > 0 and 0 < @half.servings <= @full.servings
}

pub fn Recipe.duration(self, step: Step) -> Span {
  match step {
    :soak => seconds(@soak_minutes)
    :prepare => seconds(@prepare_minutes)
    :cook => seconds(@cook_minutes)
  }
}

pub fn Recipe.total_duration(self) -> Int {
  @duration(:soak) + @duration(:prepare) + @duration(:cook)
}

pub fn Recipe.first_step(self) -> Step {
  if @soak_minutes > 0 { :soak } else { @step_after_soaking() }
}

pub fn Recipe.step_after_soaking(self) -> Step {
  if @prepare_minutes > 0 { :prepare } else { :cook }
}

// What a step takes, besides the batch's pot.
pub fn Recipe.needs(self, step: Step) -> Resources {
  match step {
    :soak => Resources {}
    :prepare => Resources { hands: @prepare_hands }
    :cook => Resources { hands: @cook_hands, burners: @burners }
  }
}
