// The dishes, and what each step of making one takes.

import ./resources { Resources }

// Seconds on the display's clock, which must never go back.
pub type Time = u32
pub type Minutes = u16

// Any number of Minutes, in seconds.
pub type Span = Int where 0 <= it <= 65_535 * 60

// When guests are served. A kitchen that never closes can give the largest Time.
pub data Hours { opens_at: Time, closes_at: Time }

// A dish's position in the menu, from 0.
pub type DishId = Int

pub type BatchSize = full | half

// The steps of making a batch, in their order.
pub type Step = soak | prepare | cook

// How to make one size of batch, which stays in one pot from its first step until it's eaten.
pub data Recipe {
  servings: u16,
  // This is 0 if the dish isn't soaked.
  soak_minutes: Minutes,
  // This is 0 if the dish needs no preparing.
  prepare_minutes: Minutes,
  prepare_hands: u16,
  cook_minutes: Minutes,
  cook_hands: u16,
  burners: u16,
}

pub data Dish {
  // This is over 100 if people come back for more.
  servings_per_100_guests: u16,
  full: Recipe,
  half: Recipe,
}

pub fn seconds(minutes: Minutes) -> Span { Int(minutes) * 60 }

// The part of the hours that's between two times. If there's none, it doesn't open before it
// closes.
pub fn Hours.between(self, from: Time, to: Time) -> Hours {
  Hours { opens_at: max(@opens_at, from), closes_at: min(@closes_at, to) }
}

pub fn Dish.recipe(self, size: BatchSize) -> Recipe {
  claim result == if size is :full { @full } else { @half }

  match size {
    :full => @full
    :half => @half
  }
}

pub fn Dish.is_valid(self) -> Bool {
  @servings_per_100_guests > 0 and 0 < @half.servings <= @full.servings
}

pub fn Recipe.duration(self, step: Step) -> Span {
  match step {
    :soak => seconds(@soak_minutes)
    :prepare => seconds(@prepare_minutes)
    :cook => seconds(@cook_minutes)
  }
}

pub fn Recipe.total_duration(self) -> Int {
  @duration(:soak) + @duration(:prepare) + @duration(:cook)
}

pub fn Recipe.first_step(self) -> Step {
  if @soak_minutes > 0 { :soak } else { @step_after_soaking() }
}

pub fn Recipe.step_after_soaking(self) -> Step {
  if @prepare_minutes > 0 { :prepare } else { :cook }
}

// What a step takes, besides the batch's pot.
pub fn Recipe.needs(self, step: Step) -> Resources {
  match step {
    :soak => Resources {}
    :prepare => Resources { hands: @prepare_hands }
    :cook => Resources { hands: @cook_hands, burners: @burners }
  }
}
