// Burners, pots and hands: what the kitchen has, and what a piece of work takes.

// A volunteer counts as one of `hands`.
pub data Resources { burners: u16 = 0, pots: u16 = 0, hands: u16 = 0 }

pub fn Resources.covers(self, need: Resources) -> Bool {
  need.burners <= @burners and need.pots <= @pots and need.hands <= @hands
}

// What's left after `taken`. Where more is taken than there is, none is left: cooks may overrule
// the library, and volunteers may leave in the middle of a job.
pub fn Resources.without(self, taken: Resources) -> Resources {
  Resources {
    burners: @burners.saturating_sub(taken.burners),
    pots: @pots.saturating_sub(taken.pots),
    hands: @hands.saturating_sub(taken.hands),
  }
}
