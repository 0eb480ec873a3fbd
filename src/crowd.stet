// Crowds that the kitchen has been told are coming, on top of the walk-ins.

import ./menu { Time }

// Crowds are numbered from 1, apart from the batches, and no number is used twice.
pub type CrowdId = Int

// Its guests are served evenly, from its start up to its end.
pub data Crowd { id: CrowdId, guests: u16, starts_at: Time, ends_at: Time }
  where starts_at < ends_at
