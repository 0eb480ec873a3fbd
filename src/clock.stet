// Times on the display's clock, and the hall's hours.

// Seconds on the display's clock, which must never go back.
pub type Time = u32
pub type Minutes = u16

// Any number of Minutes, in seconds.
pub type Span = Int where 0 <= it <= 65_535 * 60

pub fn seconds(minutes: Minutes) -> Span { Int(minutes) * 60 }

// When guests are served. A kitchen that never closes can give the largest Time.
pub data Hours { opens_at: Time, closes_at: Time }

// The part of the hours that's between two times. If there's none, it doesn't open before it
// closes.
pub fn Hours.between(self, from: Time, to: Time) -> Hours {
  Hours { opens_at: max(@opens_at, from), closes_at: min(@closes_at, to) }
}
