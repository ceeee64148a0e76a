// Moves a gain toward a goal, one frame at a time, and no faster than its rates.

import ./audio { max_gain }
import ./settings { factor_of }

// One frame's change can be far less than a Gain's smallest step, so each step is cut into this
// many parts.
pub const parts = 1 << 30

pub type GainInParts = Int where 0 <= it <= max_gain * parts

// How much of itself the gain may change by in one frame, where `parts` is all of it.
pub type Rate = Int where 0 <= it <= parts

pub data Rates { rise: Rate, fall: Rate }

// Rounds down, so that the gain never moves faster than it was told to.
pub fn rate_of(db_per_second: F64, sample_rate: Int) -> Rate {
  claim is_rate_of(result, db_per_second / F64(sample_rate))

  change = (factor_of(db_per_second / F64(sample_rate)) - 1.0).abs()
  (F64(parts) * change).floor().to_int(1, parts) else panic("a rate is out of range")
}

// Returns the gain that's one frame further from `from` toward `to`.
pub fn toward(from: GainInParts, to: GainInParts, rates: Rates) -> GainInParts {
  gain = from / parts
  from + (to - from).clamp(-gain * rates.fall, gain * rates.rise)
}

pub spec fn is_rate_of(rate: Rate, db_per_frame: F64) -> Bool {
  F64(rate) == (F64(parts) * (10.0.pow(db_per_frame / 20.0) - 1.0).abs()).floor()
}

// Says that one frame's move from one gain to another is no faster than these rates.
pub spec fn Rates.allow(self, from: GainInParts, to: GainInParts) -> Bool {
  -(from / parts) * @fall <= to - from <= (from / parts) * @rise
}
