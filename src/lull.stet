// Finds lulls, in which no sample has been over the silence threshold for a moment.

import ./settings { Settings }

// Quiet speech dips under the silence threshold at each zero crossing, but not for this long.
const lull_ms = 1

pub type LullDetector {
  // How many quiet frames in a row it takes for the last of them to be in a lull.
  pub readonly length: Size,
  // How many more quiet frames it would take now. A stream starts out in a lull.
  pub readonly frames_left: Size = 0,
}
  claim @frames_left <= @length

pub fn LullDetector.new(settings: Settings) -> LullDetector {
  require settings.problem() is none

  LullDetector { length: 1 + settings.frames_in(lull_ms) }
}

// Counts a frame, which is quiet if neither of its samples is over the threshold.
pub fn LullDetector.step(edit self, is_quiet: Bool) {
  @frames_left = if is_quiet { max(@frames_left - 1, 0) } else { @length }
}

// Returns whether the latest frame is in a lull.
pub fn LullDetector.is_in_lull(self) -> Bool { @frames_left == 0 }
