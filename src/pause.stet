// Tells a pause from a quieter program.

import ./recent_peak { Reading, RecentPeak, have_aged }

// A pause has at most this share of the program's power, which is 15 dB under it.
const pause_share = 0.0316

// A pause and a quieter program are both far under the average, but a pause is also far under a
// recent word. Once the louder words are a pause time old, a quieter program is judged by its own
// words, so it's steered while its own pauses still hold.
pub type PauseDetector { pub readonly loudest_word: RecentPeak }

pub fn PauseDetector.new(pause_frames: Size) -> PauseDetector {
  PauseDetector { loudest_word: RecentPeak.new(pause_frames) }
}

// Makes it as it was when it was new, without allocating.
pub fn PauseDetector.clear(edit self) { @loudest_word.clear() }

// Counts a frame that its source can learn from, and returns whether it's part of a pause.
pub fn PauseDetector.step(edit self, power: F64, word_power: F64, average_power: F64) -> Bool {
  proved require power >= 0.0, word_power >= 0.0, average_power >= 0.0

  claim every word in (old @loudest_word).readings {
    if word.age <= @loudest_word.span
        and is_far_under(power, word.power)
        and is_far_under(power, average_power) {
      result
    }
  }

  claim have_aged(
    (old @loudest_word).readings
      + [Reading { power: min(word_power, power), age: 0, slots_ago: 0 }],
    @loudest_word.readings,
    if is_far_under(power, average_power) { 1 } else { 0 },
  )

  // A word's meter lags, and would otherwise carry the word on into the pause after it.
  @loudest_word.add(min(word_power, power))
  if power > average_power * pause_share { return false }

  // Words age only during a drop, so a sentence that trails off still gets a whole pause.
  is_pause = power <= @loudest_word.power * pause_share
  @loudest_word.tick()
  is_pause
}

// Says that a power is 15 dB or more under another. The share is written out again here on purpose,
// so that a slip in `pause_share` doesn't change both.
pub spec fn is_far_under(power: F64, other: F64) -> Bool { power <= other * 0.0316 }
