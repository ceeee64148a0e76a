// What the daemon can choose, and the range of each choice.

import ./audio { Amplitude, full_scale }

// Start from `default_settings`, and change what you need. Levels are in dBFS, where 0 is a sample
// of 32767.
pub data Settings {
  // Frames per second, from 1,000 to 768,000.
  sample_rate: Int,
  // No output sample is over this level. From -90 to 0.
  ceiling_db: F64 = -1.0,
  // How far ahead the fast stage looks, which is also the delay. From 1 to 1,000.
  lookahead_ms: Int = 5,
  // How long the fast stage takes to recover two thirds of its gain. From 1 to 60,000.
  release_ms: Int = 100,
}

// Names the setting that's out of range.
pub type BadSetting = sample_rate | ceiling_db | lookahead_ms | release_ms

// Returns settings that suit speech and music on the radio.
export fn default_settings(sample_rate: Int) -> Settings { Settings { sample_rate } }

const max_sample_rate = 768_000
const max_ms = 60_000

// A 16-bit sample can't be quieter than this without being zero.
const lowest_db = -90.0

// The ranges aren't in the fields' types, since a typo in the daemon's configuration would then
// abort it. Each test is written so that a NaN fails it.
pub fn Settings.problem(self) -> BadSetting? {
  if not 1000 <= @sample_rate <= max_sample_rate { return :sample_rate }
  if not lowest_db <= @ceiling_db <= 0.0 { return :ceiling_db }
  if not 1 <= @lookahead_ms <= 1000 { return :lookahead_ms }
  if not 1 <= @release_ms <= max_ms { return :release_ms }
  none
}

// Returns how many whole frames fit in a time.
pub fn Settings.frames_in(self, ms: Int) -> Size {
  require 0 <= @sample_rate <= max_sample_rate, 0 <= ms <= max_ms

  @sample_rate * ms / 1000
}

pub fn factor_of(db: F64) -> F64 { 10.0.pow(db / 20.0) }

// Returns the largest sample that isn't over a level.
pub fn amplitude_of(db: F64) -> Amplitude {
  (F64(full_scale) * factor_of(db)).floor().to_int(0, full_scale) else panic("over 0 dBFS")
}
