// What the daemon can choose, and the range of each choice.

import ./audio { Amplitude, full_scale }

// Start from `default_settings`, and change what you need. Levels are in dBFS, where 0 is a sample
// of 32767.
pub data Settings {
  // Frames per second, from 1,000 to 768,000.
  sample_rate: Int,
  // No output sample is over this level. From -90 to 0.
  ceiling_db: F64 = -1.0,
  // How far ahead the fast stage looks, which is also the delay. From 1 to 1,000.
  lookahead_ms: Int = 5,
  // How long the fast stage takes to recover 63% of the gain that it lost. From 1 to 60,000.
  release_ms: Int = 100,
  // The RMS level that the slow stage steers toward. From -90 to 0.
  target_db: F64 = -18.0,
  // Input at this level or under it is silence. Set it above your noise floor. From -90 to 0.
  silence_db: F64 = -50.0,
  // The most that the slow stage turns the program up. From 0 to 42.
  max_boost_db: F64 = 15.0,
  // The most that the slow stage turns the program down. From 0 to 42.
  max_cut_db: F64 = 20.0,
  // How fast the slow gain may rise. From 0.1 to 1,000.
  rise_db_per_second: F64 = 3.0,
  // How fast the slow gain may fall. From 0.1 to 1,000.
  fall_db_per_second: F64 = 6.0,
  // The time constant of the average level. Under 1,500, pauses and bursts are still judged by an
  // average of 1,500. From 1 to 60,000.
  average_ms: Int = 1500,
  // Sound that's 15 dB under both the average and a recent word is a pause, even if it's too noisy
  // to be silence, and the slow gain holds. A word stays recent for this much of a drop, so a
  // longer drop is taken for a quieter program, even if it's uneven. Lulls, where no sample has
  // been over `silence_db` for 1 ms, don't count toward that time. From 0 to 60,000.
  pause_ms: Int = 4000,
  // How fast the slow gain changes over after a cue or dead air, up or down. From 0.1 to 1,000.
  changeover_db_per_second: F64 = 500.0,
  // A live source that's silent for this long without a break starts afresh, from 0 dB. From 1,000
  // to 60,000, or 0 to turn this off.
  dead_air_ms: Int = 0,
}

// Names the setting that's out of range.
pub type BadSetting =
  | sample_rate
  | ceiling_db
  | lookahead_ms
  | release_ms
  | target_db
  | silence_db
  | max_boost_db
  | max_cut_db
  | rise_db_per_second
  | fall_db_per_second
  | average_ms
  | pause_ms
  | changeover_db_per_second
  | dead_air_ms

// Returns settings that suit speech and music on the radio.
export fn default_settings(sample_rate: Int) -> Settings { Settings { sample_rate } }

const max_sample_rate = 768_000
const max_ms = 60_000

// The most that a Gain can hold.
const max_gain_db = 42.0

// A 16-bit sample can't be quieter than this without being zero.
pub const lowest_db = -90.0

// The ranges aren't in the fields' types, since a typo in the daemon's configuration would then
// abort it. Each test is written so that a NaN fails it.
pub fn Settings.problem(self) -> BadSetting? {
  if not 1000 <= @sample_rate <= max_sample_rate { return :sample_rate }
  if not lowest_db <= @ceiling_db <= 0.0 { return :ceiling_db }
  if not 1 <= @lookahead_ms <= 1000 { return :lookahead_ms }
  if not 1 <= @release_ms <= max_ms { return :release_ms }
  if not lowest_db <= @target_db <= 0.0 { return :target_db }
  if not lowest_db <= @silence_db <= 0.0 { return :silence_db }
  if not 0.0 <= @max_boost_db <= max_gain_db { return :max_boost_db }
  if not 0.0 <= @max_cut_db <= max_gain_db { return :max_cut_db }
  if not 0.1 <= @rise_db_per_second <= 1000.0 { return :rise_db_per_second }
  if not 0.1 <= @fall_db_per_second <= 1000.0 { return :fall_db_per_second }
  if not 1 <= @average_ms <= max_ms { return :average_ms }
  if not 0 <= @pause_ms <= max_ms { return :pause_ms }
  if not 0.1 <= @changeover_db_per_second <= 1000.0 { return :changeover_db_per_second }
  if not (@dead_air_ms == 0 or 1000 <= @dead_air_ms <= max_ms) { return :dead_air_ms }
  none
}

// Returns how many whole frames fit in a time.
pub fn Settings.frames_in(self, ms: Int) -> Size {
  require 0 <= @sample_rate <= max_sample_rate, 0 <= ms <= max_ms

  @sample_rate * ms / 1000
}

pub fn factor_of(db: F64) -> F64 { 10.0.pow(db / 20.0) }

// Says that `amplitude` is the largest sample that isn't over a level.
pub spec fn is_amplitude_of(amplitude: Amplitude, db: F64) -> Bool {
  F64(amplitude) == (32_767.0 * 10.0.pow(db / 20.0)).floor()
}

pub fn amplitude_of(db: F64) -> Amplitude {
  claim is_amplitude_of(result, db)

  (F64(full_scale) * factor_of(db)).floor().to_int(0, full_scale) else panic("over 0 dBFS")
}
