// Settings and audio for tests to draw at random.

import random
import ../src/audio { Frame }
import ../src/settings { Settings }
import ./shows { Call }

// Each setting can be anywhere in its range, apart from the lookahead, which is short so that the
// shows outlast it.
pub data Dials {
  sample_rate: Int where 1000 <= it <= 768_000,
  ceiling_tenths: Int where -900 <= it <= 0,
  lookahead_ms: Int where 1 <= it <= 30,
  release_ms: Int where 1 <= it <= 60_000,
  target_tenths: Int where -900 <= it <= 0,
  // These tenths count up from -90 dB. Drawn numbers lean toward 0, and at 0 dB all is silence.
  silence_tenths: Int where 0 <= it <= 900,
  // These count down from 42 dB, since at 0 dB the gain can't move.
  boost_tenths: Int where 0 <= it <= 420,
  cut_tenths: Int where 0 <= it <= 420,
  rise_hundredths: Int where 10 <= it <= 100_000,
  fall_hundredths: Int where 10 <= it <= 100_000,
  average_ms: Int where 1 <= it <= 60_000,
  pause_ms: Int where 0 <= it <= 60_000,
  changeover_hundredths: Int where 10 <= it <= 100_000,
}

pub fn Dials.settings(self) -> Settings {
  Settings {
    sample_rate: @sample_rate,
    ceiling_db: F64(@ceiling_tenths) / 10.0,
    lookahead_ms: @lookahead_ms,
    release_ms: @release_ms,
    target_db: F64(@target_tenths) / 10.0,
    silence_db: F64(@silence_tenths - 900) / 10.0,
    max_boost_db: F64(420 - @boost_tenths) / 10.0,
    max_cut_db: F64(420 - @cut_tenths) / 10.0,
    rise_db_per_second: F64(@rise_hundredths) / 100.0,
    fall_db_per_second: F64(@fall_hundredths) / 100.0,
    average_ms: @average_ms,
    pause_ms: @pause_ms,
    changeover_db_per_second: F64(@changeover_hundredths) / 100.0,
  }
}

// Returns a show of 3,000 frames. It's noise whose level jumps about between full scale and
// nothing, in stretches of 1 to 512 frames. In some stretches one channel is dead.
pub fn show(seed: u64) -> List<Frame> {
  var rng = random.new(seed), frames = List<Frame>()
  while frames.size < 3000 {
    divisor = 1 << rng.below(17)
    dead_channel = rng.below(8)
    for _ in 0..=rng.below(1 << rng.below(10)) {
      left = if dead_channel == 0 { 0 } else { rng.below(65_536) - 32_768 }
      right = if dead_channel == 1 { 0 } else { rng.below(65_536) - 32_768 }
      frames.push(Frame { left: i16(left / divisor), right: i16(right / divisor) })
    }
  }

  frames.truncate(3000)
  frames
}

// Returns settings under which a show lasts 1 to 3 s, and has time for words, pauses and longer
// drops. Dials seldom line up like that.
pub fn brisk_settings(seed: u64) -> Settings {
  var rng = random.new(~seed)
  Settings {
    sample_rate: 1000 + rng.below(2001),
    ceiling_db: -30.0 * rng.float(),
    lookahead_ms: 1 + rng.below(30),
    release_ms: 1 + rng.below(300),
    target_db: -40.0 * rng.float(),
    silence_db: -90.0 + 60.0 * rng.float(),
    max_boost_db: 42.0 * rng.float(),
    max_cut_db: 42.0 * rng.float(),
    rise_db_per_second: 10.0.pow(4.0 * rng.float() - 1.0),
    fall_db_per_second: 10.0.pow(4.0 * rng.float() - 1.0),
    average_ms: 1 + rng.below(1 << rng.below(12)),
    pause_ms: rng.below(1 << rng.below(11)),
    changeover_db_per_second: 10.0.pow(4.0 * rng.float() - 1.0),
  }
}

// Returns a flush or a cue. A few cues are bad.
fn interruption(edit rng: random.Rng) -> Call {
  source = [0, 0, 0, 1, 1, 15, 15, 16][rng.below(8)]
  match rng.below(8) {
    0 => :flush
    1 => :hold
    2 => :measured(5.0 - 60.0 * rng.float())
    3 => :fresh(source)
    else => :live(source)
  }
}

// Returns three shows' worth of pushes, with flushes and cues between them.
pub fn cued_show(seed: u64) -> List<Call> {
  var rng = random.new(seed ^ 1), calls = List<Call>()
  for part in 0..3 {
    input = show(seed +% u64(part))
    var at = 0
    while at < input.size {
      end = min(at + rng.below(32 << rng.below(8)), input.size)
      calls.push(:push(copy input[at..end]))
      at = end
      for _ in 0..rng.below(3) { calls.push(interruption(edit rng)) }
    }
  }

  calls
}

fn threshold_of(settings: Settings) -> Int {
  (32_767.0 * 10.0.pow(settings.silence_db / 20.0)).to_int() else panic("not a number")
}

// Returns hiss whose level is under the silence threshold, though a few of its peaks are over it.
fn hiss(settings: Settings, frames: Size) -> List<Frame> {
  threshold = threshold_of(settings)
  List.filled_by(frames, i => Frame {
    left: i16(if i % 50 == 49 { threshold + 1 } else { threshold }),
    right: 0,
  })
}

// Returns a show whose feed keeps going silent, often for within a frame of the dead air time. Some
// of the silences have a flush or a cue in them, or straight after them.
pub fn patchy_show(settings: Settings, seed: u64) -> List<Call> {
  var rng = random.new(seed ^ 2), calls = List<Call>()
  dead_air = settings.sample_rate * settings.dead_air_ms / 1000
  for part in 0..5 {
    calls.push(:push(copy show(seed +% u64(part))[..rng.below(1500)]))
    size = if rng.below(2) == 0 { dead_air - 1 + rng.below(3) } else { rng.below(3 * dead_air) }
    cut = rng.below(size + 1)
    for frames in [cut, size - cut] {
      calls.push(:push(hiss(settings, frames)))
      if rng.below(3) == 0 { calls.push(interruption(edit rng)) }
    }
  }

  calls
}

// Returns the same calls, with a sample just over the silence threshold wherever a lull would
// start. That leaves runs of quiet frames that are as long as they can be without one.
pub fn without_lulls(settings: Settings, take calls: List<Call>) -> List<Call> {
  (threshold, longest_run) = (threshold_of(settings), settings.sample_rate / 1000)
  var run = longest_run
  for edit call in calls {
    if edit call is :push(input) {
      for edit frame in input {
        if frame.peak() <= threshold and run == longest_run { frame.left = i16(threshold + 1) }
        run = if frame.peak() <= threshold { run + 1 } else { 0 }
      }
    }
  }

  calls
}
