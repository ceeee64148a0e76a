import math { tau }
import ./src/settings { default_settings }

// All that has come out of a leveler.
data Recording { frames: List<Frame> = [], gains: List<AppliedGain> = [] }

const no_gain = AppliedGain { slow: 0, fast: 0, total: 0 }

fn buffers(size: Size) -> Recording {
  Recording { frames: List.filled(size, audio.zero_frame), gains: List.filled(size, no_gain) }
}

// Pushes each chunk, and then flushes.
fn play(edit leveler: Leveler, chunks: [List<Frame>]) -> Recording {
  var out = buffers(chunks.sum(chunk => chunk.size) + leveler.delay()), count = 0
  for chunk in chunks {
    count += leveler.push(chunk, edit out.frames[count..], edit out.gains[count..])
  }

  count += leveler.flush(edit out.frames[count..], edit out.gains[count..])
  Recording { frames: out.frames[..count], gains: out.gains[..count] }
}

fn level(settings: Settings, input: [Frame]) -> Recording {
  var leveler = Leveler.new(settings)
  play(edit leveler, [input])
}

// At this rate a frame is a millisecond, so short inputs outlast the delay.
const tiny = default_settings(1000)

expect Leveler.new(default_settings(0)) fails :sample_rate

test "all that goes in comes out, however it's cut into chunks" (chunks: List<List<Frame>>) {
  input = chunks.flat_map(chunk => chunk)
  var leveler = Leveler.new(tiny)
  out = play(edit leveler, chunks)
  expect out.frames.size == input.size
  expect out == level(tiny, input)
  expect out.frames.all(frame => frame.peak() <= 29_203)
}

test "a peak is caught in a stream that's shorter than the delay" {
  input = List.filled(each(1..=6), Frame { left: -32_768, right: 8192 })
  expect level(Settings { ..tiny, max_cut_db: 0.0 }, input).frames
    == List.filled(input.size, Frame { left: -29_203, right: 7301 })
}

test "a second flush writes nothing, and the stream can go on afterward" {
  var leveler = Leveler.new(tiny)
  for size in [9, 0, 3, 9] {
    input = List.filled_by(size, i => Frame { left: i16(i + 1), right: i16(size) })
    expect play(edit leveler, [input]).frames == input
  }
}

test "a buffer that's too short is refused, and nothing is lost" {
  var leveler = Leveler.new(tiny), out = buffers(8)
  input = List.filled_by(8, i => Frame { left: i16(i), right: 1 })
  expect leveler.push(input, edit out.frames[..2], edit out.gains) fails NoRoom { needed: 3 }
  expect leveler.push(input, edit out.frames, edit out.gains[..2]) fails NoRoom { needed: 3 }
  expect leveler.push(input, edit out.frames[..3], edit out.gains[..3]) == 3
  expect leveler.flush(edit out.frames[4..], edit out.gains) fails NoRoom { needed: 5 }
  expect leveler.flush(edit out.frames, edit out.gains[4..]) fails NoRoom { needed: 5 }
  expect leveler.flush(edit out.frames[3..], edit out.gains[3..]) == 5
  expect out.frames == input
}

test "the ends of the settings' ranges work together" {
  set_time_limit(120s)
  (sample_rate, lookahead_ms) = each((1000, 1), (1000, 1000), (768_000, 1))
  (ceiling_db, ceiling) = each((-90.0, 1), (0.0, 32_767))
  (limit_db, speed, ms) = (each(0.0, 42.0), each(0.1, 1000.0), each(1, 60_000))
  settings = Settings {
    sample_rate,
    lookahead_ms,
    ceiling_db,
    target_db: each(-90.0, 0.0),
    silence_db: each(-90.0, 0.0),
    max_boost_db: limit_db,
    max_cut_db: limit_db,
    rise_db_per_second: speed,
    fall_db_per_second: speed,
    release_ms: ms,
    average_ms: ms,
    pause_ms: ms,
  }

  faint = List.filled(100, Frame { left: 2, right: -2 })
  out = level(settings, faint + [Frame { left: -32_768, right: 32_767 }] + faint)
  expect out.frames.size == 201 and out.frames.all(frame => frame.peak() <= ceiling)
}

fn tone(hertz: F64, peak: F64, frames: Size) -> List<Frame> {
  List.filled_by(frames, i => {
    wave = peak * (tau * hertz * F64(i) / 8000.0).sin()
    sample = i16(wave.round().to_int() else panic("not a number"))
    Frame { left: sample, right: sample }
  })
}

test "a tone comes out at the target" {
  out = level(default_settings(8000), tone(441.0, each(1500.0, 30_000.0), 64_000))

  // A sine whose RMS level is -18 dBFS peaks at 5834.
  expect out.frames[56_000..].map(frame => frame.peak()).max() is some(5820..=5850)
}

test "a bass note that's over the ceiling gets a steady gain, and so isn't distorted" {
  settings = Settings { sample_rate: 8000, ceiling_db: -7.0, max_cut_db: 0.0, max_boost_db: 0.0 }
  out = level(settings, tone(each(20.0, 31.0, 55.0), 32_767.0, 8000))
  expect out.gains[1000..7000].all(
    gain => (F64(gain.total) / F64(audio.unity)).is_near(0.4467, 0.0002)
  )
}

// The shows below are 200 Hz square waves, with this many frames in a second.
const second = 8000

fn square(ms: Size, size: i16) -> List<Frame> {
  List.filled_by(ms * second / 1000, i => {
    sample = if i % 40 < 20 { size } else { -size }
    Frame { left: sample, right: sample }
  })
}

fn looped(phrase: [Frame], seconds: Size) -> List<Frame> {
  List.filled_by(seconds * second, i => phrase[i % phrase.size])
}

fn song() -> List<Frame> { square(10_000, 11_600) }

// Each talks at about -30 dBFS.
type Guest = stressed | with_silent_gaps | with_noisy_gaps | sharply_stressed

fn Guest.talk(self, seconds: Size) -> List<Frame> {
  phrase = match self {
    :stressed => square(100, 2600) + square(1900, 900)
    :with_silent_gaps => phrase_with_gaps(30)
    :with_noisy_gaps => phrase_with_gaps(160)
    :sharply_stressed => square(50, 3600) + square(950, 700)
  }

  looped(phrase, seconds)
}

fn phrase_with_gaps(gap_size: i16) -> List<Frame> {
  var phrase = square(100, 2600)
  for _ in 0..5 { phrase += square(80, gap_size) + square(300, 1000) }
  phrase
}

// Returns whether the 2 s from `start`, in seconds, are within 3 dB of the target.
fn Recording.is_on_target(self, start: Size) -> Bool {
  frames = @frames[start * second..(start + 2) * second]
  rms = (F64(frames.sum(frame => Int(frame.left).pow(2))) / F64(frames.size)).sqrt()
  (20.0 * (rms / 32_767.0).log10()).is_near(-18.0, 3.0)
}

fn slow_gain_stays_near(gains: [AppliedGain], db: F64) -> Bool {
  gains.all(gain => (20.0 * (F64(gain.slow) / F64(audio.unity)).log10()).is_near(db, 0.5))
}

test "a quiet guest is on target 16 s after a loud song" {
  out = level(default_settings(second), song() + each(Guest.all).talk(60))
  for start in 26..=68 { expect out.is_on_target(start) }
}

test "a steady quiet sound after a song is held for a pause, and is on target after 16 s" {
  out = level(default_settings(second), song() + square(60_000, 1040))
  expect slow_gain_stays_near(out.gains[10 * second..14 * second], -9.0)
  for start in 26..=68 { expect out.is_on_target(start) }
}

test "pauses hold the gain with only one word between them" {
  pauses = looped(square(3000, 260) + square(300, 2067), 33)
  out = level(default_settings(second), square(10_000, 2067) + pauses)
  expect slow_gain_stays_near(out.gains[10 * second..], 6.0)
}

test "a pause between two songs holds the gain" {
  out = level(default_settings(second), song() + square(3000, 260) + song())
  expect slow_gain_stays_near(out.gains[10 * second..], -9.0)
}

test "silence stops a guest's rise, which goes on afterward" {
  guest = Guest.stressed
  show = song() + guest.talk(6) + square(10_000, 30) + guest.talk(16)
  out = level(default_settings(second), show)
  before = out.gains[16 * second - 1].slow
  expect out.gains[16 * second..26 * second].all(gain => gain.slow == before)
  expect out.is_on_target(40)
}
