// The tests' kit: made-up sounds, a way to play them with cues, and ways to read what came out.

import math { tau }
import ../leveler { Leveler }
import ../src/audio { Frame, unity }
import ../src/fast_stage { AppliedGain }
import ../src/settings { Settings, default_settings }

// Sounds have this many frames in a second.
pub const second = 8000

pub const usual = default_settings(second)

// A 200 Hz square wave, whose samples are `size` and `-size`.
pub fn square(ms: Size, size: i16) -> List<Frame> {
  List.filled_by(ms * second / 1000, i => {
    sample = if i % 40 < 20 { size } else { -size }
    Frame { left: sample, right: sample }
  })
}

// A sine wave.
pub fn tone(hertz: F64, peak: F64, frames: Size) -> List<Frame> {
  List.filled_by(frames, i => {
    wave = peak * (tau * hertz * F64(i) / F64(second)).sin()
    sample = i16(wave.round().to_int() else panic("not a number"))
    Frame { left: sample, right: sample }
  })
}

pub fn looped(phrase: [Frame], seconds: Size) -> List<Frame> {
  List.filled_by(seconds * second, i => phrase[i % phrase.size])
}

// This takes 10 s, and needs a gain of -9 dB.
pub fn song() -> List<Frame> { square(10_000, 11_600) }

pub fn decibels(gain: u32) -> F64 { 20.0 * (F64(gain) / F64(unity)).log10() }

// One call that the daemon makes.
pub type Call = push(List<Frame>) | flush | measured(F64) | live(Int) | fresh(Int) | hold

pub fn sound(ms: Size, size: i16) -> Call { :push(square(ms, size)) }

// Repeats `quiet` frames that are under the silence threshold, and then `loud` frames of `size`.
pub fn sputter(ms: Size, quiet: Size, loud: Size, size: i16) -> Call {
  wave = square(ms, 1)
  :push(List.filled_by(wave.size, i => {
    sample = wave[i].left * if i % (quiet + loud) < quiet { 30 } else { size }
    Frame { left: sample, right: sample }
  }))
}

pub fn crackle(ms: Size, tick: i16) -> Call { sputter(ms, 799, 1, tick) }

// All that came out, and the position of each cue that was refused.
pub data Broadcast { frames: List<Frame>, gains: List<AppliedGain>, refused: List<Int> }

// Returns room for this many frames.
pub fn buffers(size: Size) -> Broadcast {
  Broadcast {
    frames: List.filled(size, audio.zero_frame),
    gains: List.filled(size, AppliedGain { slow: 0, fast: 0, total: 0 }),
    refused: [],
  }
}

// Makes each call and then flushes, and expects as many frames to come out as went in.
pub fn play(edit station: Leveler, calls: [Call]) -> Broadcast {
  size = calls.sum(call => if call is :push(input) { input.size } else { 0 })
  var out = buffers(size), count = 0
  for at, call in calls {
    match call {
      :push(input) =>
        count += station.push(input, edit out.frames[count..], edit out.gains[count..])
      :flush => count += station.flush(edit out.frames[count..], edit out.gains[count..])
      :measured(level_db) => station.cue_measured(level_db) catch :level_db { out.refused.push(at) }
      :live(source) => station.cue_live(source, false) catch :source { out.refused.push(at) }
      :fresh(source) => station.cue_live(source, true) catch :source { out.refused.push(at) }
      :hold => station.cue_hold()
    }
  }

  expect count + station.flush(edit out.frames[count..], edit out.gains[count..]) == size
  out
}

// Plays the calls on a new leveler.
pub fn broadcast(settings: Settings, calls: [Call]) -> Broadcast {
  var station = Leveler.new(settings)
  play(edit station, calls)
}

// Broadcasts one push.
pub fn level(settings: Settings, input: [Frame]) -> Broadcast {
  broadcast(settings, [:push(copy input)])
}

pub fn slow_gains(out: Broadcast, from_ms: Size, to_ms: Size) -> List<u32> {
  out.gains[from_ms * second / 1000..to_ms * second / 1000].map(gain => gain.slow)
}

// Returns the slow gain of the last frame before a time.
pub fn db_at(out: Broadcast, ms: Size) -> F64 { decibels(out.gains[ms * second / 1000 - 1].slow) }

pub fn stays_near(out: Broadcast, from_ms: Size, to_ms: Size, db: F64, margin_db: F64) -> Bool {
  slow_gains(out, from_ms, to_ms).all(gain => decibels(gain).is_near(db, margin_db))
}

// Returns whether the slow gain doesn't move at all, and is within 0.1 dB of `db`.
pub fn stays_exactly_at(out: Broadcast, from_ms: Size, to_ms: Size, db: F64) -> Bool {
  gains = slow_gains(out, from_ms, to_ms)
  decibels(gains[0]).is_near(db, 0.1) and gains.all(gain => gain == gains[0])
}
