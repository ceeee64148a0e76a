// A slow stage by itself, for tests that play on until its gain gets somewhere, or that draw
// minutes of sound. Its sample rate is low to keep those quick.

import ../src/audio { Frame }
import ../src/settings { Settings }
import ../src/slow_stage { SlowStage }
import ./shows { decibels, usual }

pub const bare_rate = 2000

pub type BareStage { stage: SlowStage }

// Takes all of the settings but the sample rate.
pub fn BareStage.new(settings: Settings) -> BareStage {
  BareStage { stage: SlowStage.new(Settings { ..settings, sample_rate: bare_rate }) }
}

pub fn BareStage.step(edit self, frame: Frame) -> Int { @stage.step(frame) }

pub fn BareStage.gain_db(self) -> F64 { decibels(u32(@stage.gain())) }

// Plays a square wave whose RMS level is `db`, and returns the gain that it ends on, in decibels.
pub fn BareStage.hear_ms(edit self, db: F64, ms: Int) -> F64 {
  size = i16((32_767.0 * 10.0.pow(db / 20.0)).floor().to_int() else panic("not a number"))
  for i in 0..ms * bare_rate / 1000 {
    sample = if i % 2 == 0 { size } else { -size }
    _ = @stage.step(Frame { left: sample, right: -sample })
  }

  @gain_db()
}

pub fn BareStage.hear(edit self, db: F64, seconds: Int) -> F64 { @hear_ms(db, seconds * 1000) }

// A program that's loud enough for a guest at -30 dBFS to be taken for a pause at first.
pub data Song { db: Int where -14 <= it <= 0, pause_ms: Int where 0 <= it <= 8000 }

pub fn Song.heard(self) -> BareStage {
  var stage = BareStage.new(Settings { ..usual, pause_ms: @pause_ms })
  _ = stage.hear(F64(@db), 10)
  stage
}
