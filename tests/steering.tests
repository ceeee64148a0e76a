// How the slow stage steers a live program to the target.

import ../src/audio { Frame }
import ../src/fast_stage { AppliedGain }
import ../src/settings { Settings }
import ./bare_stage { BareStage }
import ./drawn { Dials }
import ./shows { broadcast, db_at, level, second, sound, square, stays_near, tone, usual }

test "a program is steered to the target" {
  db = each(-32.0, -24.0, -18.0, -9.0, 0.0)
  var stage = BareStage.new(usual)
  expect (db + stage.hear(db, 10)).is_near(-18.0, 0.01)
}

test "a tone comes out at the target" {
  out = level(usual, tone(441.0, each(1500.0, 30_000.0), 64_000))

  // A sine whose RMS level is -18 dBFS peaks at 5834.
  expect out.frames[56_000..].map(frame => frame.peak()).max() is some(5820..=5850)
}

test "the program is steered to the target that was set" {
  (target_db, size) = each((-30.0, 1036), (-12.0, 8231))
  out = level(Settings { ..usual, target_db }, square(8000, 2067))
  expect out.frames[7 * second..].all(frame => (frame.peak() - size).abs() <= size / 500)
}

test "the level is that of both channels together, whatever their phase" {
  (left, right, db) = each((1, 0, 3.0), (0, 1, 3.0), (1, -1, 0.0))
  input = square(5000, 4125)
    .map(frame => Frame { left: frame.left * i16(left), right: frame.right * i16(right) })

  expect stays_near(level(usual, input), 2000, 5000, db, 0.1)
}

test "the gain follows a change of level in either direction" {
  var stage = BareStage.new(usual)
  for db in [-6.0, -30.0, -12.0] { expect (db + stage.hear(db, 20)).is_near(-18.0, 0.1) }
}

test "a program that turns loud and stays loud is turned down at the full rate" {
  var stage = BareStage.new(usual)
  before = stage.hear(-30.0, 10)
  expect stage.hear(-3.0, 2).is_near(before - 12.0, 0.1)
}

test "the average follows a change of level with the time constant that was set" {
  average_ms = each(300, 4000)
  settings = Settings { ..usual, average_ms, fall_db_per_second: 1000.0 }

  // The first level is the target, and the second has four times its power. The meter lags 10 ms.
  out = level(settings, square(5000, 4125) + square(5000, 8250))
  power = 4.0 - 3.0 * (-1.0).exp()
  expect db_at(out, 5010 + average_ms).is_near(-10.0 * power.log10(), 0.02)
}

test "a short average follows a real change of level" {
  settings = Settings { ..usual, average_ms: each(10, 100) }
  out = broadcast(settings, [sound(10_000, 1040), sound(5000, 11_600)])
  expect db_at(out, 11_000).is_near(6.0, 0.1) and db_at(out, 15_000).is_near(-9.0, 0.1)
}

test "a short average follows the first 9 dB of a rise at once, and the rest at 20 dB a second" {
  settings = Settings { ..usual, average_ms: 10, fall_db_per_second: 1000.0 }
  out = broadcast(settings, [sound(10_000, 1040), sound(1000, 11_600)])
  for ms in [100, 300, 500] {
    expect db_at(out, 10_000 + ms).is_near(3.0 - F64(ms) / 50.0, 0.2)
  }

  expect db_at(out, 10_700).is_near(-9.0, 0.1)
}

test "the gain stops at its limits" {
  var stage = BareStage.new(Settings { ..usual, max_boost_db: 4.0, max_cut_db: 7.0 })
  expect stage.hear(-40.0, 10).is_near(4.0, 0.001)
  expect stage.hear(0.0, 10).is_near(-7.0, 0.001)
}

test "the slow gain stops at the limits that were set" {
  limit_db = each(4.0, 25.0)
  quick = Settings { ..usual, rise_db_per_second: 100.0, fall_db_per_second: 100.0 }
  boosted = level(Settings { ..quick, max_boost_db: limit_db }, square(1000, 150))
  cut = level(Settings { ..quick, max_cut_db: limit_db, target_db: -40.0 }, square(1000, 30_000))
  expect db_at(boosted, 1000).is_near(limit_db, 0.001)
  expect db_at(cut, 1000).is_near(-limit_db, 0.001)
}

test "the gain moves at the rates that were set" {
  var rising = BareStage.new(usual), falling = BareStage.new(usual)
  expect rising.hear(-32.0, 2).is_near(6.0, 0.05)
  expect falling.hear(0.0, 2).is_near(-12.0, 0.05)
}

test "the slow gain rises at the rate that was set" {
  rate = each(0.5, 10.0)
  out = level(Settings { ..usual, rise_db_per_second: rate }, square(1000, 800))
  expect db_at(out, 1000).is_near(rate, 0.01)
}

test "the slow gain falls at the rate that was set" {
  rate = each(0.5, 15.0)
  out = level(Settings { ..usual, fall_db_per_second: rate }, square(1000, 32_000))
  expect db_at(out, 1000).is_near(-rate, 0.02)
}

// Checks each frame's slow gain against every earlier one's, so that a small excess adds up. The
// record is rounded down to a whole number, which is what the 1s allow for.
fn expect_rates(settings: Settings, gains: [AppliedGain]) {
  frames_per_second = F64(settings.sample_rate)
  rise = 10.0.pow(settings.rise_db_per_second / frames_per_second / 20.0)
  fall = 10.0.pow(-settings.fall_db_per_second / frames_per_second / 20.0)
  var highest = F64(audio.unity), lowest = F64(audio.unity)
  for gain in gains {
    slow = F64(gain.slow)
    expect lowest * fall - 1.0 <= slow <= highest * rise
    highest = min(highest * rise, slow + 1.0)
    lowest = max(lowest * fall, slow)
  }
}

test "the slow gain never moves faster than its rates" (dials: Dials, seed: u64) {
  expect_rates(dials.settings(), level(dials.settings(), drawn.show(seed)).gains)
}

test "a rate that's between two steps of the gain isn't rounded up" {
  (sample_rate, rate) = each((1000, 0.1), (768_000, 0.103))
  settings = Settings { sample_rate, rise_db_per_second: rate, fall_db_per_second: rate }
  out = level(settings, square(5000, each(500, 30_000)))
  expect out.gains[out.gains.size - 1].slow != audio.unity
  expect_rates(settings, out.gains)
}
