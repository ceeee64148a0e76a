const defaults = default_settings(48_000)

expect defaults.problem() is none
expect default_settings(44_100).frames_in(5) == 220

test "every default is the one that the daemon was promised" {
  expect defaults == Settings {
    sample_rate: 48_000,
    ceiling_db: -1.0,
    lookahead_ms: 5,
    release_ms: 100,
    target_db: -18.0,
    silence_db: -50.0,
    max_boost_db: 15.0,
    max_cut_db: 20.0,
    rise_db_per_second: 3.0,
    fall_db_per_second: 6.0,
    average_ms: 1500,
    pause_ms: 4000,
    changeover_db_per_second: 500.0,
    dead_air_ms: 0,
  }
}

test amplitude_of {
  0.0   => 32_767
  -1.0  => 29_203
  -20.0 => 3276
  -90.0 => 1
}

// The claims take `pow` on trust, so this comes at it from the other side.
test "a level just over a sample's gives that sample, and one just under gives the next down" {
  for sample in 2..full_scale {
    db = 20.0 * (F64(sample) / 32_767.0).log10()
    expect amplitude_of(db + 1e-9) == sample and amplitude_of(db - 1e-9) == sample - 1
  }
}

test "a setting that's out of range is named" {
  nan = F64.nan()
  for sample_rate in [999, 768_001] { expect Settings { sample_rate }.problem() == :sample_rate }
  for db in [-90.1, 0.1, nan] {
    expect Settings { ..defaults, ceiling_db: db }.problem() == :ceiling_db
  }

  for ms in [0, 1001] {
    expect Settings { ..defaults, lookahead_ms: ms }.problem() == :lookahead_ms
  }

  for ms in [0, 60_001] {
    expect Settings { ..defaults, release_ms: ms }.problem() == :release_ms
  }
}

test "a setting of the slow stage's that's out of range is named" {
  for db in [-90.1, 0.1, F64.nan()] {
    expect Settings { ..defaults, target_db: db }.problem() == :target_db
    expect Settings { ..defaults, silence_db: db }.problem() == :silence_db
  }

  for db in [-0.1, 42.1, F64.nan()] {
    expect Settings { ..defaults, max_boost_db: db }.problem() == :max_boost_db
    expect Settings { ..defaults, max_cut_db: db }.problem() == :max_cut_db
  }

  for db in [0.09, 1000.1, F64.nan()] {
    expect Settings { ..defaults, rise_db_per_second: db }.problem() == :rise_db_per_second
    expect Settings { ..defaults, fall_db_per_second: db }.problem() == :fall_db_per_second
    expect Settings { ..defaults, changeover_db_per_second: db }.problem()
      == :changeover_db_per_second
  }

  for ms in [0, 60_001] {
    expect Settings { ..defaults, average_ms: ms }.problem() == :average_ms
  }

  for ms in [-1, 60_001] {
    expect Settings { ..defaults, pause_ms: ms }.problem() == :pause_ms
  }
}
