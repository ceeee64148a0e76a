// How the slow stage steers a live program to the target.

import ../src/audio { Frame }
import ../src/settings { Settings }
import ./shows { broadcast, db_at, level, sound, square, stays_near, usual }

test "the level is that of both channels together, whatever their phase" {
  (left, right, db) = each((1, 0, 3.0), (0, 1, 3.0), (1, -1, 0.0))
  input = square(5000, 4125)
    .map(frame => Frame { left: frame.left * i16(left), right: frame.right * i16(right) })

  expect stays_near(level(usual, input), 2000, 5000, db, 0.1)
}

test "a short average follows a real change of level" {
  settings = Settings { ..usual, average_ms: each(10, 100) }
  out = broadcast(settings, [sound(10_000, 1040), sound(5000, 11_600)])
  expect db_at(out, 11_000).is_near(6.0, 0.1) and db_at(out, 15_000).is_near(-9.0, 0.1)
}

test "a short average follows the first 9 dB of a rise at once, and the rest at 20 dB a second" {
  settings = Settings { ..usual, average_ms: 10, fall_db_per_second: 1000.0 }
  out = broadcast(settings, [sound(10_000, 1040), sound(1000, 11_600)])
  for ms in [100, 300, 500] {
    expect db_at(out, 10_000 + ms).is_near(3.0 - F64(ms) / 50.0, 0.2)
  }

  expect db_at(out, 10_700).is_near(-9.0, 0.1)
}
