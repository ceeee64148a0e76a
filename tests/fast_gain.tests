// How the fast gain comes down for a peak, and recovers.

import ../src/audio { Frame }
import ../src/settings { Settings }
import ./shows { broadcast, decibels, sound, usual }

test "the fast gain stays down and then recovers across a flush" {
  settings = Settings { ..usual, ceiling_db: -12.0, max_cut_db: 0.0 }
  out = broadcast(settings, [
    :push([Frame { left: 32_767, right: 32_767 }]),
    :flush,
    sound(1000, 30),
  ])
  expect out.frames[0] == Frame { left: 8230, right: 8230 }
  expect decibels(out.gains[0].fast).is_near(-12.0, 0.1)

  after_flush = out.gains[1..]
  expect after_flush.find_where(gain => gain.fast != out.gains[0].fast) == 160
  expect decibels(after_flush[959].fast).is_near(-2.8, 0.1)
}
