// Lulls, in which a source learns nothing and spends none of its pause time.

import ../src/audio { Frame }
import ../src/settings { Settings }
import ./shows { Call, broadcast, crackle, db_at, sound, sputter, stays_near, usual }

test "crackle doesn't use up the pause that follows it" {
  out = broadcast(usual, [sound(10_000, 2067), crackle(20_000, each(1400, 3000)), sound(3000, 260)])
  expect stays_near(out, 10_000, 33_000, 6.0, 0.1)
}

test "crackle isn't taken for the program's level" {
  calls = [sound(10_000, 4125), crackle(60_000, each(1400, 3000)), sound(8000, 4125)]
  expect stays_near(broadcast(usual, calls), 10_000, 78_000, 0.0, 0.1)
}

test "noise that's under the threshold for only 1 ms at a time uses up the pause time in full" {
  out = broadcast(usual, [sound(10_000, 2067), sputter(12_000, 8, 8, 400)])
  expect stays_near(out, 10_000, 13_900, 6.0, 0.1) and db_at(out, 16_000).is_near(9.0, 0.1)
}

test "noise that's half lulls is held for twice the pause time" {
  out = broadcast(usual, [sound(10_000, 2067), sputter(12_000, 24, 8, 560)])
  expect stays_near(out, 10_000, 17_800, 6.0, 0.1) and db_at(out, 20_000).is_near(7.5, 0.1)
}

test "a lull starts after 1 ms, rounded down to whole frames, even across a flush or a cue" {
  (sample_rate, frames_in_ms) = each((1000, 1), (1999, 1), (2000, 2), (44_100, 44))
  interruption: Call = each(:flush, :live(0), :live(16))
  gap = frames_in_ms + each(0, 1, 5)

  // A program is followed by ticks in one channel, with gaps that are right at the threshold.
  var calls: List<Call> = [:push(List.filled(sample_rate, Frame { left: 11_600, right: 11_600 }))]
  for _ in 0..(sample_rate / 2).ceil_div(frames_in_ms + 1) {
    calls.push(:push([Frame { left: 0, right: 1400 }]))
    for _ in 0..gap {
      calls += [interruption, :push([Frame { left: 103, right: -103 }])]
    }
  }

  // Each tick spends its own frame and the next 1 ms. The pause ends 400 ms of those after it's
  // recognized, which takes up to 20 ms.
  gains = broadcast(Settings { sample_rate, pause_ms: 400 }, calls).gains[sample_rate..]
  held = gains[sample_rate / 50].slow
  end = gains[sample_rate / 50..].find_where(gain => gain.slow != held) else panic("no end")
  spent_ms = F64(end * (frames_in_ms + 1) * 1000) / F64((gap + 1) * sample_rate)
  expect spent_ms.is_near(402.0, 5.0)
}
