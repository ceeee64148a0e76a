import ../src/audio { Frame }
import ../src/settings { default_settings }
import ./shows { Call, broadcast, db_at, second, sound, square, stays_near }

const usual = default_settings(second)

// Repeats `quiet` frames that are under the silence threshold, and then `loud` frames of `size`.
fn sputter(ms: Size, quiet: Size, loud: Size, size: i16) -> Call {
  wave = square(ms, 1)
  :push(List.filled_by(wave.size, i => {
    sample = wave[i].left * if i % (quiet + loud) < quiet { 30 } else { size }
    Frame { left: sample, right: sample }
  }))
}

fn crackle(ms: Size, tick: i16) -> Call { sputter(ms, 799, 1, tick) }

test "crackle doesn't use up the pause that follows it" {
  out = broadcast(usual, [sound(10_000, 2067), crackle(20_000, each(1400, 3000)), sound(3000, 260)])
  expect stays_near(out, 10_000, 33_000, 6.0)
}

test "crackle isn't taken for the program's level" {
  calls = [sound(10_000, 4125), crackle(60_000, each(1400, 3000)), sound(8000, 4125)]
  expect stays_near(broadcast(usual, calls), 10_000, 78_000, 0.0)
}

test "noise that's under the threshold for only 1 ms at a time uses up the pause time in full" {
  out = broadcast(usual, [sound(10_000, 2067), sputter(12_000, 8, 8, 400)])
  expect stays_near(out, 10_000, 13_900, 6.0) and db_at(out, 16_000).is_near(9.0, 0.1)
}

test "noise that's half lulls is held for twice the pause time" {
  out = broadcast(usual, [sound(10_000, 2067), sputter(12_000, 24, 8, 560)])
  expect stays_near(out, 10_000, 17_800, 6.0) and db_at(out, 20_000).is_near(7.5, 0.1)
}
