import ../src/settings { Settings, default_settings }
import ./shows { Broadcast, Call, broadcast, decibels, second, square }

const usual = default_settings(second)

fn sound(ms: Size, size: i16) -> Call { :push(square(ms, size)) }

// This takes 12 s.
fn fade() -> Call {
  sizes: List<i16> = [5800, 2900, 1450, 725, 362, 181]
  :push(sizes.flat_map(size => square(2000, size)))
}

fn slow_gains(out: Broadcast, from_ms: Size, to_ms: Size) -> List<u32> {
  out.gains[from_ms * second / 1000..to_ms * second / 1000].map(gain => gain.slow)
}

// Returns the slow gain of the last frame before a time.
fn db_at(out: Broadcast, ms: Size) -> F64 { decibels(out.gains[ms * second / 1000 - 1].slow) }

fn stays_near(out: Broadcast, from_ms: Size, to_ms: Size, db: F64) -> Bool {
  slow_gains(out, from_ms, to_ms).all(gain => decibels(gain).is_near(db, 0.1))
}

fn stays_exactly_at(out: Broadcast, from_ms: Size, to_ms: Size, db: F64) -> Bool {
  gains = slow_gains(out, from_ms, to_ms)
  decibels(gains[0]).is_near(db, 0.1) and gains.all(gain => gain == gains[0])
}

test "a measured item keeps one gain through its fade, within the limits" {
  (level_db, max_cut_db, db) = each((-9.0, 20.0, -9.0), (-40.0, 20.0, 15.0), (-9.0, 6.0, -6.0))
  settings = Settings { ..usual, max_cut_db }
  out = broadcast(settings, [:measured(level_db), sound(5000, 11_600), fade()])
  expect stays_exactly_at(out, 50, 17_000, db)
}

test "a measured item's gain is the target that was set, minus its level" {
  (target_db, level_db, db) = each((-30.0, -20.0, -10.0), (-90.0, -90.0, 0.0), (-3.0, 0.0, -3.0))
  out = broadcast(Settings { ..usual, target_db }, [:measured(level_db), sound(100, 1040)])
  expect db_at(out, 100).is_near(db, 0.0001)
}

test "a changeover keeps to its own rate, even one that's slower than the rise and fall rates" {
  rate = each(0.1, 1.0, 10.0)
  (level_db, direction) = each((0.0, -1.0), (-40.0, 1.0))
  settings = Settings { ..usual, changeover_db_per_second: rate }
  out = broadcast(settings, [:measured(level_db), sound(1000, 4125)])
  expect db_at(out, 1000).is_near(direction * rate, 0.001)
}

test "a changeover waits for sound before it rises" {
  out = broadcast(usual, [
    sound(10_000, 11_600),
    :measured(-30.0),
    sound(2000, 30),
    sound(1000, 1040),
  ])

  expect stays_exactly_at(out, 9999, 12_000, -9.0)
  expect stays_near(out, 12_050, 13_000, 12.0)
}

test "a changeover falls in silence" {
  out = broadcast(usual, [sound(10_000, 1040), :measured(-9.0), sound(2000, 30)])
  expect stays_near(out, 10_050, 12_000, -9.0)
}

test "a cue leaves the frames that are still in the delay alone, and outlasts a flush" {
  settings = Settings { ..usual, lookahead_ms: 1000 }
  out = broadcast(settings, [sound(500, 1040), :measured(-9.0), :flush, sound(1000, 1040)])
  expect slow_gains(out, 0, 500) == slow_gains(broadcast(settings, [sound(500, 1040)]), 0, 500)
  expect out.gains[second / 2].slow < out.gains[second / 2 - 1].slow
  expect stays_exactly_at(out, 550, 1500, -9.0)
}

test "a level that's out of range is refused, and changes nothing" {
  level_db = each(0.1, -90.1, F64.nan(), F64.infinity(), -F64.infinity())
  out = broadcast(usual, [sound(500, 1040), :measured(level_db), sound(500, 1040)])
  expect out == Broadcast { ..broadcast(usual, [sound(1000, 1040)]), refused: [1] }
}
