// Cues: measured items, live sources, holds, and the changeovers between them.

import ../src/audio { unity }
import ../src/settings { Settings }
import ./shows {
  Broadcast, Call, broadcast, db_at, second, slow_gains, sound, square, stays_exactly_at,
  stays_near, usual,
}

// This takes 10 s.
fn ad() -> List<Call> { [:measured(-9.0), sound(10_000, 11_600)] }

// This takes 12 s.
fn fade() -> Call {
  sizes: List<i16> = [5800, 2900, 1450, 725, 362, 181]
  :push(sizes.flat_map(size => square(2000, size)))
}

test "a measured item keeps one gain through its fade, within the limits" {
  (level_db, max_cut_db, db) = each((-9.0, 20.0, -9.0), (-40.0, 20.0, 15.0), (-9.0, 6.0, -6.0))
  settings = Settings { ..usual, max_cut_db }
  out = broadcast(settings, [:measured(level_db), sound(5000, 11_600), fade()])
  expect stays_exactly_at(out, 50, 17_000, db)
}

test "a measured item's gain is the target that was set, minus its level" {
  (target_db, level_db, db) = each((-30.0, -20.0, -10.0), (-90.0, -90.0, 0.0), (-3.0, 0.0, -3.0))
  out = broadcast(Settings { ..usual, target_db }, [:measured(level_db), sound(100, 1040)])
  expect db_at(out, 100).is_near(db, 0.0001)
}

test "a changeover keeps to its own rate, even one that's slower than the rise and fall rates" {
  rate = each(0.1, 1.0, 10.0)
  (level_db, direction) = each((0.0, -1.0), (-40.0, 1.0))
  settings = Settings { ..usual, changeover_db_per_second: rate }
  out = broadcast(settings, [:measured(level_db), sound(1000, 4125)])
  expect db_at(out, 1000).is_near(direction * rate, 0.001)
}

test "a changeover waits for sound before it rises" {
  out = broadcast(usual, [
    sound(10_000, 11_600),
    :measured(-30.0),
    sound(2000, 30),
    sound(1000, 1040),
  ])

  expect stays_exactly_at(out, 9999, 12_000, -9.0)
  expect stays_near(out, 12_050, 13_000, 12.0, 0.1)
}

test "a changeover falls in silence" {
  out = broadcast(usual, [sound(10_000, 1040), :measured(-9.0), sound(2000, 30)])
  expect stays_near(out, 10_050, 12_000, -9.0, 0.1)
}

test "a cue leaves the frames that are still in the delay alone, and outlasts a flush" {
  settings = Settings { ..usual, lookahead_ms: 1000 }
  out = broadcast(settings, [sound(500, 1040), :measured(-9.0), :flush, sound(1000, 1040)])
  expect slow_gains(out, 0, 500) == slow_gains(broadcast(settings, [sound(500, 1040)]), 0, 500)
  expect out.gains[second / 2].slow < out.gains[second / 2 - 1].slow
  expect stays_exactly_at(out, 550, 1500, -9.0)
}

test "a level that's out of range is refused, and changes nothing" {
  level_db = each(0.1, -90.1, F64.nan(), F64.infinity(), -F64.infinity())
  out = broadcast(usual, [sound(500, 1040), :measured(level_db), sound(500, 1040)])
  expect out == Broadcast { ..broadcast(usual, [sound(1000, 1040)]), refused: [1] }
}

test "a quiet guest gets their gain back after an advertisement" {
  calls = [sound(10_000, 1040)] + ad() + [:live(0), sound(5000, 1040)]
  out = broadcast(usual, calls)
  expect db_at(out, 10_000).is_near(12.0, 0.1) and db_at(out, 10_020).is_near(2.0, 0.1)
  expect stays_near(out, 10_050, 20_000, -9.0, 0.1)
  expect stays_near(out, 20_050, 25_000, 12.0, 0.1)

  slow = broadcast(Settings { ..usual, changeover_db_per_second: 10.0 }, calls)
  expect db_at(slow, 11_000).is_near(2.0, 0.1) and db_at(slow, 12_000).is_near(-8.0, 0.1)
}

test "a loud host and a quiet caller each keep their own gain, until one is cued fresh" {
  var calls: List<Call> = [sound(10_000, 8231), :live(15), sound(10_000, 1040)]
  for _ in 0..3 {
    calls += [:live(0), sound(2000, 8231), :live(15), sound(2000, 1040)]
  }

  out = broadcast(usual, calls + [:fresh(15), sound(2000, 4125)])
  for start in [20_000, 24_000, 28_000] {
    expect stays_near(out, start + 50, start + 2000, -6.0, 0.1)
    expect stays_near(out, start + 2050, start + 4000, 12.0, 0.1)
  }

  expect stays_near(out, 32_050, 34_000, 0.0, 0.1)
}

test "a pause's time waits while its source is off the air" {
  out = broadcast(
    usual,
    [sound(10_000, 2067), sound(3000, 260)] + ad() + [:live(0), sound(8000, 260)],
  )

  expect stays_near(out, 23_050, 24_100, 6.0, 0.1)
  expect db_at(out, 26_000).is_near(11.0, 0.5)
}

test "cueing the source that's being steered changes nothing, and nor does a refused cue" {
  bad: List<Call> = [
    :live(-1),
    :live(16),
    :fresh(-1),
    :fresh(16),
    :measured(0.1),
    :measured(-90.1),
    :measured(F64.nan()),
  ]
  var calls = List<Call>(), refused = List<Int>()
  for _ in 0..500 {
    calls.push(:live(0))
    for i in 0..bad.size { refused.push(calls.size + i) }
    calls += bad + [sound(10, 1040)]
  }

  expect broadcast(usual, calls) == Broadcast { ..broadcast(usual, [sound(5000, 1040)]), refused }
}

test "a source is steered from exactly 200 ms after the cue that put it on the air" {
  first = each(sound(100, 0), sound(100, 11_600))
  cues: List<Call> = each(
    [:live(3)],
    [:measured(0.0), :live(0)],
    [:fresh(0)],
    [:live(1), :live(0)],
    [:hold, :live(0)],
  )
  out = broadcast(usual, cues + [first, sound(200, 11_600)])
  expect out.gains.find_where(gain => gain.slow != out.gains[0].slow) == 200 * second / 1000
  expect db_at(out, 200) == 0.0
}

test "cueing a source again while it waits doesn't make it wait longer" {
  expect broadcast(usual, [:live(3), sound(100, 1040), :live(3), sound(500, 1040)])
    == broadcast(usual, [:live(3), sound(600, 1040)])
}

test "cueing another source and coming straight back starts the wait again" {
  out = broadcast(usual, [:live(3), sound(100, 1040), :live(1), :live(3), sound(1200, 1040)])
  expect out.gains.find_where(gain => gain.slow != unity) == 2400
  expect out.gains[2400].slow > unity and db_at(out, 1300).is_near(3.0, 0.1)
}

test "a source is steered while its changeover is still under way" {
  // The gain climbs from -9 dB at 10 dB a second, and meets the source's at about 1.2 s.
  settings = Settings { ..usual, changeover_db_per_second: 10.0 }
  out = broadcast(settings, ad() + [:live(1), sound(3000, 1040)])
  expect db_at(out, 11_000).is_near(1.0, 0.1) and db_at(out, 12_200).is_near(6.0, 0.1)
}

test "a changeover is over when the source is steered past it" {
  // The gain climbs from -1 dB at 0.1 dB a second, and the source comes down through it.
  settings = Settings { ..usual, changeover_db_per_second: 0.1 }
  out = broadcast(settings, [:measured(-17.0), sound(11_000, 4125), :live(1), sound(2000, 11_600)])
  expect db_at(out, 11_300).is_near(-0.97, 0.01)
  expect slow_gains(out, 11_400, 13_000)
    == slow_gains(broadcast(settings, [:live(1), sound(2000, 11_600)]), 400, 2000)
}

test "a hold keeps the gain through a fade, and the source learns nothing from it" {
  out = broadcast(usual, [sound(10_000, 11_600), :hold, fade(), :live(0), sound(5000, 11_600)])
  expect stays_exactly_at(out, 10_000, 22_200, -9.0)
  expect stays_near(out, 22_200, 27_000, -9.0, 0.1)
}

test "a changeover still finishes in a hold" {
  out = broadcast(usual, [sound(10_000, 1040), :live(1), :hold, sound(5000, 11_600)])
  expect stays_exactly_at(out, 10_050, 15_000, 0.0)
}

test "a hold changes nothing in a measured item or another hold, and a refused cue doesn't end it" {
  start: Call = each(:measured(-9.0), :hold)
  out = broadcast(usual, [start, sound(5, 1040), :hold, :live(16), sound(1000, 1040)])
  expect out.gains == broadcast(usual, [start, sound(1005, 1040)]).gains
}

test "a source's gains are the very same after any break" {
  breaks: List<List<Call>> = [ad(), [:live(5), sound(20_000, 260)], [:hold, sound(5, 32_767)]]
  endings = breaks.map(calls => {
    out = broadcast(usual, [sound(1000, 1040)] + calls + [:live(0), sound(5000, 1040)])
    Broadcast { ..out, gains: out.gains.last_items(5 * second) }
  })

  for out in endings {
    expect slow_gains(out, 50, 5000) == slow_gains(endings[0], 50, 5000)
    expect stays_exactly_at(out, 50, 200, 3.0)
    expect db_at(out, 1200).is_near(6.0, 0.1) and db_at(out, 5000).is_near(12.0, 0.1)
  }
}
