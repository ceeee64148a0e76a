// Dead air, which starts a live source afresh.

import ../leveler { Leveler }
import ../src/settings { Settings }
import ./drawn
import ./shows {
  Call, broadcast, crackle, db_at, second, slow_gains, sound, square, stays_exactly_at, stays_near,
  usual,
}

const with_dead_air = Settings { ..usual, dead_air_ms: 5000 }

fn silent_frames(count: Size) -> Call { :push(copy square(count * 1000 / second + 1, 30)[..count]) }

fn guest_then_song() -> List<Call> { [sound(10_000, 1040), sound(8000, 30), sound(5000, 11_600)] }

test "dead air is off, or takes from 1 s to 60 s" {
  for dead_air_ms in [0, 1000, 60_000] { _ = Leveler.new(Settings { ..usual, dead_air_ms }) }
  for dead_air_ms in [-1, 1, 999, 60_001, Int.min_value(), Int.max_value()] {
    expect Leveler.new(Settings { ..usual, dead_air_ms }) fails :dead_air_ms
  }
}

test "a loud song after a quiet guest and dead air starts from 0 dB" {
  out = broadcast(with_dead_air, guest_then_song())
  expect stays_exactly_at(out, 10_000, 15_000, 12.0) and db_at(out, 15_020).is_near(2.0, 0.1)
  expect stays_exactly_at(out, 15_050, 18_000, 0.0)
  expect db_at(out, 19_000).is_near(-6.0, 0.1) and db_at(out, 23_000).is_near(-9.0, 0.1)
}

test "by default, the guest's gain outlasts the silence" {
  out = broadcast(usual, guest_then_song())
  expect stays_exactly_at(out, 10_000, 18_000, 12.0) and db_at(out, 19_000).is_near(6.0, 0.1)
}

test "with a slow changeover, dead air leaves the song far over the target" {
  (dead_air_ms, db) = each((5000, 4.0), (0, -8.8))
  settings = Settings { ..usual, dead_air_ms, changeover_db_per_second: 1.0 }
  expect db_at(broadcast(settings, guest_then_song()), 23_000).is_near(db, 0.1)
}

test "with a short dead air time, a guest on a gated microphone starts each phrase at 0 dB" {
  var calls = List<Call>()
  for _ in 0..10 { calls += [sound(1000, 1040), sound(1200, 30)] }
  out = broadcast(Settings { ..usual, dead_air_ms: 1000 }, calls)
  for start in 2200..22_000 by 2200 {
    expect db_at(out, start) == 0.0 and db_at(out, start + 1000).is_near(3.0, 0.1)
  }
}

test "one frame decides whether a silence is dead air" {
  // The first frame of the last part is still silent by its 20 ms level.
  short = [sound(10_000, 1040), silent_frames(39_998), sound(5000, 1040)]
  expect broadcast(with_dead_air, short) == broadcast(usual, short)

  out = broadcast(with_dead_air, [sound(10_000, 1040), silent_frames(39_999), sound(5000, 1040)])
  expect db_at(out, 16_000).is_near(3.0, 0.1) and db_at(out, 19_999).is_near(12.0, 0.1)
}

test "the gain starts down on the frame after the time that was set, rounded down" {
  (sample_rate, dead_air_ms, frames) =
    each((1000, 1000, 1000), (1000, 60_000, 60_000), (1999, 1001, 2000), (44_100, 1009, 44_496))

  settings = Settings { sample_rate, dead_air_ms }
  gains = broadcast(settings, [sound(1000, 1040), silent_frames(frames + 1)]).gains[second..]
  expect gains.find_where(gain => gain.slow < gains[0].slow) == frames
}

test "a short sound starts the count again" {
  calls = [
    sound(10_000, 1040),
    sound(3000, 30),
    sound(100, 1040),
    sound(3000, 30),
    sound(2000, 1040),
  ]
  expect broadcast(with_dead_air, calls) == broadcast(usual, calls)
}

test "ticks break a silence only if they lift its 20 ms level over the threshold" {
  faint = broadcast(with_dead_air, [sound(10_000, 1040), crackle(8000, 1200)])
  expect stays_near(faint, 10_000, 15_000, 12.0, 0.1)
    and stays_near(faint, 15_050, 18_000, 0.0, 0.1)

  louder = broadcast(with_dead_air, [sound(10_000, 1040), crackle(8000, 1400)])
  expect stays_near(louder, 10_000, 18_000, 12.0, 0.1)
}

test "a noisy pause is never dead air" {
  calls = [sound(10_000, 2067), sound(3000, 260), sound(2000, 2067)]
  expect broadcast(Settings { ..usual, dead_air_ms: 1000 }, calls) == broadcast(usual, calls)
}

test "dead air leaves the other sources alone" {
  out = broadcast(with_dead_air, [
    sound(10_000, 2067),
    :live(1),
    sound(10_000, 1040),
    sound(8000, 30),
    :live(0),
    sound(2000, 2067),
    :live(1),
    sound(2000, 4125),
  ])
  expect db_at(out, 28_000) == 0.0
  expect stays_near(out, 28_050, 30_000, 6.0, 0.1) and stays_near(out, 30_050, 32_000, 0.0, 0.1)
}

test "a source's 200 ms wait starts the count again, and isn't counted" {
  out = broadcast(with_dead_air, [
    sound(10_000, 1040),
    sound(3000, 30),
    :hold,
    :live(0),
    sound(8000, 30),
  ])
  expect stays_exactly_at(out, 10_000, 18_200, 12.0) and stays_exactly_at(out, 18_250, 21_000, 0.0)
}

test "silence in a measured item or a hold isn't dead air" {
  cue: Call = each(:measured(-24.0), :hold)
  calls = [
    sound(10_000, 1040),
    sound(3000, 30),
    cue,
    sound(8000, 30),
    :live(0),
    sound(3000, 30),
    sound(1000, 1040),
  ]
  expect broadcast(with_dead_air, calls) == broadcast(usual, calls)
}

test "noise after dead air gets the very same gains, whatever came before" {
  endings = [sound(10_000, 1040), sound(1000, 1040), sound(10_000, 2067)].map(opening => {
    out = broadcast(with_dead_air, [opening, sound(8000, 30), sound(6000, 260)])
    out.gains.last_items(6 * second).map(gain => gain.slow)
  })

  fresh = broadcast(usual, [sound(1000, 30), sound(6000, 260)])
  expect db_at(fresh, 2000).is_near(3.0, 0.1) and db_at(fresh, 7000).is_near(15.0, 0.1)
  for ending in endings { expect ending == slow_gains(fresh, 1000, 7000) }
}

test "a flush, a refused cue and a cue that changes nothing leave the count alone" {
  var calls: List<Call> = [sound(10_000, 1040)]
  for _ in 0..800 { calls += [:flush, :live(0), :live(16), sound(10, 30)] }
  out = broadcast(with_dead_air, calls + [sound(5000, 11_600)])
  expect out.refused.size == 800
  expect slow_gains(out, 0, 23_000)
    == slow_gains(broadcast(with_dead_air, guest_then_song()), 0, 23_000)
}

test "a gain that's under 0 dB doesn't rise in dead air, but changes over once there's sound" {
  out = broadcast(with_dead_air, [sound(10_000, 11_600), sound(8000, 30), sound(5000, 1040)])
  expect stays_exactly_at(out, 10_000, 18_000, -9.0) and db_at(out, 18_010).is_near(-4.0, 0.1)

  fresh = broadcast(usual, [sound(1000, 30), sound(5000, 1040)])
  expect slow_gains(out, 18_020, 23_000) == slow_gains(fresh, 1020, 6000)
}

test "a cue straight after dead air doesn't save the source, but one a frame sooner does" {
  (frames, db) = each((40_000, 0.0), (39_999, 12.0))
  out = broadcast(with_dead_air, [
    sound(10_000, 1040),
    silent_frames(frames),
    :hold,
    sound(1000, 1040),
    :live(0),
    sound(200, 1040),
  ])
  expect stays_exactly_at(out, 15_050, 16_199, db)
}

test "silences that are too short change nothing, with any cues" (seed: u64) {
  // The whole show is shorter than 60 s.
  settings = drawn.brisk_settings(seed)
  calls = drawn.patchy_show(Settings { ..settings, dead_air_ms: 1000 }, seed)
  expect broadcast(Settings { ..settings, dead_air_ms: 60_000 }, calls)
    == broadcast(settings, calls)
}
