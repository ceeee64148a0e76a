// How the fast gain comes down for a peak, and recovers.

import ../leveler { Leveler }
import ../src/audio { Frame }
import ../src/settings { Settings }
import ./drawn { Dials }
import ./shows { broadcast, decibels, level, sound, square, tone, usual }

test "the ceiling is the one that was set" {
  (ceiling_db, ceiling) = each((-20.0, 3276), (-0.5, 30_934))
  settings = Settings { ..usual, ceiling_db, max_cut_db: 0.0, max_boost_db: 0.0 }
  expect Leveler.new(settings).ceiling() == ceiling
  expect level(settings, square(100, 32_767)).frames.all(frame => frame.peak() == ceiling)
}

test "the gain starts down one lookahead before a peak" {
  lookahead_ms = each(2, 40)
  settings = Settings { ..usual, lookahead_ms, max_cut_db: 0.0 }
  expect Leveler.new(settings).delay() == lookahead_ms * 8

  // The ramp's last step is on the peak itself, which is frame 800.
  out = level(settings, square(100, 0) + square(1, 32_767))
  expect out.gains.find_where(gain => gain.fast < audio.unity) == 801 - lookahead_ms * 8
}

test "a bass note that's over the ceiling gets a steady gain, and so isn't distorted" {
  settings = Settings { sample_rate: 8000, ceiling_db: -7.0, max_cut_db: 0.0, max_boost_db: 0.0 }
  out = level(settings, tone(each(20.0, 31.0, 55.0), 32_767.0, 8000))
  expect out.gains[1000..7000].all(
    gain => (F64(gain.total) / F64(audio.unity)).is_near(0.4467, 0.0002)
  )
}

test "the fast gain stays down for 25 ms, and then recovers in the release time that was set" {
  release_ms = each(20, 1000)
  settings = Settings { ..usual, release_ms, ceiling_db: -12.0, max_cut_db: 0.0 }
  out = level(settings, [Frame { left: 32_767, right: 0 }] + square(2000, 0))
  lost = out.gains.map(gain => F64(audio.unity - gain.fast))
  expect lost.find_where(now => now < lost[0]) == 1 + 25 * 8
  expect (lost[(25 + release_ms) * 8] / lost[0]).is_near((-1.0).exp(), 0.002)
}

test "a long release takes its whole time, even after a small peak" {
  settings = Settings { sample_rate: 48_000, release_ms: 10_000, ceiling_db: -0.1, max_cut_db: 0.0 }
  silence = List.filled(11 * 48_000, audio.zero_frame)
  out = level(settings, [Frame { left: 32_767, right: 0 }] + silence)
  lost = out.gains.map(gain => F64(audio.unity - gain.fast))
  expect (lost[(25 + 10_000) * 48] / lost[0]).is_near((-1.0).exp(), 0.002)
}

test "each frame wins back its share of the fast gain, with any settings" (dials: Dials) {
  settings = dials.settings()
  hold = settings.sample_rate * (settings.lookahead_ms + 25) / 1000
    - settings.sample_rate * settings.lookahead_ms / 1000
  silence = List.filled(hold + 3000, audio.zero_frame)
  gains = level(settings, [Frame { left: -32_768, right: 0 }] + silence).gains

  // This is never rounded, so an error that's too small to see in one frame adds up.
  var lost = F64(audio.unity - gains[0].fast)
  for gain in gains[hold..] {
    expect F64(audio.unity - gain.fast).is_near(lost, 1.0)
    lost -= lost / F64(settings.sample_rate * settings.release_ms / 1000)
  }
}

// Returns the highest fast gain that keeps a frame under the ceiling.
fn room_for(frame: Frame, slow: u32, ceiling: Int) -> Int {
  boosted = max(Int(frame.left).abs(), Int(frame.right).abs()) * Int(slow)
  min(ceiling * audio.unity * audio.unity / max(boosted, 1), audio.unity)
}

test "the fast gain stays down after each peak, and recovers unless one is near" (seed: u64) {
  (settings, input) = (drawn.brisk_settings(seed), drawn.show(seed))
  leveler = Leveler.new(settings)
  gains = level(settings, input).gains
  room = List.filled_by(input.size, at => room_for(input[at], gains[at].slow, leveler.ceiling()))
  (hold, delay) = (settings.sample_rate * 25 / 1000, leveler.delay())
  release_frames = settings.sample_rate * settings.release_ms / 1000
  for at in 1..gains.size {
    expect room[max(at - hold, 0)..=at].all(highest => gains[at].fast <= highest)

    // A peak that comes while a higher one is being held can be held for a second turn.
    near = room[max(at - 2 * (hold + 1) - delay, 0)..min(at + delay, room.size)]
    is_held = near.any(highest => highest <= gains[at].fast)
    is_under_a_step = gains[at].fast == gains[at - 1].fast
      and near.any(highest => highest - gains[at].fast < release_frames)
    expect gains[at].fast > gains[at - 1].fast or is_held or is_under_a_step
  }
}

test "the fast gain stays down and then recovers across a flush" {
  settings = Settings { ..usual, ceiling_db: -12.0, max_cut_db: 0.0 }
  out = broadcast(settings, [
    :push([Frame { left: 32_767, right: 32_767 }]),
    :flush,
    sound(1000, 30),
  ])
  expect out.frames[0] == Frame { left: 8230, right: 8230 }
  expect decibels(out.gains[0].fast).is_near(-12.0, 0.1)

  after_flush = out.gains[1..]
  expect after_flush.find_where(gain => gain.fast != out.gains[0].fast) == 160
  expect decibels(after_flush[959].fast).is_near(-2.8, 0.1)
}
