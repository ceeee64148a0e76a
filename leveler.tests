import ./src/settings { default_settings }
import ./tests/drawn { Dials }
import ./tests/shows { Call, broadcast, buffers, db_at, level, play, second, square, tone, usual }

// At this rate a frame is a millisecond, so short inputs outlast the delay.
const tiny = default_settings(1000)

expect Leveler.new(default_settings(0)) fails :sample_rate

test "all that goes in comes out, however it's cut into chunks" (chunks: List<List<Frame>>) {
  input = chunks.flat_map(chunk => chunk)
  out = broadcast(tiny, chunks.map(chunk => Call.push(chunk)))
  expect out.frames.size == input.size
  expect out == level(tiny, input)
  expect out.frames.all(frame => frame.peak() <= 29_203)
}

test "a peak is caught in a stream that's shorter than the delay" {
  input = List.filled(each(1..=6), Frame { left: -32_768, right: 8192 })
  expect level(Settings { ..tiny, max_cut_db: 0.0 }, input).frames
    == List.filled(input.size, Frame { left: -29_203, right: 7301 })
}

test "a second flush writes nothing, and the stream can go on afterward" {
  var leveler = Leveler.new(tiny)
  for size in [9, 0, 3, 9] {
    input = List.filled_by(size, i => Frame { left: i16(i + 1), right: i16(size) })
    expect play(edit leveler, [:push(input)]).frames == input
  }
}

test "a buffer that's too short is refused, and nothing is lost" {
  var leveler = Leveler.new(tiny), out = buffers(8)
  input = List.filled_by(8, i => Frame { left: i16(i), right: 1 })
  expect leveler.push(input, edit out.frames[..2], edit out.gains) fails NoRoom { needed: 3 }
  expect leveler.push(input, edit out.frames, edit out.gains[..2]) fails NoRoom { needed: 3 }
  expect leveler.push(input, edit out.frames[..3], edit out.gains[..3]) == 3
  expect leveler.flush(edit out.frames[4..], edit out.gains) fails NoRoom { needed: 5 }
  expect leveler.flush(edit out.frames, edit out.gains[4..]) fails NoRoom { needed: 5 }
  expect leveler.flush(edit out.frames[3..], edit out.gains[3..]) == 5
  expect out.frames == input
}

test "the ends of the settings' ranges work together" {
  set_time_limit(120s)
  (sample_rate, lookahead_ms) = each((1000, 1), (1000, 1000), (768_000, 1))
  (ceiling_db, ceiling) = each((-90.0, 1), (0.0, 32_767))
  (limit_db, speed, ms) = (each(0.0, 42.0), each(0.1, 1000.0), each(1, 60_000))
  settings = Settings {
    sample_rate,
    lookahead_ms,
    ceiling_db,
    target_db: each(-90.0, 0.0),
    silence_db: each(-90.0, 0.0),
    max_boost_db: limit_db,
    max_cut_db: limit_db,
    rise_db_per_second: speed,
    fall_db_per_second: speed,
    changeover_db_per_second: speed,
    release_ms: ms,
    average_ms: ms,
    pause_ms: ms,
  }

  faint = List.filled(100, Frame { left: 2, right: -2 })
  out = level(settings, faint + [Frame { left: -32_768, right: 32_767 }] + faint)
  expect out.frames.size == 201 and out.frames.all(frame => frame.peak() <= ceiling)
}

test "a tone comes out at the target" {
  out = level(usual, tone(441.0, each(1500.0, 30_000.0), 64_000))

  // A sine whose RMS level is -18 dBFS peaks at 5834.
  expect out.frames[56_000..].map(frame => frame.peak()).max() is some(5820..=5850)
}

test "the program is steered to the target that was set" {
  (target_db, size) = each((-30.0, 1036), (-12.0, 8231))
  out = level(Settings { ..usual, target_db }, square(8000, 2067))
  expect out.frames[7 * second..].all(frame => (frame.peak() - size).abs() <= size / 500)
}

test "silence is what's at the threshold that was set, or under it" {
  (silence_db, threshold) = each((-60.0, i16(32)), (-40.0, i16(327)))
  settings = Settings { ..usual, silence_db }
  expect level(settings, square(1000, threshold)).gains.all(gain => gain.slow == audio.unity)
  expect db_at(level(settings, square(1000, threshold + 1)), 1000).is_near(2.94, 0.01)
}

test "the slow gain stops at the limits that were set" {
  limit_db = each(4.0, 25.0)
  quick = Settings { ..usual, rise_db_per_second: 100.0, fall_db_per_second: 100.0 }
  boosted = level(Settings { ..quick, max_boost_db: limit_db }, square(1000, 150))
  cut = level(Settings { ..quick, max_cut_db: limit_db, target_db: -40.0 }, square(1000, 30_000))
  expect db_at(boosted, 1000).is_near(limit_db, 0.001)
  expect db_at(cut, 1000).is_near(-limit_db, 0.001)
}

test "the slow gain rises at the rate that was set" {
  rate = each(0.5, 10.0)
  out = level(Settings { ..usual, rise_db_per_second: rate }, square(1000, 800))
  expect db_at(out, 1000).is_near(rate, 0.01)
}

test "the slow gain falls at the rate that was set" {
  rate = each(0.5, 15.0)
  out = level(Settings { ..usual, fall_db_per_second: rate }, square(1000, 32_000))
  expect db_at(out, 1000).is_near(-rate, 0.02)
}

test "the average follows a change of level with the time constant that was set" {
  average_ms = each(300, 4000)
  settings = Settings { ..usual, average_ms, fall_db_per_second: 1000.0 }

  // The first level is the target, and the second has four times its power. The meter lags 10 ms.
  out = level(settings, square(5000, 4125) + square(5000, 8250))
  power = 4.0 - 3.0 * (-1.0).exp()
  expect db_at(out, 5010 + average_ms).is_near(-10.0 * power.log10(), 0.02)
}

// Checks each frame's slow gain against every earlier one's, so that a small excess adds up. The
// record is rounded down to a whole number, which is what the 1s allow for.
fn expect_rates(settings: Settings, gains: [AppliedGain]) {
  frames_per_second = F64(settings.sample_rate)
  rise = 10.0.pow(settings.rise_db_per_second / frames_per_second / 20.0)
  fall = 10.0.pow(-settings.fall_db_per_second / frames_per_second / 20.0)
  var highest = F64(audio.unity), lowest = F64(audio.unity)
  for gain in gains {
    slow = F64(gain.slow)
    expect lowest * fall - 1.0 <= slow <= highest * rise
    highest = min(highest * rise, slow + 1.0)
    lowest = max(lowest * fall, slow)
  }
}

test "the slow gain never moves faster than its rates" (dials: Dials, seed: u64) {
  expect_rates(dials.settings(), level(dials.settings(), drawn.show(seed)).gains)
}

test "a rate that's between two steps of the gain isn't rounded up" {
  (sample_rate, rate) = each((1000, 0.1), (768_000, 0.103))
  settings = Settings { sample_rate, rise_db_per_second: rate, fall_db_per_second: rate }
  out = level(settings, square(5000, each(500, 30_000)))
  expect out.gains[out.gains.size - 1].slow != audio.unity
  expect_rates(settings, out.gains)
}

test "the record doesn't depend on the chunks, with any settings" (
  dials: Dials,
  seed: u64,
  sizes: List<u8>,
) {
  input = drawn.show(seed)
  var chunks = List<Call>(), rest = input[..]
  for size in sizes {
    chunks.push(:push(copy rest.first_items(size)))
    rest = rest[min(size, rest.size)..]
  }

  chunks.push(:push(copy rest))
  expect broadcast(dials.settings(), chunks) == level(dials.settings(), input)
}

type Cut = Int where 0 <= it <= 3000

test "a flush keeps the slow gain and the average" (seed: u64, cut: Cut) {
  (settings, input) = (drawn.brisk_settings(seed), drawn.show(seed))
  var leveler = Leveler.new(settings)
  first = play(edit leveler, [:push(copy input[..cut])])
  rest = play(edit leveler, [:push(copy input[cut..])])
  expect (first.gains + rest.gains).map(gain => gain.slow)
    == level(settings, input).gains.map(gain => gain.slow)
}

// The number was recorded before lulls and short averages had rules of their own. It covers each
// sample and gain of 80 shows, with cues and dead air.
test "with no lull and an average of 1.5 s or more, the output and the record never change" {
  var digest = 0
  for seed in u64(0)..80 {
    average_ms = [1500, 1501, 2500, 60_000][Int(seed % 4)]
    settings = Settings { ..drawn.brisk_settings(seed), average_ms, dead_air_ms: 1000 }
    calls =
      [Call.push(drawn.show(~seed))] + drawn.patchy_show(settings, seed) + drawn.cued_show(seed)

    out = broadcast(settings, drawn.without_lulls(settings, calls))
    for at, frame in out.frames {
      gain = out.gains[at]
      for n in [Int(frame.left), Int(frame.right), Int(gain.slow), Int(gain.fast)] {
        digest = (digest * 65_599 + n).floor_mod(1_000_000_000_039)
      }
    }
  }

  expect digest == 893_723_954_109
}
