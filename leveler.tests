// The leveler's calls: buffers, chunks and flushes, and a digest of whole shows. The tests of what
// the gains do are in tests/, by subject.

import ./src/settings { default_settings }
import ./tests/drawn { Dials }
import ./tests/shows { Call, broadcast, buffers, level, play }

// At this rate a frame is a millisecond, so short inputs outlast the delay.
const tiny = default_settings(1000)

expect Leveler.new(default_settings(0)) fails :sample_rate

test "all that goes in comes out, however it's cut into chunks" (chunks: List<List<Frame>>) {
  input = chunks.flat_map(chunk => chunk)
  out = broadcast(tiny, chunks.map(chunk => Call.push(chunk)))
  expect out.frames.size == input.size
  expect out == level(tiny, input)
  expect out.frames.all(frame => frame.peak() <= 29_203)
}

test "a peak is caught in a stream that's shorter than the delay" {
  input = List.filled(each(1..=6), Frame { left: -32_768, right: 8192 })
  expect level(Settings { ..tiny, max_cut_db: 0.0 }, input).frames
    == List.filled(input.size, Frame { left: -29_203, right: 7301 })
}

test "a second flush writes nothing, and the stream can go on afterward" {
  var leveler = Leveler.new(tiny)
  for size in [9, 0, 3, 9] {
    input = List.filled_by(size, i => Frame { left: i16(i + 1), right: i16(size) })
    expect play(edit leveler, [:push(input)]).frames == input
  }
}

test "a buffer that's too short is refused, and nothing is lost" {
  var leveler = Leveler.new(tiny), out = buffers(8)
  input = List.filled_by(8, i => Frame { left: i16(i), right: 1 })
  expect leveler.push(input, edit out.frames[..2], edit out.gains) fails NoRoom { needed: 3 }
  expect leveler.push(input, edit out.frames, edit out.gains[..2]) fails NoRoom { needed: 3 }
  expect leveler.push(input, edit out.frames[..3], edit out.gains[..3]) == 3
  expect leveler.flush(edit out.frames[4..], edit out.gains) fails NoRoom { needed: 5 }
  expect leveler.flush(edit out.frames, edit out.gains[4..]) fails NoRoom { needed: 5 }
  expect leveler.flush(edit out.frames[3..], edit out.gains[3..]) == 5
  expect out.frames == input
}

test "the ends of the settings' ranges work together" {
  set_time_limit(120s)
  (sample_rate, lookahead_ms) = each((1000, 1), (1000, 1000), (768_000, 1))
  (ceiling_db, ceiling) = each((-90.0, 1), (0.0, 32_767))
  (limit_db, speed, ms) = (each(0.0, 42.0), each(0.1, 1000.0), each(1, 60_000))
  settings = Settings {
    sample_rate,
    lookahead_ms,
    ceiling_db,
    target_db: each(-90.0, 0.0),
    silence_db: each(-90.0, 0.0),
    max_boost_db: limit_db,
    max_cut_db: limit_db,
    rise_db_per_second: speed,
    fall_db_per_second: speed,
    changeover_db_per_second: speed,
    release_ms: ms,
    average_ms: ms,
    pause_ms: ms,
  }

  faint = List.filled(100, Frame { left: 2, right: -2 })
  out = level(settings, faint + [Frame { left: -32_768, right: 32_767 }] + faint)
  expect out.frames.size == 201 and out.frames.all(frame => frame.peak() <= ceiling)
}

test "the record doesn't depend on the chunks, with any settings" (
  dials: Dials,
  seed: u64,
  sizes: List<u8>,
) {
  input = drawn.show(seed)
  var chunks = List<Call>(), rest = input[..]
  for size in sizes {
    chunks.push(:push(copy rest.first_items(size)))
    rest = rest[min(size, rest.size)..]
  }

  chunks.push(:push(copy rest))
  expect broadcast(dials.settings(), chunks) == level(dials.settings(), input)
}

type Cut = Int where 0 <= it <= 3000

test "a flush keeps the slow gain and the average" (seed: u64, cut: Cut) {
  (settings, input) = (drawn.brisk_settings(seed), drawn.show(seed))
  var leveler = Leveler.new(settings)
  first = play(edit leveler, [:push(copy input[..cut])])
  rest = play(edit leveler, [:push(copy input[cut..])])
  expect (first.gains + rest.gains).map(gain => gain.slow)
    == level(settings, input).gains.map(gain => gain.slow)
}

// The number was recorded before lulls and short averages had rules of their own. It covers each
// sample and gain of 80 shows, with cues and dead air.
test "with no lull and an average of 1.5 s or more, the output and the record never change" {
  var digest = 0
  for seed in u64(0)..80 {
    average_ms = [1500, 1501, 2500, 60_000][Int(seed % 4)]
    settings = Settings { ..drawn.brisk_settings(seed), average_ms, dead_air_ms: 1000 }
    calls =
      [Call.push(drawn.show(~seed))] + drawn.patchy_show(settings, seed) + drawn.cued_show(seed)

    out = broadcast(settings, drawn.without_lulls(settings, calls))
    for at, frame in out.frames {
      gain = out.gains[at]
      for n in [Int(frame.left), Int(frame.right), Int(gain.slow), Int(gain.fast)] {
        digest = (digest * 65_599 + n).floor_mod(1_000_000_000_039)
      }
    }
  }

  expect digest == 893_723_954_109
}
