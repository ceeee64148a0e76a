import ./src/settings { default_settings }

// All that has come out of a leveler.
data Recording { frames: List<Frame> = [], gains: List<AppliedGain> = [] }

const no_gain = AppliedGain { slow: 0, fast: 0, total: 0 }

fn buffers(size: Size) -> Recording {
  Recording { frames: List.filled(size, audio.zero_frame), gains: List.filled(size, no_gain) }
}

// Pushes each chunk, and then flushes.
fn play(edit leveler: Leveler, chunks: [List<Frame>]) -> Recording {
  var out = buffers(chunks.sum(chunk => chunk.size) + leveler.delay()), count = 0
  for chunk in chunks {
    count += leveler.push(chunk, edit out.frames[count..], edit out.gains[count..])
  }

  count += leveler.flush(edit out.frames[count..], edit out.gains[count..])
  Recording { frames: out.frames[..count], gains: out.gains[..count] }
}

fn level(settings: Settings, input: [Frame]) -> Recording {
  var leveler = Leveler.new(settings)
  play(edit leveler, [input])
}

// At this rate a frame is a millisecond, so short inputs outlast the delay.
const tiny = default_settings(1000)

expect Leveler.new(default_settings(0)) fails :sample_rate

test "all that goes in comes out, however it's cut into chunks" (chunks: List<List<Frame>>) {
  input = chunks.flat_map(chunk => chunk)
  var leveler = Leveler.new(tiny)
  out = play(edit leveler, chunks)
  expect out.frames.size == input.size
  expect out == level(tiny, input)
  expect out.frames.all(frame => frame.peak() <= 29_203)
}

test "a peak is caught in a stream that's shorter than the delay" {
  input = List.filled(each(1..=6), Frame { left: -32_768, right: 8192 })
  expect level(Settings { ..tiny, max_cut_db: 0.0 }, input).frames
    == List.filled(input.size, Frame { left: -29_203, right: 7301 })
}

test "a second flush writes nothing, and the stream can go on afterward" {
  var leveler = Leveler.new(tiny)
  for size in [9, 0, 3, 9] {
    input = List.filled_by(size, i => Frame { left: i16(i + 1), right: i16(size) })
    expect play(edit leveler, [input]).frames == input
  }
}

test "a buffer that's too short is refused, and nothing is lost" {
  var leveler = Leveler.new(tiny), out = buffers(8)
  input = List.filled_by(8, i => Frame { left: i16(i), right: 1 })
  expect leveler.push(input, edit out.frames[..2], edit out.gains) fails NoRoom { needed: 3 }
  expect leveler.push(input, edit out.frames, edit out.gains[..2]) fails NoRoom { needed: 3 }
  expect leveler.push(input, edit out.frames[..3], edit out.gains[..3]) == 3
  expect leveler.flush(edit out.frames[4..], edit out.gains) fails NoRoom { needed: 5 }
  expect leveler.flush(edit out.frames, edit out.gains[4..]) fails NoRoom { needed: 5 }
  expect leveler.flush(edit out.frames[3..], edit out.gains[3..]) == 5
  expect out.frames == input
}
