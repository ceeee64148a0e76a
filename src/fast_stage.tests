// Runs left samples through a stage whose ceiling is 1000, with a lookahead of 4 frames, a hold of
// 6 and a release of 2. Returns the fast gain for each, as a percentage.
fn percentages(samples: [i16]) -> List<Int> {
  var stage = FastStage.new(1000, 4, 6, 2), gains = List<Int>()
  for left in samples + [0, 0, 0, 0] {
    gains.push(stage.step(Frame { left, right: 0 }, unity).gain.fast * 100 / unity)
  }

  gains[4..]
}

test "audio that's at the ceiling or under it is left alone" {
  expect percentages([1000, -1000, 3]) == [100, 100, 100]
}

test "the gain ramps down to meet a peak, holds, and then recovers" {
  expect percentages([9, 9, 9, 9, 9, 2000, 9, 9, 9, 9, 9])
    == [100, 100, 87, 75, 62, 50, 50, 50, 75, 87, 93]
}

test "a higher peak steepens a ramp, and a lower one doesn't flatten it" {
  expect percentages([9, 9, 9, 9, 2000, 9, -32_000]) == [100, 87, 75, 57, 39, 21, 3]
  expect percentages([9, 9, 9, 9, 2000, 1100]) == [100, 87, 75, 62, 50, 50]
}

type Peak = i16 where it > 1000

test "a peak's ramp owes nothing to one that's long over" (first: Peak, next: Peak) {
  earlier = [i16(first)] + List.filled(40, i16(9))
  later = [9, 9, 9, 9, i16(next)]
  expect percentages(earlier + later)[earlier.size..] == percentages(later)
}

test "the gain gets all the way back" {
  expect percentages([i16(32_000)] + List.filled(40, i16(9))).last() == 100
}

test "a peak in one channel turns both down, and the slow gain counts toward it" {
  var stage = FastStage.new(1000, 1, 1, 1)
  _ = stage.step(Frame { left: 100, right: -500 }, 4 * unity)
  expect stage.step(audio.zero_frame, unity) == Leveled {
    frame: Frame { left: 200, right: -1000 },
    gain: AppliedGain { slow: 4 * unity, fast: unity / 2, total: 2 * unity },
  }
}

type Few = Int where 1 <= it <= 6

test "nothing gets over the ceiling" (
  ceiling: Amplitude,
  lookahead: Few,
  release: Few,
  input: List<(Frame, Gain)>,
) {
  var stage = FastStage.new(ceiling, lookahead, lookahead, release)
  for (frame, slow) in input { expect stage.step(frame, slow).frame.peak() <= ceiling }
}
