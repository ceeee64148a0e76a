// The fast stage, a lookahead limiter. It delays each frame, and uses that time to ramp its gain
// down far enough for the frame to fit under the ceiling. The work for a frame doesn't depend on
// the length of the delay.

import ./audio { Amplitude, Attenuation, Frame, Gain, unity }
import ./delay_line { DelayLine }

// The gain that one frame was given. Both of its samples were multiplied by `total`, which is the
// product of the two stages' gains, rounded down. In each, `unity` stands for 1.
//
// The fields have no ranges, so that C can lend a buffer of these without initializing it.
pub data AppliedGain { slow: u32, fast: u32, total: u32 }

pub data Leveled { frame: Frame, gain: AppliedGain }

// A frame in the delay. `allowed` is the highest fast gain that keeps it under the ceiling.
pub data Waiting { frame: Frame, slow: Gain, allowed: Attenuation }

spec fn Waiting.fits(self, ceiling: Int) -> Bool {
  @frame.peak() * @slow * @allowed <= ceiling * unity * unity
}

// Holds the lowest value that it has seen lately. When that expires, the lowest one since takes its
// place. `age` counts the values that `lowest_since` covers.
type Hold { lowest: Attenuation = unity, lowest_since: Attenuation = unity, age: Size = 0 }

fn Hold.add(edit self, value: Attenuation, hold_frames: Size) {
  if value <= @lowest {
    self = Hold { lowest: value }
  } else if @age + 1 >= hold_frames {
    self = Hold { lowest: min(@lowest_since, value) }
  } else {
    @lowest_since = min(@lowest_since, value)
    @age += 1
  }
}

pub type FastStage {
  pub readonly ceiling: Amplitude,
  pub readonly hold_frames: Size,
  pub readonly release_frames: Size,
  pub readonly line: DelayLine<Waiting>,
  // The gain for the next frame to leave, and how far it's falling with each frame.
  pub readonly gain: Attenuation = unity,
  slope: Attenuation = 0,
  hold: Hold = Hold {},
  // Recovery that hasn't yet come to a whole step of the gain, which is `release_frames` of these.
  carry: Size = 0,
} where carry < release_frames
  claim every waiting in @line.items() { waiting.fits(@ceiling) }
  // The ramp is steep enough to get under each waiting frame in time, and never steeper than a fade
  // to nothing over the whole lookahead.
  claim every i, waiting in @line.items() { @gain - @slope * i <= waiting.allowed }
  claim @slope <= unity.ceil_div(@line.length())
  // The ramp's end is low enough for each waiting frame, and will be after the hold expires.
  claim every waiting in @line.items() { @hold.lowest <= waiting.allowed }
  claim every i, waiting in @line.items() {
    if i >= @line.length() - @hold.age { @hold.lowest_since <= waiting.allowed }
  }
  claim @hold_frames >= @line.length()

// The hold is counted from when a peak goes in. In `release_frames`, the gain then recovers 63% of
// what it lost.
pub fn FastStage.new(
  ceiling: Amplitude,
  lookahead_frames: Size,
  hold_frames: Size,
  release_frames: Size,
) -> FastStage {
  require 0 < lookahead_frames <= hold_frames, release_frames > 0

  claim result.ceiling == ceiling and result.line.length() == lookahead_frames
  claim result.hold_frames == hold_frames and result.release_frames == release_frames

  blank = Waiting { frame: audio.zero_frame, slow: unity, allowed: unity }
  FastStage { ceiling, hold_frames, release_frames, line: DelayLine.new(lookahead_frames, blank) }
}

// Says that a step from one frame's gain to the next's is no steeper than a fade to nothing over
// the whole lookahead.
pub spec fn FastStage.may_fall(self, from: Int, to: Int) -> Bool {
  from - to <= unity.ceil_div(@line.length())
}

// Takes a frame and the slow stage's gain for it, and returns the oldest frame, leveled.
pub fn FastStage.step(edit self, frame: Frame, slow: Gain) -> Leveled {
  spec before = (old @line).items()
  spec last = before.size - 1

  claim result.frame.is_within(@ceiling) and @ceiling == old @ceiling
  claim result.frame.is_scaled_from(before[0].frame, result.gain.total)
  claim result.gain.slow == before[0].slow and result.gain.fast == old @gain
  claim result.gain.total == result.gain.slow * result.gain.fast / unity

  // The gain never jumps down, and never recovers faster than the release time, to within a step.
  claim @may_fall(old @gain, @gain)
  claim (@gain - old @gain - 1) * @release_frames < unity - old @gain

  claim @line.length() == before.size
  claim every i in 0..last { @line.items()[i] == before[i + 1] }
  claim @line.items()[last].frame == frame and @line.items()[last].slow == slow

  allowed = allowed_gain(frame, slow, @ceiling)
  leaving = @line.shift(Waiting { frame, slow, allowed })
  total = leaving.slow * @gain / unity
  gain = AppliedGain { slow: u32(leaving.slow), fast: u32(@gain), total: u32(total) }

  @hold.add(allowed, @hold_frames)
  if @gain > @hold.lowest {
    // A ramp may only get steeper, since an earlier peak is counting on it.
    @slope = max(@slope, (@gain - allowed).ceil_div(@line.length()))
    @gain = max(@gain - @slope, @hold.lowest)
  } else {
    // In a long release, one frame's share is less than a step, so it can't just be rounded.
    owed = @hold.lowest - @gain + @carry
    @slope = 0
    @gain += owed / @release_frames
    @carry = owed % @release_frames
  }

  Leveled { frame: leaving.frame.scaled(total, @ceiling), gain }
}

fn allowed_gain(frame: Frame, slow: Gain, ceiling: Amplitude) -> Attenuation {
  claim Waiting { frame, slow, allowed: result }.fits(ceiling)
  claim result == unity or not Waiting { frame, slow, allowed: result + 1 }.fits(ceiling)

  boosted_peak = frame.peak() * slow
  if boosted_peak <= ceiling * unity { unity } else { ceiling * unity * unity / boosted_peak }
}
