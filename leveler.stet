// Evens out a live program's volume, and eases it down ahead of sudden peaks.

// A panic would take the station off the air.
must only panic explicitly

import ./src/audio { Amplitude, Frame }
import ./src/fast_stage { AppliedGain, FastStage }
import ./src/settings { BadSetting, Settings, amplitude_of, is_amplitude_of }
import ./src/slow_stage { SlowStage }

// `output` or `gains` is too short. Nothing has changed, so call again with room for `needed`.
pub data NoRoom { needed: Size }

// The state of one stereo stream.
pub type Leveler {
  slow: SlowStage,
  fast: FastStage,
  // The newest frames in the fast stage's delay are the stream's, and the rest are padding.
  pending: Size = 0,
  settings: ProofOnly<Settings>,
}
  claim @pending <= @fast.line.length()
  // It works by the settings that it was made with, for as long as it lasts.
  claim is_amplitude_of(@ceiling(), @settings.ceiling_db)
  claim @delay() == @settings.sample_rate * @settings.lookahead_ms / 1000
  claim @fast.hold_frames == @settings.sample_rate * (@settings.lookahead_ms + 25) / 1000
  claim @fast.release_frames == @settings.sample_rate * @settings.release_ms / 1000
  claim @slow.follows(@settings)

// The frames that have gone in and haven't come out, oldest first.
spec fn Leveler.held(self) -> [Frame] {
  @fast.line.items()[@delay() - @pending..].map(waiting => waiting.frame)
}

// The fast gain stays down this long after a peak. It's half a cycle at 20 Hz, so the gain doesn't
// follow a bass note's waveform and distort it.
const peak_hold_ms = 25

// Makes a leveler. This is the only call that allocates.
export fn Leveler.new(settings: Settings) -> Leveler fails BadSetting {
  claim fails == (settings.problem() is not none)
  claim if succeeds { result.held().size == 0 }
  claim if succeeds { identical(result.settings, settings) }

  if settings.problem() is some(problem) { fail problem }

  fast = FastStage.new(
    amplitude_of(settings.ceiling_db),
    lookahead_frames: settings.frames_in(settings.lookahead_ms),
    hold_frames: settings.frames_in(settings.lookahead_ms + peak_hold_ms),
    release_frames: settings.frames_in(settings.release_ms),
  )

  Leveler { slow: SlowStage.new(settings), fast, settings: proof_only(settings) }
}

// Returns the ceiling as a sample value.
export fn Leveler.ceiling(self) -> Amplitude { @fast.ceiling }

// Returns how many frames the output lags by, which is also the most that a flush writes.
export fn Leveler.delay(self) -> Size { @fast.line.length() }

// Takes all of `input`, writes the frames that are ready and a gain for each, and returns how many.
// That's as many as went in, once the delay has filled. The three buffers must not overlap.
export fn Leveler.push(
  edit self,
  input: [Frame],
  edit output: [Frame],
  edit gains: [AppliedGain],
) -> Size fails NoRoom {
  spec stream = (old self).held() + input
  spec ready = max(stream.size - (old @delay()), 0)

  claim fails == (output.size < ready or gains.size < ready)
  claim if fails {
    identical(self, old self) and output == old output and gains == old gains
  }

  claim if succeeds { result == ready and @held() == stream[ready..] }
  claim if succeeds {
    every i in 0..ready { output[i].is_within(@ceiling()) }
  }

  claim if succeeds {
    every i in 0..ready { output[i].is_scaled_from(stream[i], gains[i].total) }
  }

  claim identical(@settings, old @settings)
  claim @ceiling() == old @ceiling() and @delay() == old @delay()

  claim never panics
  claim never allocates
  claim never frees
  claim terminates

  padding = @delay() - @pending
  needed = max(input.size - padding, 0)
  if output.size < needed or gains.size < needed { fail NoRoom { needed } }

  for at, frame in input {
    leveled = @fast.step(frame, @slow.step(frame))
    if at >= padding {
      (output[at - padding], gains[at - padding]) = (leveled.frame, leveled.gain)
    }
  }

  @pending += input.size - needed
  needed
}

// Writes the frames that are still in the delay and a gain for each, and returns how many.
export fn Leveler.flush(edit self, edit output: [Frame], edit gains: [AppliedGain]) -> Size
    fails NoRoom {
  spec tail = (old self).held()

  claim fails == (output.size < tail.size or gains.size < tail.size)
  claim if fails {
    identical(self, old self) and output == old output and gains == old gains
  }

  claim if succeeds { result == tail.size and @held().size == 0 }
  claim if succeeds {
    every i in 0..tail.size { output[i].is_within(@ceiling()) }
  }

  claim if succeeds {
    every i in 0..tail.size { output[i].is_scaled_from(tail[i], gains[i].total) }
  }

  claim identical(@settings, old @settings)
  claim @ceiling() == old @ceiling() and @delay() == old @delay()

  claim never panics
  claim never allocates
  claim never frees
  claim terminates

  padding = @delay() - @pending
  needed = @pending
  if output.size < needed or gains.size < needed { fail NoRoom { needed } }

  spec before = @fast.line.items()
  for at in 0..@delay() {
    invariant every i in 0..before.size - at { @fast.line.items()[i] == before[at + i] }
    invariant every i in 0..at - padding { output[i].is_scaled_from(tail[i], gains[i].total) }

    leveled = @fast.step(audio.zero_frame, audio.unity)
    if at >= padding {
      (output[at - padding], gains[at - padding]) = (leveled.frame, leveled.gain)
    }
  }

  @pending = 0
  needed
}
