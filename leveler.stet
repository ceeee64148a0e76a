// Evens out a live program's volume, and eases it down ahead of sudden peaks.

// A panic would take the station off the air.
must only panic explicitly

import ./src/audio { Amplitude, Frame }
import ./src/fast_stage { AppliedGain, FastStage }
import ./src/settings { BadSetting, Settings, amplitude_of, is_amplitude_of, lowest_db }
import ./src/slow_stage { History, SlowStage, SourceNumber, may_move_in_silence }

// `output` or `gains` is too short. Nothing has changed, so call again with room for `needed`.
pub data NoRoom { needed: Size }

// Names the part of a cue that's out of range. Nothing has changed.
pub type BadCue = level_db | source

// Where each stream starts in a leveler's record. A flush ends one stream and starts the next.
spec data Streams { starts: List<Int> }

// The state of one stereo stream.
pub type Leveler {
  slow: SlowStage,
  fast: FastStage,
  // The newest frames in the fast stage's delay are the stream's, and the rest are padding.
  pending: Size = 0,
  // The rest is only for proofs, and a build leaves it out.
  settings: ProofOnly<Settings>,
  // Every frame that has gone in, and its slow gain.
  past: ProofOnly<History> =
    proof_only(History { frames: [], gains: [], changeovers: [], dead_air_ends: [] }),
  // Every gain that has been written for the caller.
  record: ProofOnly<List<AppliedGain>> = proof_only([]),
  streams: ProofOnly<Streams> = proof_only(Streams { starts: [0] }),
}
  claim @pending <= @fast.line.length()
  // It works by the settings that it was made with, for as long as it lasts.
  claim is_amplitude_of(@ceiling(), @settings.ceiling_db)
  claim @delay() == @settings.sample_rate * @settings.lookahead_ms / 1000
  claim @fast.hold_frames == @settings.sample_rate * (@settings.lookahead_ms + 25) / 1000
  claim @fast.release_frames == @settings.sample_rate * @settings.release_ms / 1000
  claim @slow.follows(@settings)
  // Each frame that has gone in is either in the record or still held, with its own slow gain.
  claim @slow.has_lived(@past) and @past.frames.size == @record.size + @pending
  claim every at, gain in @record { gain.slow == @past.gains[at] }
  claim @held() == @past.frames[@record.size..]
  claim every i in 0..@pending {
    @fast.line.items()[@delay() - @pending + i].slow == @past.gains[@record.size + i]
  }
  claim every gain in @record { gain.total == gain.slow * gain.fast / audio.unity }
  // The fast gain has eased down so far, and will for the next frame out.
  claim @eases_down()
  claim @streams.starts.has(@record.size)
    or (@pending == @delay()
      and @record.last() is some(last)
      and @fast.may_fall(last.fast, @fast.gain))

// The frames that have gone in and haven't come out, oldest first.
spec fn Leveler.held(self) -> [Frame] {
  @fast.line.items()[@delay() - @pending..].map(waiting => waiting.frame)
}

// The slow gain starts at 0 dB, and carries on across a flush.
spec fn Leveler.slow_before(self, at: Int) -> Int {
  if 0 < at <= @record.size { @record[at - 1].slow } else { audio.unity }
}

// In all of the record so far, no silent frame has a higher slow gain than the frame before it, or
// a lower one unless it's part of a changeover.
spec fn Leveler.holds_in_silence(self) -> Bool {
  every at, gain in @record {
    if @slow.ends_in_silence(@past.frames[..at + 1]) {
      may_move_in_silence(@slow_before(at), gain.slow, @past.changeovers[at])
    }
  }
}

// In all of the record so far, the slow gain is within its limits, and no faster than the rates
// that were in force.
spec fn Leveler.keeps_to_rates(self) -> Bool {
  every at, gain in @record {
    @slow.may_move(@slow_before(at), gain.slow, @past.changeovers[at])
  }
}

// In all of the record so far, the fast gain never jumps down in the course of a stream.
spec fn Leveler.eases_down(self) -> Bool {
  every at in 1..@record.size {
    @streams.starts.has(at) or @fast.may_fall(@record[at - 1].fast, @record[at].fast)
  }
}

// The fast gain stays down this long after a peak. It's half a cycle at 20 Hz, so the gain doesn't
// follow a bass note's waveform and distort it.
const peak_hold_ms = 25

// Makes a leveler. This is the only call that allocates.
export fn Leveler.new(settings: Settings) -> Leveler fails BadSetting {
  claim fails == (settings.problem() is not none)
  claim if succeeds { result.held().size == 0 and result.record.size == 0 }
  claim if succeeds { result.streams.starts == [0] }
  claim if succeeds { identical(result.settings, settings) }

  if settings.problem() is some(problem) { fail problem }

  fast = FastStage.new(
    amplitude_of(settings.ceiling_db),
    lookahead_frames: settings.frames_in(settings.lookahead_ms),
    hold_frames: settings.frames_in(settings.lookahead_ms + peak_hold_ms),
    release_frames: settings.frames_in(settings.release_ms),
  )

  Leveler { slow: SlowStage.new(settings), fast, settings: proof_only(settings) }
}

// Returns the ceiling as a sample value.
export fn Leveler.ceiling(self) -> Amplitude { @fast.ceiling }

// Returns how many frames the output lags by, which is also the most that a flush writes.
export fn Leveler.delay(self) -> Size { @fast.line.length() }

// Cues an item whose RMS level is known, from -90 to 0 dBFS. From the next frame that's pushed, the
// slow gain changes over to the target minus that level, within its limits, and stays there.
export fn Leveler.cue_measured(edit self, level_db: F64) fails BadCue {
  claim if -90.0 <= level_db <= 0.0 {
    succeeds and @slow.has_cued_measured(old @slow, level_db)
  } else {
    fails :level_db and identical(self, old self)
  }

  claim identical(self, Leveler { ..old self, slow: @slow })

  claim never panics
  claim never allocates
  claim never frees
  claim terminates

  // The range isn't in the type, since a bad tag on a recording would then abort the daemon.
  if not lowest_db <= level_db <= 0.0 { fail :level_db }
  @slow.cue_measured(level_db)
}

// Puts a live source on the air, by its number from 0 to 15. From the next frame that's pushed, the
// slow gain changes over to that source's, and after 200 ms the source is steered from where it
// left off. A fresh one starts again from 0 dB. Otherwise, if it's already on the air and isn't
// held, nothing changes.
export fn Leveler.cue_live(edit self, source: Int, is_fresh: Bool) fails BadCue {
  claim if 0 <= source <= 15 {
    succeeds and @slow.has_cued_live(old @slow, source, is_fresh)
  } else {
    fails :source and identical(self, old self)
  }

  claim identical(self, Leveler { ..old self, slow: @slow })

  claim never panics
  claim never allocates
  claim never frees
  claim terminates

  number = SourceNumber.of(source) else fail :source
  @slow.cue_live(number, is_fresh)
}

// Stops steering from the next frame that's pushed until the next cue, so that a fade survives and
// no source learns from it. A changeover that's under way still finishes.
export fn Leveler.cue_hold(edit self) {
  claim @slow.has_cued_hold(old @slow)
  claim identical(self, Leveler { ..old self, slow: @slow })

  claim never panics
  claim never allocates
  claim never frees
  claim terminates

  @slow.cue_hold()
}

// Takes all of `input`, writes the frames that are ready and a gain for each, and returns how many.
// That's as many as went in, once the delay has filled. The three buffers must not overlap.
export fn Leveler.push(
  edit self,
  input: [Frame],
  edit output: [Frame],
  edit gains: [AppliedGain],
) -> Size fails NoRoom {
  spec stream = (old self).held() + input
  spec ready = max(stream.size - (old @delay()), 0)

  claim fails == (output.size < ready or gains.size < ready)
  claim if fails {
    identical(self, old self) and output == old output and gains == old gains
  }

  claim if succeeds { result == ready and @held() == stream[ready..] }
  claim if succeeds {
    output[ready..] == (old output)[ready..] and gains[ready..] == (old gains)[ready..]
  }

  claim if succeeds {
    every i in 0..ready { output[i].is_within(@ceiling()) }
  }

  claim if succeeds {
    every i in 0..ready { output[i].is_scaled_from(stream[i], gains[i].total) }
  }

  claim if succeeds {
    @past.frames == old @past.frames + input and @record == old @record + gains[..ready]
  }

  // Frames that were already pushed keep their slow gains, and sources that are off the air wait.
  claim (old @past).gains.is_prefix_of(@past.gains) and @slow.has_kept_to_cue(old @slow)
  claim (old @past).changeovers.is_prefix_of(@past.changeovers)

  // Once a changeover is done, no audio but dead air starts another, and none at all moves a
  // measured or held item's gain.
  claim if not (old @slow).is_changing_over() {
    start = (old @past).gains.size
    @slow.has_had_dead_air(@past, start) or @slow.has_stayed_settled(old @slow, @past, start)
  }

  claim @streams.starts == old @streams.starts
  claim @holds_in_silence() and @keeps_to_rates() and @eases_down()

  claim identical(@settings, old @settings)
  claim @ceiling() == old @ceiling() and @delay() == old @delay()

  claim never panics
  claim never allocates
  claim never frees
  claim terminates

  padding = @delay() - @pending
  needed = max(input.size - padding, 0)
  if output.size < needed or gains.size < needed { fail NoRoom { needed } }

  spec var past = @past
  for at, frame in input {
    // The slow stage has heard the input so far, and its gains wait in the delay with their frames.
    invariant @slow.follows(@settings) and @slow.has_lived(past)
    invariant past.frames == @past.frames + input[..at] and @past.gains.is_prefix_of(past.gains)

    invariant every i in max(padding - at, 0)..@fast.line.length() {
      @fast.line.items()[i].slow == past.gains[@record.size + at - padding + i]
    }

    invariant every i in max(padding - at, 0)..@fast.line.length() {
      @fast.line.items()[i].frame == stream[at - padding + i]
    }

    // What's been written keeps the record's rules, and joins up with what's before and after it.
    invariant every i in 0..at - padding {
      gains[i].total == gains[i].slow * gains[i].fast / audio.unity
    }

    invariant every i in 1..at - padding { @fast.may_fall(gains[i - 1].fast, gains[i].fast) }
    invariant if at > padding { @fast.may_fall(gains[at - padding - 1].fast, @fast.gain) }
    invariant if padding == 0 {
      (old @fast).gain == if at == 0 { @fast.gain } else { gains[0].fast }
    }

    spec before = @slow
    slow = @slow.step(frame)
    spec past = past.followed_by(
      frame,
      slow,
      @slow.has_changed_over(before),
      @slow.has_found_dead_air(before),
    )
    leveled = @fast.step(frame, slow)
    if at >= padding {
      (output[at - padding], gains[at - padding]) = (leveled.frame, leveled.gain)
    }
  }

  @pending += input.size - needed
  @past = proof_only(past)
  @record = proof_only(@record + gains[..needed])
  needed
}

// Writes the frames that are still in the delay and a gain for each, and returns how many.
export fn Leveler.flush(edit self, edit output: [Frame], edit gains: [AppliedGain]) -> Size
    fails NoRoom {
  spec tail = (old self).held()

  claim fails == (output.size < tail.size or gains.size < tail.size)
  claim if fails {
    identical(self, old self) and output == old output and gains == old gains
  }

  claim if succeeds { result == tail.size and @held().size == 0 }
  claim if succeeds {
    output[result..] == (old output)[result..] and gains[result..] == (old gains)[result..]
  }

  claim if succeeds {
    every i in 0..tail.size { output[i].is_within(@ceiling()) }
  }

  claim if succeeds {
    every i in 0..tail.size { output[i].is_scaled_from(tail[i], gains[i].total) }
  }

  claim if succeeds {
    @past.frames == old @past.frames and @record == old @record + gains[..tail.size]
  }

  // Cues outlast a flush, and so does all else that the slow stage knows.
  claim identical(@slow, old @slow) and identical(@past, old @past)

  // Over the leveler's whole life, as many frames have now come out as went in.
  claim if succeeds { @record.size == @past.frames.size }
  claim if succeeds { @streams.starts == old @streams.starts + [@record.size] }
  claim @holds_in_silence() and @keeps_to_rates() and @eases_down()

  claim identical(@settings, old @settings)
  claim @ceiling() == old @ceiling() and @delay() == old @delay()

  claim never panics
  claim never allocates
  claim never frees
  claim terminates

  padding = @delay() - @pending
  needed = @pending
  if output.size < needed or gains.size < needed { fail NoRoom { needed } }

  spec before = @fast.line.items()
  for at in 0..@delay() {
    invariant every i in 0..before.size - at { @fast.line.items()[i] == before[at + i] }

    // What's been written is the tail, and keeps the record's rules.
    invariant every i in 0..at - padding { output[i].is_scaled_from(tail[i], gains[i].total) }
    invariant every i in 0..at - padding {
      gains[i].total == gains[i].slow * gains[i].fast / audio.unity
    }

    invariant every i in 1..at - padding { @fast.may_fall(gains[i - 1].fast, gains[i].fast) }
    invariant if at > padding { @fast.may_fall(gains[at - padding - 1].fast, @fast.gain) }
    invariant if padding == 0 {
      (old @fast).gain == if at == 0 { @fast.gain } else { gains[0].fast }
    }

    leveled = @fast.step(audio.zero_frame, audio.unity)
    if at >= padding {
      (output[at - padding], gains[at - padding]) = (leveled.frame, leveled.gain)
    }
  }

  @pending = 0
  @record = proof_only(@record + gains[..needed])
  @streams = proof_only(Streams { starts: @streams.starts + [@record.size] })
  needed
}
