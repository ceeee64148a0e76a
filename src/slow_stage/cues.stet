// The three cues, and what the leveler's claims say that each does.

part of slow_stage

pub fn SlowStage.cue_measured(edit self, level_db: F64) {
  wanted = (F64(unity) * factor_of(@target_db - level_db)).round()
  @mode = :fixed(wanted.to_int_clamped(@min_gain, @max_gain) * parts)
}

pub fn SlowStage.cue_live(edit self, number: SourceNumber, is_fresh: Bool) {
  if is_fresh { @sources[number].freshen() }
  if is_fresh or @mode != :live(number) {
    @mode = :live(number)
    @wait_frames_left = @word_meter.window.length()
  }
}

pub fn SlowStage.cue_hold(edit self) { @mode = :fixed(@goal()) }

// Says that all that's changed since `before` is that the goal is now a measured item's gain.
pub spec fn SlowStage.has_cued_measured(self, before: SlowStage, level_db: F64) -> Bool {
  wanted = (F64(unity) * 10.0.pow((@target_db - level_db) / 20.0)).round()
  identical(self, SlowStage { ..before, mode: @mode })
    and @mode is :fixed(goal)
    and goal == wanted.to_int_clamped(@min_gain, @max_gain) * parts
}

// Says that all that's changed since `before` is that this source is on the air, is new if it was
// to be fresh, and has 200 ms to wait. If it was on the air and isn't fresh, nothing has changed.
pub spec fn SlowStage.has_cued_live(self, before: SlowStage, number: Int, is_fresh: Bool) -> Bool {
  if before.is_live(number) and not is_fresh { return identical(self, before) }

  @is_live(number)
    and @wait_frames_left == @word_meter.window.length()
    and identical(self, SlowStage {
      ..before,
      sources: @sources,
      mode: @mode,
      wait_frames_left: @wait_frames_left,
    })
    and every at, source in @sources {
      if is_fresh and at == number {
        source.is_new()
      } else {
        identical(source, before.sources[at])
      }
    }
}

// Says that all that's changed since `before` is that the goal is now fixed where it was.
pub spec fn SlowStage.has_cued_hold(self, before: SlowStage) -> Bool {
  identical(self, SlowStage { ..before, mode: :fixed(before.goal()) })
}
