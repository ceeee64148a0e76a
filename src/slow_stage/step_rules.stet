// What `SlowStage.step` claims of the frame that has brought a stage here from `before`. Nothing
// here is run.

part of slow_stage

spec fn SlowStage.has_kept_settings(self, before: SlowStage) -> Bool {
  (@silence, @min_gain, @max_gain) == (before.silence, before.min_gain, before.max_gain)
    and @lull.length == before.lull.length
    and every settings: Settings {
      if before.follows(settings) { @follows(settings) }
    }
}

// The meters hear every frame, whatever is on the air.
spec fn SlowStage.has_metered(self, before: SlowStage, frame: Frame) -> Bool {
  @meter.window.items() == before.meter.energies_after(frame)
    and @word_meter.window.items() == before.word_meter.energies_after(frame)
}

// Each silent frame of a source that's being steered counts toward dead air, and any other frame
// starts the count again.
spec fn SlowStage.has_counted_to_dead_air(self, before: SlowStage, frame: Frame) -> Bool {
  if @mode is :live(_) and before.wait_frames_left == 0 and @has_heard_silence(frame) {
    @dead_air.frames_counted == min(before.dead_air.frames_counted + 1, @dead_air.length)
  } else {
    @dead_air.frames_counted == 0
  }
}

// Only the source that's being steered learns or forgets anything. It only learns from sound.
spec fn SlowStage.has_steered_by_the_rules(self, before: SlowStage) -> Bool {
  every number, was in before.sources {
    now = @sources[number]
    if before.is_steering(number) and @has_found_dead_air(before) {
      now.is_new()
    } else if before.is_steering(number) and @meter.is_over(@silence) and @lull.frames_left > 0 {
      now.has_learned(was, @meter.power(), @word_meter.power())
        and @rates.allow(was.gain_in_parts, now.gain_in_parts)
    } else {
      identical(now, was)
    }
  }
}

// Silence never raises the gain, and doesn't move its goal.
spec fn SlowStage.has_held_in_silence(self, before: SlowStage, frame: Frame) -> Bool {
  if @has_heard_silence(frame) {
    may_move_in_silence(before.gain(), @gain(), @has_changed_over(before))
      and @goal_in_force(before) == before.goal()
  }
}

// A changeover only starts with a cue or dead air. It goes at its full rate until it's at its goal,
// even in a pause, but doesn't rise in silence.
spec fn SlowStage.has_changed_over_by_the_rules(self, before: SlowStage, frame: Frame) -> Bool {
  from = before.gain_in_parts
  lowest = from - before.gain() * @changeover_rates.fall
  rise = if @has_heard_silence(frame) { 0 } else { before.gain() * @changeover_rates.rise }

  (not @is_changing_over() or before.is_changing_over() or @has_found_dead_air(before))
    and if @has_changed_over(before) {
      @gain_in_parts == max(lowest, min(@goal_in_force(before), from + rise))
    }
}

// The gain keeps to its rates, both as a whole number and down to the fractions that it leaves out.
spec fn SlowStage.has_kept_to_rates(self, before: SlowStage) -> Bool {
  @may_move(before.gain(), @gain(), @has_changed_over(before))
    and if @has_changed_over(before) {
      @changeover_rates.allow(before.gain_in_parts, @gain_in_parts)
    } else {
      @gain_in_parts == @goal_in_force(before)
    }
}

// The stage finds every lull in the frames that it has heard, and no others. In one, no source
// learns anything or spends its pause time.
spec fn SlowStage.has_waited_in_lull(self, before: SlowStage, frames: [Frame]) -> Bool {
  (@lull.frames_left == 0) == @ends_in_lull(frames)
    and if @ends_in_lull(frames) {
      @has_found_dead_air(before) or identical(@sources, before.sources)
    }
}
