// The terms that claims use for the stage as it is now, and for one frame. Nothing here is run.

part of slow_stage

// Says that the stage works by these settings. Its formulas are written out again here on purpose,
// so that a slip in a conversion doesn't change both.
pub spec fn SlowStage.follows(self, settings: Settings) -> Bool {
  frames_per_second = F64(settings.sample_rate)
  is_amplitude_of(@silence, settings.silence_db)
    and identical(@target_db, settings.target_db)
    and identical(@target_rms, 32_767.0 * 10.0.pow(settings.target_db / 20.0))
    and is_gain_of(@min_gain, -settings.max_cut_db)
    and is_gain_of(@max_gain, settings.max_boost_db)
    and is_rate_of(@rates.rise, settings.rise_db_per_second / frames_per_second)
    and is_rate_of(@rates.fall, -settings.fall_db_per_second / frames_per_second)
    and is_rate_of(@changeover_rates.rise, settings.changeover_db_per_second / frames_per_second)
    and is_rate_of(@changeover_rates.fall, -settings.changeover_db_per_second / frames_per_second)
    and @dead_air.length == settings.sample_rate * settings.dead_air_ms / 1000
    and @lull.length == 1 + settings.sample_rate / 1000
    and @meter.window.length() == settings.sample_rate * 20 / 1000
    and @word_meter.window.length() == settings.sample_rate * 200 / 1000
    and every source in @sources { source.follows(settings) }
}

spec fn is_gain_of(gain: Gain, db: F64) -> Bool {
  (F64(unity) * 10.0.pow(db / 20.0)).round().to_int() == gain
}

// Says that a frame is silent, as README.md defines that. The energies are those of the 20 ms that
// end with it.
spec fn SlowStage.is_silence(self, frame: Frame, energies: [Int]) -> Bool {
  frame.is_within(@silence) or energies.sum() <= 2 * @meter.window.length() * @silence * @silence
}

// Says that this frame, which the meter has just heard, is silent.
spec fn SlowStage.has_heard_silence(self, frame: Frame) -> Bool {
  @is_silence(frame, @meter.window.items())
}

spec fn SlowStage.is_live(self, number: Int) -> Bool { @mode is :live(on_air) and on_air == number }

pub spec fn SlowStage.is_changing_over(self) -> Bool { @gain_in_parts != @goal() }

// Says that the cue is the same as `before`, and that each source that's off the air has waited.
pub spec fn SlowStage.has_kept_to_cue(self, before: SlowStage) -> Bool {
  @mode == before.mode and every number, source in @sources {
    @is_live(number) or identical(source, before.sources[number])
  }
}

// Says that this source is being steered: it's on the air, isn't held, and has no wait left. It may
// still learn nothing from the next frame, which could be silence, a lull or a pause.
spec fn SlowStage.is_steering(self, number: Int) -> Bool {
  @is_live(number) and @wait_frames_left == 0
}

// Says that the frame which has brought the stage here from `before` completed dead air.
pub spec fn SlowStage.has_found_dead_air(self, before: SlowStage) -> Bool {
  before.dead_air.frames_counted < @dead_air.length and @dead_air.frames_counted == @dead_air.length
}

// The goal that was in force for that frame. Dead air only changes it from the next one.
spec fn SlowStage.goal_in_force(self, before: SlowStage) -> Int {
  if @has_found_dead_air(before) { before.goal() } else { @goal() }
}

// Says that the frame was part of a changeover: the gain wasn't at its goal, and the goal didn't
// come to meet it.
pub spec fn SlowStage.has_changed_over(self, before: SlowStage) -> Bool {
  before.gain_in_parts < min(before.goal(), @goal_in_force(before))
    or before.gain_in_parts > max(before.goal(), @goal_in_force(before))
}

// Says that one frame's gain may follow another's. It's within the limits, and has moved no faster
// than the rates in force, apart from less than 1 that comes of rounding each gain down.
pub spec fn SlowStage.may_move(self, from: Int, to: Int, is_changeover: Bool) -> Bool {
  rates = if is_changeover { @changeover_rates } else { @rates }
  @min_gain <= to <= @max_gain
    and (to - from - 1) * parts < from * rates.rise
    and (from - to - 1) * parts < from * rates.fall
}

// Says that a silent frame's gain may follow another's. It can only fall, and only in a changeover.
pub spec fn may_move_in_silence(from: Int, to: Int, is_changeover: Bool) -> Bool {
  if is_changeover { to <= from } else { to == from }
}
