// The slow stage, which steers the program's average level toward the target, or follows a cue.

part dead_air, turns

import ./audio { Amplitude, Frame, Gain, full_scale, unity }
import ./gain_rates { GainInParts, Rates, is_rate_of, parts, rate_of, toward }
import ./live_source { Source }
import ./meter { Meter }
import ./settings { Settings, amplitude_of, factor_of, is_amplitude_of }

// Long enough to cover a cycle of mains hum, and short enough to see the gaps between words.
const meter_ms = 20

// Quiet speech dips under the silence threshold at each zero crossing, but not for this long.
const lull_ms = 1

// Short enough for one word to fill, and long enough to even out a sharply stressed syllable.
const word_ms = 200

const source_count = 16

pub type SourceNumber = Int where 0 <= it < source_count

// The gain either follows a live source, or makes for the fixed gain of a measured or held item.
type Mode = live(SourceNumber) | fixed(GainInParts)

pub type SlowStage {
  target_db: F64,
  target_rms: F64,
  silence: Amplitude,
  min_gain: Gain,
  max_gain: Gain,
  rates: Rates,
  changeover_rates: Rates,
  // How many silent frames in a row make dead air, or 0 if none do.
  dead_air_frames: Size,
  // How many frames in a row have no sample over the threshold, if the last of them is in a lull.
  lull_frames: Size,
  meter: Meter,
  word_meter: Meter,
  sources: List<Source>,
  mode: Mode = :live(0),
  // How many more frames the meters will have heard something from before the source's cue.
  stale_frames: Size = 0,
  // How many more frames with no sample over the threshold would make a lull. It's 0 during one.
  frames_to_lull: Size = 0,
  // How many frames in a row have been silent while a source was steered, up to `dead_air_frames`.
  silent_frames: Size = 0,
  // The gain of the last frame. A changeover is under way whenever it isn't the goal.
  gain_in_parts: GainInParts = unity * parts,
} where sources.size == source_count
  claim @silent_frames <= @dead_air_frames and @frames_to_lull <= @lull_frames
  claim @min_gain <= unity <= @max_gain
  claim @min_gain * parts <= @gain_in_parts <= @max_gain * parts
  claim @min_gain * parts <= @goal() <= @max_gain * parts
  claim every source in @sources {
    @min_gain * parts <= source.gain_in_parts <= @max_gain * parts
  }

// Says that the stage works by these settings. Its formulas are written out again here on purpose,
// so that a slip in a conversion doesn't change both.
pub spec fn SlowStage.follows(self, settings: Settings) -> Bool {
  frames_per_second = F64(settings.sample_rate)
  is_amplitude_of(@silence, settings.silence_db)
    and identical(@target_db, settings.target_db)
    and identical(@target_rms, 32_767.0 * 10.0.pow(settings.target_db / 20.0))
    and is_gain_of(@min_gain, -settings.max_cut_db)
    and is_gain_of(@max_gain, settings.max_boost_db)
    and is_rate_of(@rates.rise, settings.rise_db_per_second / frames_per_second)
    and is_rate_of(@rates.fall, -settings.fall_db_per_second / frames_per_second)
    and is_rate_of(@changeover_rates.rise, settings.changeover_db_per_second / frames_per_second)
    and is_rate_of(@changeover_rates.fall, -settings.changeover_db_per_second / frames_per_second)
    and @dead_air_frames == settings.sample_rate * settings.dead_air_ms / 1000
    and @lull_frames == 1 + settings.sample_rate / 1000
    and @meter.window.length() == settings.sample_rate * 20 / 1000
    and @word_meter.window.length() == settings.sample_rate * 200 / 1000
    and every source in @sources { source.follows(settings) }
}

spec fn is_gain_of(gain: Gain, db: F64) -> Bool {
  (F64(unity) * 10.0.pow(db / 20.0)).round().to_int() == gain
}

pub fn SlowStage.new(settings: Settings) -> SlowStage {
  require settings.problem() is none

  claim result.follows(settings)
  claim result.is_steering(0) and not result.is_changing_over() and result.silent_frames == 0
  claim every source in result.sources { source.is_new() }
  claim result.has_lived(History { frames: [], gains: [], changeovers: [], dead_air_ends: [] })

  SlowStage {
    target_db: settings.target_db,
    target_rms: F64(full_scale) * factor_of(settings.target_db),
    silence: amplitude_of(settings.silence_db),
    min_gain: gain_of(-settings.max_cut_db, 0, unity),
    max_gain: gain_of(settings.max_boost_db, unity, audio.max_gain),
    rates: Rates {
      rise: rate_of(settings.rise_db_per_second, settings.sample_rate),
      fall: rate_of(-settings.fall_db_per_second, settings.sample_rate),
    },
    changeover_rates: Rates {
      rise: rate_of(settings.changeover_db_per_second, settings.sample_rate),
      fall: rate_of(-settings.changeover_db_per_second, settings.sample_rate),
    },
    dead_air_frames: settings.frames_in(settings.dead_air_ms),
    lull_frames: 1 + settings.frames_in(lull_ms),
    meter: Meter.new(settings.frames_in(meter_ms)),
    word_meter: Meter.new(settings.frames_in(word_ms)),
    sources: List.filled(source_count, Source.new(settings)),
  }
}

fn gain_of(db: F64, low: Gain, high: Gain) -> Gain {
  require low <= high

  claim is_gain_of(result, db)

  (F64(unity) * factor_of(db)).round().to_int(low, high) else panic("a gain is out of range")
}

pub fn SlowStage.gain(self) -> Gain { @gain_in_parts / parts }

// Returns the gain of the item or the source that's on the air.
fn SlowStage.goal(self) -> GainInParts {
  match @mode {
    :live(number) => @sources[number].gain_in_parts
    :fixed(gain_in_parts) => gain_in_parts
  }
}

pub fn SlowStage.cue_measured(edit self, level_db: F64) {
  wanted = (F64(unity) * factor_of(@target_db - level_db)).round()
  @mode = :fixed(wanted.to_int_clamped(@min_gain, @max_gain) * parts)
}

pub fn SlowStage.cue_live(edit self, number: SourceNumber, is_fresh: Bool) {
  if is_fresh { @sources[number].freshen() }
  if is_fresh or @mode != :live(number) {
    @mode = :live(number)
    @stale_frames = @word_meter.window.length()
  }
}

pub fn SlowStage.cue_hold(edit self) { @mode = :fixed(@goal()) }

// Says that all that's changed since `before` is that the goal is now a measured item's gain.
pub spec fn SlowStage.has_cued_measured(self, before: SlowStage, level_db: F64) -> Bool {
  wanted = (F64(unity) * 10.0.pow((@target_db - level_db) / 20.0)).round()
  identical(self, SlowStage { ..before, mode: @mode })
    and @mode is :fixed(goal)
    and goal == wanted.to_int_clamped(@min_gain, @max_gain) * parts
}

// Says that all that's changed since `before` is that this source is on the air, is new if it was
// to be fresh, and has 200 ms to wait. If it was on the air and isn't fresh, nothing has changed.
pub spec fn SlowStage.has_cued_live(self, before: SlowStage, number: Int, is_fresh: Bool) -> Bool {
  if before.is_live(number) and not is_fresh { return identical(self, before) }

  @is_live(number)
    and @stale_frames == @word_meter.window.length()
    and identical(self, SlowStage {
      ..before,
      sources: @sources,
      mode: @mode,
      stale_frames: @stale_frames,
    })
    and every at, source in @sources {
      if is_fresh and at == number {
        source.is_new()
      } else {
        identical(source, before.sources[at])
      }
    }
}

// Says that all that's changed since `before` is that the goal is now fixed where it was.
pub spec fn SlowStage.has_cued_hold(self, before: SlowStage) -> Bool {
  identical(self, SlowStage { ..before, mode: :fixed(before.goal()) })
}

spec fn SlowStage.is_live(self, number: Int) -> Bool { @mode is :live(on_air) and on_air == number }

pub spec fn SlowStage.is_changing_over(self) -> Bool { @gain_in_parts != @goal() }

// Says that the cue is the same as `before`, and that each source that's off the air has waited.
pub spec fn SlowStage.has_kept_to_cue(self, before: SlowStage) -> Bool {
  @mode == before.mode and every number, source in @sources {
    @is_live(number) or identical(source, before.sources[number])
  }
}

// Says that no changeover is under way, nor has been since the stage was `before` and had heard
// `start` frames, unless a live source has had dead air since. If the item is measured or held,
// each frame since has had the gain it had then.
pub spec fn SlowStage.has_stayed_settled(
  self,
  before: SlowStage,
  past: History,
  start: Int,
) -> Bool {
  if @mode is :live(_) and past.dead_air_ends.last() is some(end) and end > start { return true }

  not @is_changing_over()
    and every at, is_changeover in past.changeovers { at < start or not is_changeover }
    and if @mode is :fixed(_) {
      every at, gain in past.gains { at < start or gain == before.gain() }
    }
}

// Says that this source will learn from the next frame.
spec fn SlowStage.is_steering(self, number: Int) -> Bool { @is_live(number) and @stale_frames == 0 }

// Says that the frame which has brought the stage here from `before` completed dead air.
pub spec fn SlowStage.has_found_dead_air(self, before: SlowStage) -> Bool {
  before.silent_frames < @dead_air_frames and @silent_frames == @dead_air_frames
}

// The goal that was in force for that frame. Dead air only changes it from the next one.
spec fn SlowStage.goal_in_force(self, before: SlowStage) -> Int {
  if @has_found_dead_air(before) { before.goal() } else { @goal() }
}

// Says that the frame was part of a changeover: the gain wasn't at its goal, and the goal didn't
// come to meet it.
pub spec fn SlowStage.has_changed_over(self, before: SlowStage) -> Bool {
  before.gain_in_parts < min(before.goal(), @goal_in_force(before))
    or before.gain_in_parts > max(before.goal(), @goal_in_force(before))
}

// Says that one frame's gain may follow another's. It's within the limits, and has moved no faster
// than the rates in force, apart from less than 1 that comes of rounding each gain down.
pub spec fn SlowStage.may_move(self, from: Int, to: Int, is_changeover: Bool) -> Bool {
  rates = if is_changeover { @changeover_rates } else { @rates }
  @min_gain <= to <= @max_gain
    and (to - from - 1) * parts < from * rates.rise
    and (from - to - 1) * parts < from * rates.fall
}

// Says that a silent frame's gain may follow another's. It can only fall, and only in a changeover.
pub spec fn may_move_in_silence(from: Int, to: Int, is_changeover: Bool) -> Bool {
  if is_changeover { to <= from } else { to == from }
}

// Every frame that a stage has heard, the gain that it gave each, and whether each was part of a
// changeover. Only proofs keep one.
pub spec data History {
  frames: List<Frame>,
  gains: List<Int>,
  changeovers: List<Bool>,
  // How many frames had been heard, each time that dead air was found.
  dead_air_ends: List<Int>,
}

pub spec fn History.followed_by(
  self,
  frame: Frame,
  gain: Int,
  is_changeover: Bool,
  is_dead_air: Bool,
) -> History {
  History {
    frames: @frames + [frame],
    gains: @gains + [gain],
    changeovers: @changeovers + [is_changeover],
    dead_air_ends: if is_dead_air { @dead_air_ends + [@frames.size + 1] } else { @dead_air_ends },
  }
}

// The gain starts at 0 dB.
pub spec fn History.gain_before(self, at: Int) -> Int {
  if 0 < at <= @gains.size { @gains[at - 1] } else { unity }
}

// The energy of each of the last `window` frames. There's none before the first frame.
spec fn last_energies(frames: [Frame], window: Size) -> [Int] {
  range_list(frames.size - window, frames.size).map(at => {
    if at < 0 { return 0 }
    frames[at].left * frames[at].left + frames[at].right * frames[at].right
  })
}

// Says that the last of these frames is silent, as NOTES.md defines that.
pub spec fn SlowStage.ends_in_silence(self, frames: [Frame]) -> Bool {
  window = @meter.window.length()
  last = frames.last() else return false
  last.is_within(@silence)
    or last_energies(frames, window).sum() <= 2 * window * @silence * @silence
}

// Says that the last of these frames is in a lull, as README.md defines one.
spec fn SlowStage.ends_in_lull(self, frames: [Frame]) -> Bool {
  every at in max(frames.size - @lull_frames, 0)..frames.size { frames[at].is_within(@silence) }
}

// Says that the count toward a lull started at the last of these frames that's over the threshold.
spec fn SlowStage.has_counted_to_lull(self, frames: [Frame]) -> Bool {
  start = frames.size - (@lull_frames - @frames_to_lull)
  (@frames_to_lull == 0 or (0 < start <= frames.size and not frames[start - 1].is_within(@silence)))
    and every at in max(start, 0)..frames.size { frames[at].is_within(@silence) }
}

// Says that the `count` frames before `end` are all silent.
spec fn SlowStage.is_silent_run(self, frames: [Frame], end: Int, count: Int) -> Bool {
  count <= end <= frames.size
    and every at in end - count..end { @ends_in_silence(frames[..at + 1]) }
}

// Says that the stage is up to date with this history, and has kept its rules all through it.
pub spec fn SlowStage.has_lived(self, past: History) -> Bool {
  past.frames.size == past.gains.size
    and past.changeovers.size == past.gains.size
    and @meter.window.items() == last_energies(past.frames, @meter.window.length())
    and @has_counted_to_lull(past.frames)
    and @gain() == past.gain_before(past.gains.size)
    and @is_silent_run(past.frames, past.frames.size, @silent_frames)
    and every end in past.dead_air_ends {
      @dead_air_frames > 0 and @is_silent_run(past.frames, end, @dead_air_frames)
    }
    and every at, gain in past.gains {
      @may_move(past.gain_before(at), gain, past.changeovers[at])
        and if @ends_in_silence(past.frames[..at + 1]) {
          may_move_in_silence(past.gain_before(at), gain, past.changeovers[at])
        }
    }
}

// Returns the gain for the stream's next frame.
pub fn SlowStage.step(edit self, frame: Frame) -> Gain {
  claim result == @gain() and @min_gain <= result <= @max_gain
  claim (@silence, @min_gain, @max_gain) == old (@silence, @min_gain, @max_gain)
  claim @lull_frames == old @lull_frames
  claim every settings: Settings {
    if (old self).follows(settings) { @follows(settings) }
  }

  // Silence never raises the gain, and the meter that detects it has heard every frame.
  claim if frame.is_within(@silence) or not @meter.is_over(@silence) {
    may_move_in_silence(old @gain(), result, @has_changed_over(old self))
      and @goal_in_force(old self) == old @goal()
  }

  claim @meter.window.items()
    == (old @meter).window.items()[1..] + [frame.left * frame.left + frame.right * frame.right]

  claim @word_meter.window.items()
    == (old @word_meter).window.items()[1..] + [frame.left * frame.left + frame.right * frame.right]

  // Each silent frame of a source that's being steered counts toward dead air, and any other frame
  // starts the count again.
  claim if @mode is :live(_)
      and old @stale_frames == 0
      and (frame.is_within(@silence) or not @meter.is_over(@silence)) {
    @silent_frames == min(old @silent_frames + 1, @dead_air_frames)
  } else {
    @silent_frames == 0
  }

  // Only the source that's being steered learns or forgets anything. It only learns from sound.
  claim every number, was in old @sources {
    if (old self).is_steering(number) and @has_found_dead_air(old self) {
      @sources[number].is_new()
    } else if (old self).is_steering(number) and @meter.is_over(@silence) and @frames_to_lull > 0 {
      @sources[number].has_learned(was, @meter.power(), @word_meter.power())
        and @rates.allow(was.gain_in_parts, @sources[number].gain_in_parts)
    } else {
      identical(@sources[number], was)
    }
  }

  // It finds every lull and no others. In one, no source learns anything or spends its pause time.
  claim every past: History {
    if (old self).has_lived(past) {
      (@frames_to_lull == 0) == @ends_in_lull(past.frames + [frame])
    }
  }

  claim every past: History {
    if (old self).has_lived(past) and @ends_in_lull(past.frames + [frame]) {
      @has_found_dead_air(old self) or identical(@sources, old @sources)
    }
  }

  claim @has_kept_to_cue(old self) and @stale_frames == max(old @stale_frames - 1, 0)

  // A changeover only starts with a cue or dead air. It goes at its full rate until it's at its
  // goal, even in a pause, but doesn't rise in silence.
  claim if @is_changing_over() {
    (old self).is_changing_over() or @has_found_dead_air(old self)
  }

  claim if @has_changed_over(old self) {
    lowest = old @gain_in_parts - old @gain() * @changeover_rates.fall
    highest = old @gain_in_parts + old @gain() * @changeover_rates.rise
    is_silent = frame.is_within(@silence) or not @meter.is_over(@silence)
    @gain_in_parts == max(
      lowest,
      min(@goal_in_force(old self), if is_silent { old @gain_in_parts } else { highest }),
    )
  }

  // It keeps to its rates, down to the fractions that the result leaves out.
  claim if @has_changed_over(old self) {
    @changeover_rates.allow(old @gain_in_parts, @gain_in_parts)
  } else {
    @gain_in_parts == @goal_in_force(old self)
  }

  claim @may_move(old @gain(), result, @has_changed_over(old self))

  claim every past: History {
    if (old self).has_lived(past) {
      @has_lived(
        past.followed_by(frame, result, @has_changed_over(old self), @has_found_dead_air(old self))
      )
    }
  }

  @meter.add(frame)
  @word_meter.add(frame)
  @frames_to_lull = if frame.peak() > @silence { @lull_frames } else { max(@frames_to_lull - 1, 0) }
  is_dead_air = @dead_air_frames > 0 and @count_silence(frame)

  if @stale_frames > 0 {
    @stale_frames -= 1
  } else if @mode is :live(number) and @hears_sound() {
    // Lulls and pauses stay out of the average, or the gain would rise once the program was back.
    is_program = @sources[number].learn(@meter.power(), @word_meter.power())
    if is_program and not @is_silent(frame) and @steer(number) { return @gain() }
  }

  goal = @goal()
  if goal < @gain_in_parts or (goal > @gain_in_parts and not @is_silent(frame)) {
    @gain_in_parts = toward(@gain_in_parts, goal, @changeover_rates)
  }

  // This comes last, so that the changeover to 0 dB starts with the next frame.
  if is_dead_air and @mode is :live(number) { @sources[number].freshen() }
  @gain()
}

// Counts a frame that the meters have just heard, and returns whether it completes dead air.
fn SlowStage.count_silence(edit self, frame: Frame) -> Bool {
  if @mode is :fixed(_) or @stale_frames > 0 or not @is_silent(frame) {
    @silent_frames = 0
    return false
  }

  // The count stops at its limit, so a run gets there only once.
  if @silent_frames == @dead_air_frames { return false }
  @silent_frames += 1
  @silent_frames == @dead_air_frames
}

// Returns whether a source can learn from the latest frame. One tick can keep the meter over the
// threshold for 20 ms, so that isn't enough.
fn SlowStage.hears_sound(self) -> Bool { @meter.is_over(@silence) and @frames_to_lull > 0 }

// The meter lags, so it's the peak that stops the gain on the very first frame of a silence.
fn SlowStage.is_silent(self, frame: Frame) -> Bool {
  frame.peak() <= @silence or not @meter.is_over(@silence)
}

// Steers a source by one frame. Unless a changeover is still under way, the stage's gain goes with
// it, and this returns true.
fn SlowStage.steer(edit self, number: SourceNumber) -> Bool {
  edit source = @sources[number]
  rms = source.power.value.sqrt()
  wanted = (F64(unity) * @target_rms / rms).to_int_clamped(@min_gain, @max_gain)
  from = source.gain_in_parts
  source.steer(wanted, @rates)
  to = source.gain_in_parts

  // A source can be steered right past a slow changeover in one frame, and that meets it too.
  has_met = min(from, to) <= @gain_in_parts <= max(from, to)
  if has_met { @gain_in_parts = to }
  has_met
}
