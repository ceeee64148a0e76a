// The slow stage, which steers the program's average level toward the target, or follows a cue.

part slow_stage/cues, slow_stage/terms, slow_stage/step_rules, slow_stage/history
part slow_stage/turn_proofs, slow_stage/dead_air_proofs

import ./audio { Amplitude, Frame, Gain, full_scale, unity }
import ./dead_air { DeadAirDetector }
import ./gain_rates { GainInParts, Rates, is_rate_of, parts, rate_of, toward }
import ./live_source { Source }
import ./lull { LullDetector }
import ./meter { Meter }
import ./settings { Settings, amplitude_of, factor_of, is_amplitude_of }

// Long enough to cover a cycle of mains hum, and short enough to see the gaps between words.
const meter_ms = 20

// Short enough for one word to fill, and long enough to even out a sharply stressed syllable.
const word_ms = 200

const source_count = 16

pub type SourceNumber = Int where 0 <= it < source_count

// The gain either follows a live source, or makes for the fixed gain of a measured or held item.
type Mode = live(SourceNumber) | fixed(GainInParts)

pub type SlowStage {
  target_db: F64,
  target_rms: F64,
  silence: Amplitude,
  min_gain: Gain,
  max_gain: Gain,
  rates: Rates,
  changeover_rates: Rates,
  meter: Meter,
  word_meter: Meter,
  lull: LullDetector,
  dead_air: DeadAirDetector,
  sources: List<Source>,
  mode: Mode = :live(0),
  // What's left of the source's wait after its cue. Until that's over, the meters still hold
  // something from before the cue.
  wait_frames_left: Size = 0,
  // The gain of the last frame. A changeover is under way whenever it isn't the goal.
  gain_in_parts: GainInParts = unity * parts,
} where sources.size == source_count
  claim @min_gain <= unity <= @max_gain
  claim @min_gain * parts <= @gain_in_parts <= @max_gain * parts
  claim @min_gain * parts <= @goal() <= @max_gain * parts
  claim every source in @sources {
    @min_gain * parts <= source.gain_in_parts <= @max_gain * parts
  }

pub fn SlowStage.new(settings: Settings) -> SlowStage {
  require settings.problem() is none

  claim result.follows(settings)
  claim result.is_steering(0)
    and not result.is_changing_over()
    and result.dead_air.frames_counted == 0
  claim every source in result.sources { source.is_new() }
  claim result.has_lived(History { frames: [], gains: [], changeovers: [], dead_air_ends: [] })

  SlowStage {
    target_db: settings.target_db,
    target_rms: F64(full_scale) * factor_of(settings.target_db),
    silence: amplitude_of(settings.silence_db),
    min_gain: gain_of(-settings.max_cut_db, 0, unity),
    max_gain: gain_of(settings.max_boost_db, unity, audio.max_gain),
    rates: Rates {
      rise: rate_of(settings.rise_db_per_second, settings.sample_rate),
      fall: rate_of(-settings.fall_db_per_second, settings.sample_rate),
    },
    changeover_rates: Rates {
      rise: rate_of(settings.changeover_db_per_second, settings.sample_rate),
      fall: rate_of(-settings.changeover_db_per_second, settings.sample_rate),
    },
    meter: Meter.new(settings.frames_in(meter_ms)),
    word_meter: Meter.new(settings.frames_in(word_ms)),
    lull: LullDetector.new(settings),
    dead_air: DeadAirDetector.new(settings.frames_in(settings.dead_air_ms)),
    sources: List.filled(source_count, Source.new(settings)),
  }
}

fn gain_of(db: F64, low: Gain, high: Gain) -> Gain {
  require low <= high

  claim is_gain_of(result, db)

  (F64(unity) * factor_of(db)).round().to_int(low, high) else panic("a gain is out of range")
}

pub fn SlowStage.gain(self) -> Gain { @gain_in_parts / parts }

// Returns the gain of the item or the source that's on the air.
fn SlowStage.goal(self) -> GainInParts {
  match @mode {
    :live(number) => @sources[number].gain_in_parts
    :fixed(gain_in_parts) => gain_in_parts
  }
}

// Returns the gain for the stream's next frame. Its claims are spelled out in
// slow_stage/step_rules.stet.
pub fn SlowStage.step(edit self, frame: Frame) -> Gain {
  claim result == @gain() and @min_gain <= result <= @max_gain
  claim @has_kept_settings(old self)
  claim @has_kept_to_cue(old self) and @wait_frames_left == max(old @wait_frames_left - 1, 0)
  claim @has_metered(old self, frame)
  claim @has_counted_to_dead_air(old self, frame)
  claim @has_steered_by_the_rules(old self)
  claim @has_held_in_silence(old self, frame)
  claim @has_changed_over_by_the_rules(old self, frame)
  claim @has_kept_to_rates(old self)
  claim every past: History {
    if (old self).has_lived(past) {
      @has_waited_in_lull(old self, past.frames + [frame])
        and @has_lived(
          past.followed_by(
            frame,
            result,
            @has_changed_over(old self),
            @has_found_dead_air(old self),
          )
        )
    }
  }

  @meter.add(frame)
  @word_meter.add(frame)
  @lull.step(frame.peak() <= @silence)

  if @mode is :live(number) and @wait_frames_left == 0 {
    last_goal = @sources[number].gain_in_parts
    if @hears_sound() { @steer(number, frame) }
    @follow_source(number, last_goal, frame)

    // This comes last, so that the changeover to 0 dB starts with the next frame.
    @watch_for_dead_air(number, frame)
  } else {
    if @wait_frames_left > 0 { @wait_frames_left -= 1 }
    @change_over(frame)
    @dead_air.restart()
  }

  @gain()
}

// The meter lags, so it's the peak that stops the gain on the very first frame of a silence.
fn SlowStage.is_silent(self, frame: Frame) -> Bool {
  frame.peak() <= @silence or not @meter.is_over(@silence)
}

// Returns whether a source can learn from the latest frame. One tick can keep the meter over the
// threshold for 20 ms, so that isn't enough. A frame that's silent only by its own samples can
// pass, so that quiet speech still counts as its wave crosses zero.
fn SlowStage.hears_sound(self) -> Bool { @meter.is_over(@silence) and not @lull.is_in_lull() }

// Has a source learn from the latest frame, and moves its gain toward the one that would put its
// average on target. That gain holds in a pause, and on a silent frame.
fn SlowStage.steer(edit self, number: SourceNumber, frame: Frame) {
  spec was = (old self).sources[number]

  claim @sources[number].has_learned(was, @meter.power(), @word_meter.power())
  claim @rates.allow(was.gain_in_parts, @sources[number].gain_in_parts)

  is_program = @sources[number].learn(@meter.power(), @word_meter.power())
  if is_program and not @is_silent(frame) {
    edit source = @sources[number]
    wanted = F64(unity) * @target_rms / source.power.value.sqrt()
    source.steer(wanted.to_int_clamped(@min_gain, @max_gain), @rates)
  }
}

// Moves the stage's gain by one frame, in which the source's has moved on from `from`.
fn SlowStage.follow_source(edit self, number: SourceNumber, from: GainInParts, frame: Frame) {
  to = @sources[number].gain_in_parts

  // Usually there's no changeover, which is the quicker test. A source can also be steered right
  // past a slow one in a single frame, and that ends it.
  if @gain_in_parts == from or min(from, to) <= @gain_in_parts <= max(from, to) {
    @gain_in_parts = to
  } else {
    @change_over(frame)
  }
}

// Moves the stage's gain by one frame toward its goal. On a silent frame it may only fall.
fn SlowStage.change_over(edit self, frame: Frame) {
  goal = @goal()
  if goal < @gain_in_parts or (goal > @gain_in_parts and not @is_silent(frame)) {
    @gain_in_parts = toward(@gain_in_parts, goal, @changeover_rates)
  }
}

// Counts the latest frame toward dead air, and starts the source afresh if it completes that.
fn SlowStage.watch_for_dead_air(edit self, number: SourceNumber, frame: Frame) {
  // This only saves the test for silence, since nothing would be counted.
  if @dead_air.is_off() { return }

  if @is_silent(frame) {
    is_dead_air = @dead_air.count_frame()
    if is_dead_air { @sources[number].freshen() }
  } else {
    @dead_air.restart()
  }
}
