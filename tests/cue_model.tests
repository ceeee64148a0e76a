// A plain model of cues and dead air, written from README.md and NOTES.md. Each source is a model
// of its own that only hears its own turns, so nothing else that plays can reach it.

import ../src/audio { Frame }
import ../src/settings { Settings }
import ./model { Model, factor }
import ./shows { Call }

const unity = 16_777_216.0

// The model is exact, so it rounds as the real one does. It keeps gains in fractions this fine.
const fine = 1 << 30

// What happened to the gain on a frame. It's `unknown` if a word's last 1% of time decides it.
pub type Event =
  | steered
  | waited_after_cue
  | fixed
  | changed_over
  | fell_in_silence
  | waited_to_rise
  | was_passed
  | completed_dead_air
  | unknown

type Source { model: Model, gain: Int = (1 << 24) * fine }

pub type CueModel {
  settings: Settings,
  stream: Model,
  sources: List<Source>,
  on_air: Int = 0,
  // The gain of the measured item that's on the air in place of that source, if any.
  measured: Int? = none,
  is_held: Bool = false,
  frames_to_wait: Int = 0,
  silent_run: List<Frame> = [],
  is_changing_over: Bool = false,
  gain: Int = (1 << 24) * fine,
}

pub fn CueModel.new(settings: Settings) -> CueModel {
  stream = Model.new(settings)
  CueModel { settings, stream, sources: List.filled(16, Source { model: stream }) }
}

pub fn CueModel.slow_gain(self) -> Int { @gain / fine }

fn whole(number: F64) -> Int { number.to_int() else panic("not a number") }

fn CueModel.limited(self, gain: F64) -> Int {
  lowest = (unity * factor(-@settings.max_cut_db)).round()
  whole(gain.clamp(lowest, (unity * factor(@settings.max_boost_db)).round())) * fine
}

// Returns the furthest that one frame can take a gain, at a rate that's negative for a fall.
fn CueModel.reach(self, gain: Int, db_per_second: F64) -> Int {
  gain + gain / fine * whole(F64(fine) * (factor(db_per_second / F64(@settings.sample_rate)) - 1.0))
}

fn CueModel.goal(self) -> Int { @measured else @sources[@on_air].gain }

// Returns false if the call is a cue that's refused.
pub fn CueModel.cue(edit self, call: Call) -> Bool {
  match call {
    :push(_) | :flush => {}
    :hold => @is_held = true
    :measured(level_db) => {
      if not -90.0 <= level_db <= 0.0 { return false }
      @measured = @limited((unity * factor(@settings.target_db - level_db)).round())
      (@is_held, @is_changing_over) = (false, true)
    }
    :live(source) | :fresh(source) => {
      if not 0 <= source <= 15 { return false }
      if call is :live(_) and source == @on_air and @measured is none and not @is_held {
        return true
      }

      if call is :fresh(_) { @sources[source] = Source { model: Model.new(@settings) } }
      (@on_air, @measured, @is_held, @is_changing_over) = (source, none, false, true)
      @frames_to_wait = @settings.sample_rate / 5
    }
  }

  true
}

fn CueModel.steer(edit self, frame: Frame) -> Event {
  if @is_held or @measured is not none { return :fixed }
  if @frames_to_wait > 0 {
    @frames_to_wait -= 1
    @sources[@on_air].model.overhear(frame)
    return :waited_after_cue
  }

  kind = @sources[@on_air].model.hear(frame)
  if kind is :either { return :unknown }
  if kind is :silence | :lull | :pause { return :steered }
  if not @sources[@on_air].model.is_silent(frame) {
    before = @sources[@on_air].gain
    @sources[@on_air].gain = @limited(unity * @sources[@on_air].model.wanted()).clamp(
      @reach(before, -@settings.fall_db_per_second),
      @reach(before, @settings.rise_db_per_second),
    )
  }

  @sources[@on_air].model.count_frame()
  :steered
}

fn CueModel.move_gain(edit self, frame: Frame) -> Event {
  side = (@goal() - @gain).sign()
  event = @steer(frame)
  if event is :unknown { return event }

  was_passed = @is_changing_over and side != 0 and (@goal() - @gain).sign() != side
  if side == 0 or was_passed { @is_changing_over = false }
  if not @is_changing_over {
    @gain = @goal()
    return if was_passed { :was_passed } else { event }
  }

  is_silent = @stream.is_silent(frame)
  if is_silent and side > 0 { return :waited_to_rise }
  rate = @settings.changeover_db_per_second
  @gain = @goal().clamp(@reach(@gain, -rate), @reach(@gain, rate))
  if is_silent { :fell_in_silence } else { :changed_over }
}

pub fn CueModel.hear(edit self, frame: Frame) -> Event {
  @stream.overhear(frame)
  is_steered = not @is_held and @measured is none and @frames_to_wait == 0
  if is_steered and @stream.is_silent(frame) { @silent_run.push(frame) } else { @silent_run = [] }

  event = @move_gain(frame)
  if event is :unknown or @settings.dead_air_ms == 0 { return event }
  if @silent_run.size != @settings.sample_rate * @settings.dead_air_ms / 1000 { return event }

  // The new source has heard nothing but the dead air.
  var model = Model.new(@settings)
  for silent in @silent_run { model.overhear(silent) }
  @sources[@on_air] = Source { model }
  @is_changing_over = true
  :completed_dead_air
}
