// A plain model of the slow stage, written from README.md and NOTES.md. It shares no code with the
// real one, so that a slip can't change both.

import ../src/audio { Frame }
import ../src/settings { Settings }

const unity = 16_777_216.0

// What a frame is. A word may stay recent 1% over its time, and if that decides it, it's `either`.
pub type Kind = silence | lull | pause | program | quieter_program | either

// `heard_at` is how many frames of drop had gone by.
type Word { power: F64, heard_at: Int }

pub type Model {
  settings: Settings,
  // The energy of the first n frames, for each n.
  energies: List<Int> = [0],
  // The size of each frame's larger sample.
  peaks: List<Int> = [],
  words: List<Word> = [],
  drop_frames: Int = 0,
  average: F64 = 0.0,
  // The same, but over 1.5 s.
  steady_average: F64 = 0.0,
  averaged_frames: Int = 0,
}

pub fn Model.new(settings: Settings) -> Model { Model { settings } }

pub fn factor(db: F64) -> F64 { 10.0.pow(db / 20.0) }

fn Model.frames(self, ms: Int) -> Int { @settings.sample_rate * ms / 1000 }

fn Model.threshold(self) -> F64 { (32_767.0 * factor(@settings.silence_db)).floor() }

// Returns the mean square of the samples in the last `ms`.
fn Model.power(self, ms: Int) -> F64 {
  now = @energies.size - 1
  F64(@energies[now] - @energies[max(now - @frames(ms), 0)]) / F64(2 * @frames(ms))
}

fn Model.is_far_under(self, power: F64) -> Bool { @power(20) <= power * 0.0316 }

fn Model.is_far_under_a_word(self, max_age: Int) -> Bool {
  @words.any(word => @drop_frames - word.heard_at <= max_age and @is_far_under(word.power))
}

// Measures a frame, and learns nothing from it.
pub fn Model.overhear(edit self, frame: Frame) {
  @energies.push(@energies[@energies.size - 1] + Int(frame.left).pow(2) + Int(frame.right).pow(2))
  @peaks.push(max(Int(frame.left).abs(), Int(frame.right).abs()))
}

// Returns whether the latest frame is silent.
pub fn Model.is_silent(self, frame: Frame) -> Bool {
  F64(max(Int(frame.left).abs(), Int(frame.right).abs())) <= @threshold()
    or @power(20) <= @threshold() * @threshold()
}

pub fn Model.hear(edit self, frame: Frame) -> Kind {
  @overhear(frame)
  if @power(20) <= @threshold() * @threshold() { return :silence }

  threshold = @threshold()
  if @peaks.last_items(1 + @frames(1)).all(peak => F64(peak) <= threshold) { return :lull }

  // An older word that's no louder than this one can't matter again.
  power = min(@power(200), @power(20))
  while @words.last() is some(word) and word.power <= power { _ = @words.pop() }
  @words.push(Word { power, heard_at: @drop_frames })
  is_drop =
    @is_far_under(@steady_average) or (@settings.average_ms >= 1500 and @is_far_under(@average))
  if not is_drop { return :program }

  span = @frames(@settings.pause_ms)
  kind: Kind = if @is_far_under_a_word(span) {
    :pause
  } else if @is_far_under_a_word(span + span / 100) {
    :either
  } else {
    :quieter_program
  }

  @drop_frames += 1
  kind
}

// Returns what an average over `ms` would be if the latest frame counted toward it.
fn Model.next_average(self, average: F64, ms: Int) -> F64 {
  if @averaged_frames == 0 { return @power(20) }
  weight = min(@averaged_frames + 1, @frames(ms))
  most = 8.0 * if ms < 1500 { min(average, @steady_average) } else { average }
  average + (min(@power(20), most) - average) / F64(weight)
}

// Counts the latest frame toward the averages.
pub fn Model.count_frame(edit self) {
  @average = @next_average(@average, @settings.average_ms)
  @steady_average = @next_average(@steady_average, 1500)
  @averaged_frames += 1
}

// Returns the factor that would put the average on target, if the latest frame counted toward it.
pub fn Model.wanted(self) -> F64 {
  32_767.0 * factor(@settings.target_db) / @next_average(@average, @settings.average_ms).sqrt()
}

// Returns the gain that follows `before`, if the latest frame is part of the program.
pub fn Model.steered(self, frame: Frame, before: F64) -> F64 {
  if @is_silent(frame) { return before }

  frames_per_second = F64(@settings.sample_rate)
  allowed = unity * @wanted().clamp(factor(-@settings.max_cut_db), factor(@settings.max_boost_db))
  allowed.clamp(
    before * factor(-@settings.fall_db_per_second / frames_per_second),
    before * factor(@settings.rise_db_per_second / frames_per_second),
  )
}
