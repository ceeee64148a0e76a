// A live source, such as a host's microphone or a caller's line.

import ./audio { Gain, unity }
import ./average { Average }
import ./gain_rates { GainInParts, Rates, parts, toward }
import ./meter { max_power }
import ./pause { PauseDetector, is_far_under }
import ./recent_peak { Reading, have_aged }
import ./settings { Settings }

// A short average follows a word down as it dies away, so the pause after it is never far under
// that. It also follows a knock up, so the program after it is. One of this length does neither, so
// it judges pauses and bursts for any that's shorter.
const steady_average_ms = 1500

// What's been learned about a live program, and the gain that it's been steered to.
pub type Source {
  pub readonly power: Average,
  steady_power: Average,
  pause: PauseDetector,
  pub readonly gain_in_parts: GainInParts = unity * parts,
}

pub fn Source.new(settings: Settings) -> Source {
  require settings.problem() is none

  Source {
    power: Average.new(settings.frames_in(settings.average_ms)),
    steady_power: Average.new(settings.frames_in(steady_average_ms)),
    pause: PauseDetector.new(settings.frames_in(settings.pause_ms)),
  }
}

// Makes it as it was when it was new, without allocating.
pub fn Source.freshen(edit self) {
  @power.clear()
  @steady_power.clear()
  @pause.clear()
  @gain_in_parts = unity * parts
}

// Learns from a frame, and returns whether it's part of the program and not a pause. The powers are
// those of the last 20 ms and the last 200. The frame is in no lull, and its 20 ms level is over
// the silence threshold, though its own samples may not be.
pub fn Source.learn(edit self, power: F64, word_power: F64) -> Bool {
  proved require 0.0 <= power <= max_power, word_power >= 0.0

  // However far a knock has taken a short average, that can't make the program pass for a pause.
  claim if @power.span < @steady_power.span and not is_far_under(power, (old @steady_power).value) {
    result
  }

  (own, steady) = (@power.value, @steady_power.value)

  // A pause stays out of the averages, or the gain would rise once the program was back. The two
  // cases are separate branches for speed, since choosing a value would delay each frame's average.
  if @power.span < @steady_power.span {
    if @pause.step(power, word_power, steady) { return false }

    // A burst is limited by the lower of the two. By its own value alone, a short average would
    // climb a whole knock, 9 dB at a time. By the steady one alone, it could leap from far below.
    @power.add(power, min(own, steady))
  } else {
    if @pause.step(power, word_power, max(own, steady)) { return false }
    @power.add(power, own)
  }

  @steady_power.add(power, steady)
  true
}

// Moves the gain by one frame toward `wanted`.
pub fn Source.steer(edit self, wanted: Gain, rates: Rates) {
  @gain_in_parts = toward(@gain_in_parts, wanted * parts, rates)
}

pub spec fn Source.is_new(self) -> Bool {
  @gain_in_parts == unity * parts
    and @power.is_clear()
    and @steady_power.is_clear()
    and @pause.loudest_word.is_clear()
}

pub spec fn Source.follows(self, settings: Settings) -> Bool {
  @power.span == settings.sample_rate * settings.average_ms / 1000
    and @steady_power.span == settings.sample_rate * 1500 / 1000
    and @pause.loudest_word.span == settings.sample_rate * settings.pause_ms / 1000
}

// There's a word for each frame that's in no lull, and whose last 20 ms weren't silent. Its power
// is that of the last 200 ms or the last 20, whichever is less. Its age counts such frames that
// were far under the average, from then on.
spec fn Source.words(self) -> [Reading] { @pause.loudest_word.readings }

// Says that the source has come from `was` by the rules, on a frame that it could learn from. The
// powers are those of the last 20 ms and the last 200.
pub spec fn Source.has_learned(self, was: Source, power: F64, word_power: F64) -> Bool {
  usual = if was.power.span < was.steady_power.span {
    was.steady_power.value
  } else {
    max(was.power.value, was.steady_power.value)
  }

  latest = Reading { power: min(word_power, power), age: 0, slots_ago: 0 }

  // No word is missed, and words age only during a drop. A pause, as README.md defines one, moves
  // neither the gain nor the averages.
  have_aged(was.words() + [latest], @words(), if is_far_under(power, usual) { 1 } else { 0 })
    and every word in was.words() {
      if word.age <= was.pause.loudest_word.span
          and is_far_under(power, word.power)
          and is_far_under(power, usual) {
        identical(self, Source { ..was, pause: @pause })
      }
    }
}
