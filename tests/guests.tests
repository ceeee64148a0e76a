// A quiet guest who follows a loud song is taken for a pause at first, and is then brought up.

import ../src/audio { Frame }
import ./bare_stage { BareStage, Song }
import ./shows { Broadcast, db_at, level, looped, second, song, square, stays_near, usual }

test "a drop that outlasts a pause is a quieter program, and is brought up" {
  var stage = BareStage.new(usual)
  _ = stage.hear(-10.0, 10)
  expect stage.hear(-30.0, 4).is_near(-8.0, 0.1)
  expect stage.hear(-30.0, 1) > -6.0
  expect stage.hear(-30.0, 15).is_near(12.0, 0.1)
}

// Each talks at about -30 dBFS.
type Guest = stressed | with_silent_gaps | with_noisy_gaps | sharply_stressed

fn Guest.talk(self, seconds: Size) -> List<Frame> {
  phrase = match self {
    :stressed => square(100, 2600) + square(1900, 900)
    :with_silent_gaps => phrase_with_gaps(30)
    :with_noisy_gaps => phrase_with_gaps(160)
    :sharply_stressed => square(50, 3600) + square(950, 700)
  }

  looped(phrase, seconds)
}

fn phrase_with_gaps(gap_size: i16) -> List<Frame> {
  var phrase = square(100, 2600)
  for _ in 0..5 { phrase += square(80, gap_size) + square(300, 1000) }
  phrase
}

// Returns whether the 2 s from `start`, in seconds, are within 3 dB of the target.
fn is_on_target(out: Broadcast, start: Size) -> Bool {
  frames = out.frames[start * second..(start + 2) * second]
  rms = (F64(frames.sum(frame => Int(frame.left).pow(2))) / F64(frames.size)).sqrt()
  (20.0 * (rms / 32_767.0).log10()).is_near(-18.0, 3.0)
}

test "a quiet guest is on target 16 s after a loud song" {
  out = level(usual, song() + each(Guest.all).talk(60))
  for start in 26..=68 { expect is_on_target(out, start) }
}

test "a steady quiet sound after a song is held for a pause, and is on target after 16 s" {
  out = level(usual, song() + square(60_000, 1040))
  expect stays_near(out, 10_000, 14_000, -9.0, 0.5)
  for start in 26..=68 { expect is_on_target(out, start) }
}

test "silence stops a guest's rise, which goes on afterward" {
  guest = Guest.stressed
  show = song() + guest.talk(6) + square(10_000, 30) + guest.talk(16)
  out = level(usual, show)
  before = out.gains[16 * second - 1].slow
  expect out.gains[16 * second..26 * second].all(gain => gain.slow == before)
  expect is_on_target(out, 40)
}

test "sharp stresses can leave a guest behind a steady sound of the same level" {
  stressed = level(usual, song() + looped(square(50, 7000) + square(450, 700), 8))
  steady = level(usual, song() + square(8000, 2311))
  expect db_at(stressed, 18_000).is_near(0.5, 0.1)
  expect db_at(steady, 18_000).is_near(4.55, 0.1)
}

type Gap = silent | noisy

// A stressed syllable, and then words that each follow a short gap.
type Phrase {
  stress_ms: Int where 20 <= it <= 300,
  // How far the stressed syllable is over the words.
  stress_db: Int where 0 <= it <= 14,
  words: Int where 1 <= it <= 5,
  gap_ms: Int where 0 <= it <= 80,
  gap: Gap,
}

const plain_word_ms = 300

fn Phrase.ms(self) -> Int { @stress_ms + @words * (@gap_ms + plain_word_ms) }

// Plays a phrase whose RMS level is `db`, and returns the gain that it ends on, in decibels.
fn hear_phrase(edit stage: BareStage, db: F64, phrase: Phrase) -> F64 {
  stress_energy = F64(phrase.stress_ms) * 10.0.pow(F64(phrase.stress_db) / 10.0)
  mean_power = (stress_energy + F64(phrase.words * plain_word_ms)) / F64(phrase.ms())
  word_db = db - 10.0 * mean_power.log10()

  var gain = stage.hear_ms(word_db + F64(phrase.stress_db), phrase.stress_ms)
  for _ in 0..phrase.words {
    _ = stage.hear_ms(if phrase.gap is :silent { -60.0 } else { db - 17.0 }, phrase.gap_ms)
    gain = stage.hear_ms(word_db, plain_word_ms)
  }

  gain
}

test "speech is brought up about as promptly as a steady sound" (song: Song, phrase: Phrase) {
  // A gain of 9 dB is within 3 dB of what's needed.
  var steady = song.heard(), steady_ms = 100
  while steady.hear_ms(-30.0, 100) < 9.0 { steady_ms += 100 }

  // The gaps aren't counted against the speech, since they may hold the gain.
  var stage = song.heard(), gain = stage.gain_db(), spoken_ms = 0
  while gain < 9.0 {
    expect spoken_ms <= steady_ms + 1500
    before = gain
    gain = hear_phrase(edit stage, -30.0, phrase)
    expect gain - before <= 3.001 * F64(phrase.ms()) / 1000.0
    spoken_ms += phrase.ms() - phrase.words * phrase.gap_ms
  }

  for _ in 0..10 {
    expect hear_phrase(edit stage, -30.0, phrase).is_near(12.0, 3.0)
  }
}
