import ../tests/bare_stage { BareStage, bare_rate }
import ../tests/shows { usual }

test "a program is steered to the target" {
  db = each(-32.0, -24.0, -18.0, -9.0, 0.0)
  var stage = BareStage.new(usual)
  expect (db + stage.hear(db, 10)).is_near(-18.0, 0.01)
}

test "it follows a change of level in either direction" {
  var stage = BareStage.new(usual)
  for db in [-6.0, -30.0, -12.0] { expect (db + stage.hear(db, 20)).is_near(-18.0, 0.1) }
}

test "the gain moves at the rates that were set" {
  var rising = BareStage.new(usual), falling = BareStage.new(usual)
  expect rising.hear(-32.0, 2).is_near(6.0, 0.05)
  expect falling.hear(0.0, 2).is_near(-12.0, 0.05)
}

test "the gain stops at its limits" {
  var stage = BareStage.new(Settings { ..usual, max_boost_db: 4.0, max_cut_db: 7.0 })
  expect stage.hear(-40.0, 10).is_near(4.0, 0.001)
  expect stage.hear(0.0, 10).is_near(-7.0, 0.001)
}

test "silence stops a rising gain at once" {
  var stage = BareStage.new(usual)
  before = stage.hear(-32.0, 1)
  expect before > 2.0
  expect stage.hear(each(-200.0, -50.0), 10) == before
}

test "hiss isn't boosted, though its peaks are over the threshold" {
  var stage = BareStage.new(usual)
  for i in 0..10 * bare_rate {
    expect stage.step(Frame { left: if i % 10 == 0 { 300 } else { 50 }, right: -50 }) == unity
  }
}

test "a program comes back from silence at the level where it left off" {
  var stage = BareStage.new(usual)
  before = stage.hear(-24.0, 10)
  _ = stage.hear(-60.0, 30)
  expect stage.hear(-24.0, 1).is_near(before, 0.1)
}

test "noise that's over the threshold isn't pumped up, in any number of pauses" {
  var stage = BareStage.new(usual)
  before = stage.hear(-24.0, 10)
  for _ in 0..5 {
    expect stage.hear(-42.0, 4).is_near(before, 0.1)
    expect stage.hear(-24.0, 2).is_near(before, 0.1)
  }
}

test "a drop that outlasts a pause is a quieter program, and is brought up" {
  var stage = BareStage.new(usual)
  _ = stage.hear(-10.0, 10)
  expect stage.hear(-30.0, 4).is_near(-8.0, 0.1)
  expect stage.hear(-30.0, 1) > -6.0
  expect stage.hear(-30.0, 15).is_near(12.0, 0.1)
}

test "a pause holds the gain while a quieter program is still being brought up" {
  var stage = BareStage.new(usual)
  _ = stage.hear(-9.0, 10)
  before = stage.hear(-30.0, each(3, 5))
  expect stage.hear(-46.0, 3).is_near(before, 0.1)
}

test "the sound between quiet words is a pause only if it's 15 dB under their loudest 200 ms" {
  (loud_ms, between_db, is_pause) =
    each((300, -34.0, false), (300, -36.0, true), (50, -40.0, false), (50, -42.0, true))

  var stage = BareStage.new(usual)
  _ = stage.hear(-9.0, 10)
  _ = stage.hear(between_db, 3)
  before = stage.hear_ms(-20.0, loud_ms)
  rise = stage.hear(between_db, 3) - before
  expect rise.is_near(if is_pause { 0.0 } else { 5.7 }, 0.2)
}

test "a sentence that trails off still gets a whole pause" {
  var stage = BareStage.new(usual)
  _ = stage.hear(-24.0, 10)
  before = stage.hear(-30.0, 1)
  expect stage.hear(-42.0, 4).is_near(before, 0.1)
}

test "one word after a slightly overlong pause earns a whole new pause" {
  var stage = BareStage.new(usual)
  _ = stage.hear(-24.0, 10)
  _ = stage.hear(-45.0, 5)
  before = stage.hear_ms(-24.0, 300)
  expect stage.hear(-45.0, 4).is_near(before, 0.1)
}

test "pauses can be turned off" {
  var stage = BareStage.new(Settings { ..usual, pause_ms: 0 })
  _ = stage.hear(-10.0, 10)
  expect stage.hear(-30.0, 1) > -6.0
}

test "the gain is back within 1 dB a second after a knock of 50 ms" {
  var stage = BareStage.new(usual)
  before = stage.hear(-30.0, 10)
  for _ in 0..bare_rate / 20 { _ = stage.step(Frame { left: 32_767, right: 32_767 }) }
  for _ in 0..3 { expect stage.hear(-30.0, 1).is_near(before, 1.0) }
}

// A knock, and how long the guest talks after it, on top of 1 s and eight times its length.
type Knock {
  db_under_full_scale: Int where 0 <= it <= 20,
  ms: Int where 1 <= it <= 300,
  extra_talk_ms: Int where 0 <= it <= 3000,
}

type GuestDb = Int where -33 <= it <= -18

// Drawn numbers lean toward 0, so this counts up from 1 ms in steps of a tenth of a decade.
type ShortAverage = Int where 0 <= it <= 31

test "knocks leave a guest no lower with a short average than with the default one" (
  step: ShortAverage,
  guest_db: GuestDb,
  first: Knock,
  others: List<Knock>,
) {
  average_ms = 10.0.pow(F64(step) / 10.0).round().to_int() else panic("not a number")
  var short = BareStage.new(Settings { ..usual, average_ms }), steady = BareStage.new(usual)
  db = F64(guest_db)
  expect short.hear(db, 10).is_near(steady.hear(db, 10), 0.01)

  // The same knocks come again and again, so that a small loss adds up.
  knocks = [first] + others
  for turn in 0..20 {
    knock = knocks[turn % knocks.size]
    _ = short.hear_ms(F64(-knock.db_under_full_scale), knock.ms)
    _ = steady.hear_ms(F64(-knock.db_under_full_scale), knock.ms)
    talk_ms = 1000 + 8 * knock.ms + knock.extra_talk_ms
    expect short.hear_ms(db, talk_ms) >= steady.hear_ms(db, talk_ms) - 0.1
  }
}

test "a program that turns loud and stays loud is turned down at the full rate" {
  var stage = BareStage.new(usual)
  before = stage.hear(-30.0, 10)
  expect stage.hear(-3.0, 2).is_near(before - 12.0, 0.1)
}

type Gap = silent | noisy

// A stressed syllable, and then words that each follow a short gap.
type Phrase {
  stress_ms: Int where 20 <= it <= 300,
  // How far the stressed syllable is over the words.
  stress_db: Int where 0 <= it <= 14,
  words: Int where 1 <= it <= 5,
  gap_ms: Int where 0 <= it <= 80,
  gap: Gap,
}

const plain_word_ms = 300

fn Phrase.ms(self) -> Int { @stress_ms + @words * (@gap_ms + plain_word_ms) }

// Plays a phrase whose RMS level is `db`, and returns the gain that it ends on, in decibels.
fn hear_phrase(edit stage: BareStage, db: F64, phrase: Phrase) -> F64 {
  stress_energy = F64(phrase.stress_ms) * 10.0.pow(F64(phrase.stress_db) / 10.0)
  mean_power = (stress_energy + F64(phrase.words * plain_word_ms)) / F64(phrase.ms())
  word_db = db - 10.0 * mean_power.log10()

  var gain = stage.hear_ms(word_db + F64(phrase.stress_db), phrase.stress_ms)
  for _ in 0..phrase.words {
    _ = stage.hear_ms(if phrase.gap is :silent { -60.0 } else { db - 17.0 }, phrase.gap_ms)
    gain = stage.hear_ms(word_db, plain_word_ms)
  }

  gain
}

// A program that's loud enough for a guest at -30 dBFS to be taken for a pause at first.
type Song { db: Int where -14 <= it <= 0, pause_ms: Int where 0 <= it <= 8000 }

fn Song.heard(self) -> BareStage {
  var stage = BareStage.new(Settings { ..usual, pause_ms: @pause_ms })
  _ = stage.hear(F64(@db), 10)
  stage
}

test "speech is brought up about as promptly as a steady sound" (song: Song, phrase: Phrase) {
  // A gain of 9 dB is within 3 dB of what's needed.
  var steady = song.heard(), steady_ms = 100
  while steady.hear_ms(-30.0, 100) < 9.0 { steady_ms += 100 }

  // The gaps aren't counted against the speech, since they may hold the gain.
  var stage = song.heard(), gain = stage.gain_db(), spoken_ms = 0
  while gain < 9.0 {
    expect spoken_ms <= steady_ms + 1500
    before = gain
    gain = hear_phrase(edit stage, -30.0, phrase)
    expect gain - before <= 3.001 * F64(phrase.ms()) / 1000.0
    spoken_ms += phrase.ms() - phrase.words * phrase.gap_ms
  }

  for _ in 0..10 {
    expect hear_phrase(edit stage, -30.0, phrase).is_near(12.0, 3.0)
  }
}

// A pause in a program at -24 dBFS, and the word that ends it.
type Hesitation {
  noise_db: Int where -55 <= it <= -40,
  pause_ms: Int where 0 <= it <= 4000,
  word_ms: Int where 200 <= it <= 600,
}

test "a word at the usual level earns a whole new pause" (hesitations: List<Hesitation>) {
  var stage = BareStage.new(usual)
  before = stage.hear(-24.0, 10)
  for next in hesitations {
    expect stage.hear_ms(F64(next.noise_db), next.pause_ms).is_near(before, 0.5)
    expect stage.hear_ms(-24.0, next.word_ms).is_near(before, 0.5)
  }
}

type TalkMs = Int where 200 <= it <= 20_000

test "a pause holds the gain, however soon after a drop it comes" (song: Song, talk_ms: TalkMs) {
  var stage = song.heard()
  before = stage.hear_ms(-30.0, talk_ms)
  expect stage.hear_ms(-46.0, song.pause_ms).is_near(before, 0.1)
}
