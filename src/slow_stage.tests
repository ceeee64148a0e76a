import ../tests/bare_stage { BareStage, Song, bare_rate }
import ../tests/shows { usual }

test "a program is steered to the target" {
  db = each(-32.0, -24.0, -18.0, -9.0, 0.0)
  var stage = BareStage.new(usual)
  expect (db + stage.hear(db, 10)).is_near(-18.0, 0.01)
}

test "it follows a change of level in either direction" {
  var stage = BareStage.new(usual)
  for db in [-6.0, -30.0, -12.0] { expect (db + stage.hear(db, 20)).is_near(-18.0, 0.1) }
}

test "the gain moves at the rates that were set" {
  var rising = BareStage.new(usual), falling = BareStage.new(usual)
  expect rising.hear(-32.0, 2).is_near(6.0, 0.05)
  expect falling.hear(0.0, 2).is_near(-12.0, 0.05)
}

test "the gain stops at its limits" {
  var stage = BareStage.new(Settings { ..usual, max_boost_db: 4.0, max_cut_db: 7.0 })
  expect stage.hear(-40.0, 10).is_near(4.0, 0.001)
  expect stage.hear(0.0, 10).is_near(-7.0, 0.001)
}

test "silence stops a rising gain at once" {
  var stage = BareStage.new(usual)
  before = stage.hear(-32.0, 1)
  expect before > 2.0
  expect stage.hear(each(-200.0, -50.0), 10) == before
}

test "hiss isn't boosted, though its peaks are over the threshold" {
  var stage = BareStage.new(usual)
  for i in 0..10 * bare_rate {
    expect stage.step(Frame { left: if i % 10 == 0 { 300 } else { 50 }, right: -50 }) == unity
  }
}

test "a program comes back from silence at the level where it left off" {
  var stage = BareStage.new(usual)
  before = stage.hear(-24.0, 10)
  _ = stage.hear(-60.0, 30)
  expect stage.hear(-24.0, 1).is_near(before, 0.1)
}

test "noise that's over the threshold isn't pumped up, in any number of pauses" {
  var stage = BareStage.new(usual)
  before = stage.hear(-24.0, 10)
  for _ in 0..5 {
    expect stage.hear(-42.0, 4).is_near(before, 0.1)
    expect stage.hear(-24.0, 2).is_near(before, 0.1)
  }
}

test "a pause holds the gain while a quieter program is still being brought up" {
  var stage = BareStage.new(usual)
  _ = stage.hear(-9.0, 10)
  before = stage.hear(-30.0, each(3, 5))
  expect stage.hear(-46.0, 3).is_near(before, 0.1)
}

test "the sound between quiet words is a pause only if it's 15 dB under their loudest 200 ms" {
  (loud_ms, between_db, is_pause) =
    each((300, -34.0, false), (300, -36.0, true), (50, -40.0, false), (50, -42.0, true))

  var stage = BareStage.new(usual)
  _ = stage.hear(-9.0, 10)
  _ = stage.hear(between_db, 3)
  before = stage.hear_ms(-20.0, loud_ms)
  rise = stage.hear(between_db, 3) - before
  expect rise.is_near(if is_pause { 0.0 } else { 5.7 }, 0.2)
}

test "a sentence that trails off still gets a whole pause" {
  var stage = BareStage.new(usual)
  _ = stage.hear(-24.0, 10)
  before = stage.hear(-30.0, 1)
  expect stage.hear(-42.0, 4).is_near(before, 0.1)
}

test "one word after a slightly overlong pause earns a whole new pause" {
  var stage = BareStage.new(usual)
  _ = stage.hear(-24.0, 10)
  _ = stage.hear(-45.0, 5)
  before = stage.hear_ms(-24.0, 300)
  expect stage.hear(-45.0, 4).is_near(before, 0.1)
}

test "pauses can be turned off" {
  var stage = BareStage.new(Settings { ..usual, pause_ms: 0 })
  _ = stage.hear(-10.0, 10)
  expect stage.hear(-30.0, 1) > -6.0
}

test "the gain is back within 1 dB a second after a knock of 50 ms" {
  var stage = BareStage.new(usual)
  before = stage.hear(-30.0, 10)
  for _ in 0..bare_rate / 20 { _ = stage.step(Frame { left: 32_767, right: 32_767 }) }
  for _ in 0..3 { expect stage.hear(-30.0, 1).is_near(before, 1.0) }
}

// A knock, and how long the guest talks after it, on top of 1 s and eight times its length.
type Knock {
  db_under_full_scale: Int where 0 <= it <= 20,
  ms: Int where 1 <= it <= 300,
  extra_talk_ms: Int where 0 <= it <= 3000,
}

type GuestDb = Int where -33 <= it <= -18

// Drawn numbers lean toward 0, so this counts up from 1 ms in steps of a tenth of a decade.
type ShortAverage = Int where 0 <= it <= 31

test "knocks leave a guest no lower with a short average than with the default one" (
  step: ShortAverage,
  guest_db: GuestDb,
  first: Knock,
  others: List<Knock>,
) {
  average_ms = 10.0.pow(F64(step) / 10.0).round().to_int() else panic("not a number")
  var short = BareStage.new(Settings { ..usual, average_ms }), steady = BareStage.new(usual)
  db = F64(guest_db)
  expect short.hear(db, 10).is_near(steady.hear(db, 10), 0.01)

  // The same knocks come again and again, so that a small loss adds up.
  knocks = [first] + others
  for turn in 0..20 {
    knock = knocks[turn % knocks.size]
    _ = short.hear_ms(F64(-knock.db_under_full_scale), knock.ms)
    _ = steady.hear_ms(F64(-knock.db_under_full_scale), knock.ms)
    talk_ms = 1000 + 8 * knock.ms + knock.extra_talk_ms
    expect short.hear_ms(db, talk_ms) >= steady.hear_ms(db, talk_ms) - 0.1
  }
}

test "a program that turns loud and stays loud is turned down at the full rate" {
  var stage = BareStage.new(usual)
  before = stage.hear(-30.0, 10)
  expect stage.hear(-3.0, 2).is_near(before - 12.0, 0.1)
}

// A pause in a program at -24 dBFS, and the word that ends it.
type Hesitation {
  noise_db: Int where -55 <= it <= -40,
  pause_ms: Int where 0 <= it <= 4000,
  word_ms: Int where 200 <= it <= 600,
}

test "a word at the usual level earns a whole new pause" (hesitations: List<Hesitation>) {
  var stage = BareStage.new(usual)
  before = stage.hear(-24.0, 10)
  for next in hesitations {
    expect stage.hear_ms(F64(next.noise_db), next.pause_ms).is_near(before, 0.5)
    expect stage.hear_ms(-24.0, next.word_ms).is_near(before, 0.5)
  }
}

type TalkMs = Int where 200 <= it <= 20_000

test "a pause holds the gain, however soon after a drop it comes" (song: Song, talk_ms: TalkMs) {
  var stage = song.heard()
  before = stage.hear_ms(-30.0, talk_ms)
  expect stage.hear_ms(-46.0, song.pause_ms).is_near(before, 0.1)
}
