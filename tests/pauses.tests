// Pauses, which hold the slow gain, and how they're told from a quieter program.

import ../src/audio { Frame }
import ../src/settings { Settings }
import ./bare_stage { BareStage, Song }
import ./drawn { Dials }
import ./shows {
  broadcast, db_at, level, looped, second, song, sound, square, stays_exactly_at, stays_near, usual,
}

test "a pause between two songs holds the gain" {
  out = level(usual, song() + square(3000, 260) + song())
  expect stays_near(out, 10_000, 23_000, -9.0, 0.5)
}

test "a pause holds the gain for the time that was set, and no longer" {
  pause_ms = each(500, 6000)
  out = level(Settings { ..usual, pause_ms }, square(5000, 4125) + square(7000, 260))
  held_db = db_at(out, 5020)
  expect db_at(out, 5000 + pause_ms) == held_db
  expect db_at(out, 5030 + pause_ms * 101 / 100) > held_db
}

test "pauses can be turned off" {
  var stage = BareStage.new(Settings { ..usual, pause_ms: 0 })
  _ = stage.hear(-10.0, 10)
  expect stage.hear(-30.0, 1) > -6.0
}

test "noise that's over the threshold isn't pumped up, in any number of pauses" {
  var stage = BareStage.new(usual)
  before = stage.hear(-24.0, 10)
  for _ in 0..5 {
    expect stage.hear(-42.0, 4).is_near(before, 0.1)
    expect stage.hear(-24.0, 2).is_near(before, 0.1)
  }
}

test "pauses hold the gain with only one word between them" {
  pauses = looped(square(3000, 260) + square(300, 2067), 33)
  out = level(usual, square(10_000, 2067) + pauses)
  expect stays_near(out, 10_000, 43_000, 6.0, 0.5)
}

test "a sentence that trails off still gets a whole pause" {
  var stage = BareStage.new(usual)
  _ = stage.hear(-24.0, 10)
  before = stage.hear(-30.0, 1)
  expect stage.hear(-42.0, 4).is_near(before, 0.1)
}

test "one word after a slightly overlong pause earns a whole new pause" {
  var stage = BareStage.new(usual)
  _ = stage.hear(-24.0, 10)
  _ = stage.hear(-45.0, 5)
  before = stage.hear_ms(-24.0, 300)
  expect stage.hear(-45.0, 4).is_near(before, 0.1)
}

// A pause in a program at -24 dBFS, and the word that ends it.
type Hesitation {
  noise_db: Int where -55 <= it <= -40,
  pause_ms: Int where 0 <= it <= 4000,
  word_ms: Int where 200 <= it <= 600,
}

test "a word at the usual level earns a whole new pause" (hesitations: List<Hesitation>) {
  var stage = BareStage.new(usual)
  before = stage.hear(-24.0, 10)
  for next in hesitations {
    expect stage.hear_ms(F64(next.noise_db), next.pause_ms).is_near(before, 0.5)
    expect stage.hear_ms(-24.0, next.word_ms).is_near(before, 0.5)
  }
}

test "a pause holds the gain while a quieter program is still being brought up" {
  var stage = BareStage.new(usual)
  _ = stage.hear(-9.0, 10)
  before = stage.hear(-30.0, each(3, 5))
  expect stage.hear(-46.0, 3).is_near(before, 0.1)
}

type TalkMs = Int where 200 <= it <= 20_000

test "a pause holds the gain, however soon after a drop it comes" (song: Song, talk_ms: TalkMs) {
  var stage = song.heard()
  before = stage.hear_ms(-30.0, talk_ms)
  expect stage.hear_ms(-46.0, song.pause_ms).is_near(before, 0.1)
}

test "the sound between quiet words is a pause only if it's 15 dB under their loudest 200 ms" {
  (loud_ms, between_db, is_pause) =
    each((300, -34.0, false), (300, -36.0, true), (50, -40.0, false), (50, -42.0, true))

  var stage = BareStage.new(usual)
  _ = stage.hear(-9.0, 10)
  _ = stage.hear(between_db, 3)
  before = stage.hear_ms(-20.0, loud_ms)
  rise = stage.hear(between_db, 3) - before
  expect rise.is_near(if is_pause { 0.0 } else { 5.7 }, 0.2)
}

test "a long average makes a pause of a drop that the default one follows" {
  calls = [sound(10_000, 11_600), sound(6000, 4125), sound(3000, 1200)]
  held = broadcast(Settings { ..usual, average_ms: 10_000 }, calls)
  expect stays_exactly_at(held, 16_050, 19_000, -6.8)

  steered = broadcast(usual, calls)
  expect db_at(steered, 16_000).is_near(-0.5, 0.1) and db_at(steered, 19_000).is_near(6.45, 0.1)
}

test "the gain rises against a fade that has no cue, and stays up in the pause after it" {
  sizes: List<i16> = [8200, 5800, 4125, 2900, 2067, 1460]
  calls = [sound(10_000, 11_600)] + sizes.map(size => sound(2000, size)) + [sound(3000, 130)]
  out = broadcast(usual, calls)
  expect db_at(out, 10_000).is_near(-9.0, 0.1) and db_at(out, 22_000).is_near(7.15, 0.1)
  expect stays_exactly_at(out, 22_050, 25_000, 7.15)
}

// The program dies away to the level of the noise that follows it, as a word does in a room.
fn dying_away(ms: Size, from: i16, to: i16) -> List<Frame> {
  wave = square(ms, 1)
  List.filled_by(wave.size, i => {
    size = F64(from) * (F64(to) / F64(from)).pow(F64(i) / F64(wave.size))
    sample = wave[i].left * i16(size.round().to_int() else panic("not a number"))
    Frame { left: sample, right: sample }
  })
}

test "a pause holds the gain with a short average" {
  (average_ms, dying_ms) = each((5, 0), (100, 150), (200, 400))
  show = square(5000, 4125) + dying_away(dying_ms, 4125, 412) + square(3500, 412)
  out = level(Settings { ..usual, average_ms }, show)
  expect db_at(out, 8500 + dying_ms) == db_at(out, 5020 + dying_ms)
}

test "a short average holds the gain in the pause that a word dies away into" {
  sizes: List<i16> = [1460, 1030, 730, 520, 370]
  calls = [sound(10_000, 2067)] + sizes.map(size => sound(100, size)) + [sound(3000, 260)]
  out = broadcast(Settings { ..usual, average_ms: each(10, 100) }, calls)
  expect stays_exactly_at(out, 10_550, 13_500, db_at(out, 10_550))
}

test "a short average only holds in a pause once the 1.5 s average has caught up with a rise" {
  (loud_ms, is_held) = each((2000, false), (3000, true))
  calls = [sound(10_000, 1040), sound(loud_ms, 11_600), sound(3000, 1830)]
  out = broadcast(Settings { ..usual, average_ms: 100 }, calls)
  expect (db_at(out, 13_000 + loud_ms) == db_at(out, 10_050 + loud_ms)) == is_held
}

test "with the shortest average and the fastest rise, the gain is up before a pause is recognized" {
  settings = Settings { ..usual, average_ms: 1, rise_db_per_second: 1000.0 }
  out = level(settings, square(10_000, 4125) + square(3000, 260))
  expect db_at(out, 10_020).is_near(9.4, 0.1)
  expect db_at(out, 13_000) == db_at(out, 10_020)
}

type AverageMs = Int where 1 <= it <= 60_000
type PauseMs = Int where 21 <= it <= 6000

// The noise is from 16 dB to 60 dB under the program.
type Scene { program: Int where 1000 <= it <= 32_767, noise_divisor: Int where 64 <= it <= 10_000 }

test "noise in a pause is never turned up, once the meter has caught up" (
  dials: Dials,
  average_ms: AverageMs,
  pause_ms: PauseMs,
  scene: Scene,
) {
  settings = Settings { ..dials.settings(), sample_rate: second, average_ms, pause_ms }
  noise = i16(scene.program * 10 / scene.noise_divisor)
  out = level(settings, square(1000, i16(scene.program)) + square(pause_ms, noise))
  during = out.gains[1020 * second / 1000..]
  expect during.all(gain => gain.slow == during[0].slow)
}

// The last word takes a while to die away, into noise that's from 18 dB to 60 dB under it.
type Ending {
  program: Int where 1000 <= it <= 32_767,
  dying_ms: Int where 0 <= it <= 400,
  noise_divisor: Int where 8 <= it <= 1000,
  noise_ms: Int where 21 <= it <= 3600,
}

test "nor is noise that the last word dies away into" (dials: Dials, ending: Ending) {
  pause_ms = ending.dying_ms + ending.noise_ms
  settings = Settings { ..dials.settings(), sample_rate: second, pause_ms }
  (program, noise) = (i16(ending.program), i16(ending.program / ending.noise_divisor))
  talk = square(1000, program) + dying_away(ending.dying_ms, program, noise)
  out = level(settings, talk + square(ending.noise_ms, noise))
  during = out.gains[talk.size + 20 * second / 1000..]
  expect during.all(gain => gain.slow == during[0].slow)
}
