// Knocks on the microphone, which the slow gain dips for and comes back from.

import ../src/audio { Frame }
import ../src/settings { Settings }
import ./bare_stage { BareStage, bare_rate }
import ./shows { Call, broadcast, db_at, decibels, second, sound, usual }

test "the gain is back within 1 dB a second after a knock of 50 ms" {
  var stage = BareStage.new(usual)
  before = stage.hear(-30.0, 10)
  for _ in 0..bare_rate / 20 { _ = stage.step(Frame { left: 32_767, right: 32_767 }) }
  for _ in 0..3 { expect stage.hear(-30.0, 1).is_near(before, 1.0) }
}

// A guest who needs +12 dB talks for 10 s, and then knocks the microphone `count` times.
fn knocking_guest(count: Size, knock_ms: Size, every_ms: Size) -> List<Call> {
  var calls: List<Call> = [sound(10_000, 1040)]
  for _ in 0..count {
    calls += [sound(knock_ms, 30_000), sound(every_ms - knock_ms, 1040)]
  }

  calls
}

// The knocks come every 2 s for 2 minutes.
fn expect_guest_comes_back(average_ms: Int, knock_ms: Size, margin_db: F64) {
  out = broadcast(Settings { ..usual, average_ms }, knocking_guest(60, knock_ms, 2000))
  for ms in 10_000..=130_000 by 2000 { expect db_at(out, ms).is_near(12.0, margin_db) }
}

test "a guest comes back after each knock of 50 ms" {
  expect_guest_comes_back(each(1, 10, 50, 100, 150, 1500, 60_000), 50, 1.5)
}

test "a guest comes back after each knock of 100 ms" {
  expect_guest_comes_back(each(10, 100, 200, 1500), 100, 3.0)
}

test "long or frequent knocks are a loud program" {
  (average_ms, knock_ms, every_ms, db) = each(
    (1500, 100, 1000, 1.6),
    (1500, 50, 500, -15.4),
    (100, 50, 500, -16.0),
    (100, 500, 4000, -17.1),
  )

  out = broadcast(Settings { ..usual, average_ms }, knocking_guest(100, knock_ms, every_ms))
  expect db_at(out, 10_000 + 100 * every_ms).is_near(db, 0.1)
}

// Plays `opening`, a loud knock of 100 ms, and 10 s of a guest who needs no gain.
fn lowest_db_after_knock(settings: Settings, opening: [Call]) -> F64 {
  out = broadcast(settings, opening + [sound(100, 32_767), sound(10_000, 4125)])
  decibels(out.gains.map(gain => gain.slow).min() else panic("no gains"))
}

test "a knock ducks what follows, and further if the source has heard little" {
  (talk_ms, db) = each((400, -4.7), (1500, -2.1), (10_000, -2.1))
  expect lowest_db_after_knock(usual, [sound(talk_ms, 4125)]).is_near(db, 0.1)
}

test "a fresh cue makes a knock duck further, since the source has heard little again" {
  (cue, db) = each((Call.fresh(0), -4.75), (Call.live(0), -2.1))
  opening = [sound(10_000, 4125), cue, sound(600, 4125)]
  expect lowest_db_after_knock(usual, opening).is_near(db, 0.1)
}

test "a knock that opens the stream is taken for the program, so a guest comes up later" {
  (opening, ms) = each((sound(50, 32_767), 10_800), (sound(50, 1040), 3000))
  out = broadcast(usual, [opening, sound(20_000, 1040)])
  up_at = out.gains.find_where(gain => decibels(gain.slow) >= 9.0) else panic("never up")
  expect (ms - 100) * second / 1000 <= up_at <= (ms + 100) * second / 1000
  expect db_at(out, 20_050).is_near(12.0, 0.1)
}

test "a knock ducks by under 12 dB with the shortest average and the fastest fall" {
  settings = Settings { ..usual, average_ms: 1, fall_db_per_second: 1000.0 }
  expect -12.0 < lowest_db_after_knock(settings, [sound(10_000, 4125)]) < -11.0
}

// A knock, and how long the guest talks after it, on top of 1 s and eight times its length.
type Knock {
  db_under_full_scale: Int where 0 <= it <= 20,
  ms: Int where 1 <= it <= 300,
  extra_talk_ms: Int where 0 <= it <= 3000,
}

type GuestDb = Int where -33 <= it <= -18

// Drawn numbers lean toward 0, so this counts up from 1 ms in steps of a tenth of a decade.
type ShortAverage = Int where 0 <= it <= 31

test "knocks leave a guest no lower with a short average than with the default one" (
  step: ShortAverage,
  guest_db: GuestDb,
  first: Knock,
  others: List<Knock>,
) {
  average_ms = 10.0.pow(F64(step) / 10.0).round().to_int() else panic("not a number")
  var short = BareStage.new(Settings { ..usual, average_ms }), steady = BareStage.new(usual)
  db = F64(guest_db)
  expect short.hear(db, 10).is_near(steady.hear(db, 10), 0.01)

  // The same knocks come again and again, so that a small loss adds up.
  knocks = [first] + others
  for turn in 0..20 {
    knock = knocks[turn % knocks.size]
    _ = short.hear_ms(F64(-knock.db_under_full_scale), knock.ms)
    _ = steady.hear_ms(F64(-knock.db_under_full_scale), knock.ms)
    talk_ms = 1000 + 8 * knock.ms + knock.extra_talk_ms
    expect short.hear_ms(db, talk_ms) >= steady.hear_ms(db, talk_ms) - 0.1
  }
}
