import ../src/settings { Settings }
import ./shows { Call, broadcast, db_at, decibels, second, sound, usual }

// A guest who needs +12 dB talks for 10 s, and then knocks the microphone every 2 s for 2 minutes.
fn expect_guest_comes_back(average_ms: Int, knock_ms: Size, margin_db: F64) {
  var calls: List<Call> = [sound(10_000, 1040)]
  for _ in 0..60 {
    calls += [sound(knock_ms, 30_000), sound(2000 - knock_ms, 1040)]
  }

  out = broadcast(Settings { ..usual, average_ms }, calls)
  for ms in 10_000..=130_000 by 2000 { expect db_at(out, ms).is_near(12.0, margin_db) }
}

test "a guest comes back after each knock of 50 ms" {
  expect_guest_comes_back(each(1, 10, 50, 100, 150, 1500, 60_000), 50, 1.5)
}

test "a guest comes back after each knock of 100 ms" {
  expect_guest_comes_back(each(10, 100, 200, 1500), 100, 3.0)
}

test "long or frequent knocks are a loud program" {
  (average_ms, knock_ms, every_ms, db) = each(
    (1500, 100, 1000, 1.6),
    (1500, 50, 500, -15.4),
    (100, 50, 500, -16.0),
    (100, 500, 4000, -17.1),
  )

  var calls: List<Call> = [sound(10_000, 1040)]
  for _ in 0..100 {
    calls += [sound(knock_ms, 30_000), sound(every_ms - knock_ms, 1040)]
  }

  out = broadcast(Settings { ..usual, average_ms }, calls)
  expect db_at(out, 10_000 + 100 * every_ms).is_near(db, 0.1)
}

fn lowest_db_after_knock(settings: Settings, talk_ms: Size) -> F64 {
  out = broadcast(settings, [sound(talk_ms, 4125), sound(100, 32_767), sound(10_000, 4125)])
  decibels(out.gains.map(gain => gain.slow).min() else panic("no gains"))
}

test "a knock ducks what follows, and further if the source has heard little" {
  (talk_ms, db) = each((400, -4.7), (1500, -2.1), (10_000, -2.1))
  expect lowest_db_after_knock(usual, talk_ms).is_near(db, 0.1)
}

test "a fresh cue makes a knock duck further, since the source has heard little again" {
  (cue, db) = each((Call.fresh(0), -4.75), (Call.live(0), -2.1))
  calls = [sound(10_000, 4125), cue, sound(600, 4125), sound(100, 32_767), sound(10_000, 4125)]
  lowest = broadcast(usual, calls).gains.map(gain => gain.slow).min() else panic("no gains")
  expect decibels(lowest).is_near(db, 0.1)
}

test "a knock that opens the stream is taken for the program, so a guest comes up later" {
  (opening, ms) = each((sound(50, 32_767), 10_800), (sound(50, 1040), 3000))
  out = broadcast(usual, [opening, sound(20_000, 1040)])
  up_at = out.gains.find_where(gain => decibels(gain.slow) >= 9.0) else panic("never up")
  expect (ms - 100) * second / 1000 <= up_at <= (ms + 100) * second / 1000
  expect db_at(out, 20_050).is_near(12.0, 0.1)
}

test "a knock ducks by under 12 dB with the shortest average and the fastest fall" {
  settings = Settings { ..usual, average_ms: 1, fall_db_per_second: 1000.0 }
  expect -12.0 < lowest_db_after_knock(settings, 10_000) < -11.0
}

test "a short average follows the first 9 dB of a rise at once, and the rest at 20 dB a second" {
  settings = Settings { ..usual, average_ms: 10, fall_db_per_second: 1000.0 }
  out = broadcast(settings, [sound(10_000, 1040), sound(1000, 11_600)])
  for ms in [100, 300, 500] {
    expect db_at(out, 10_000 + ms).is_near(3.0 - F64(ms) / 50.0, 0.2)
  }

  expect db_at(out, 10_700).is_near(-9.0, 0.1)
}

test "a short average follows a real change of level" {
  settings = Settings { ..usual, average_ms: each(10, 100) }
  out = broadcast(settings, [sound(10_000, 1040), sound(5000, 11_600)])
  expect db_at(out, 11_000).is_near(6.0, 0.1) and db_at(out, 15_000).is_near(-9.0, 0.1)
}
