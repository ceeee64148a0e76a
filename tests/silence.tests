// Silence, which holds the slow gain.

import ../src/audio { Frame, unity }
import ../src/settings { Settings }
import ./bare_stage { BareStage, bare_rate }
import ./shows { db_at, level, square, usual }

test "silence is what's at the threshold that was set, or under it" {
  (silence_db, threshold) = each((-60.0, i16(32)), (-40.0, i16(327)))
  settings = Settings { ..usual, silence_db }
  expect level(settings, square(1000, threshold)).gains.all(gain => gain.slow == audio.unity)
  expect db_at(level(settings, square(1000, threshold + 1)), 1000).is_near(2.94, 0.01)
}

test "silence stops a rising gain at once" {
  var stage = BareStage.new(usual)
  before = stage.hear(-32.0, 1)
  expect before > 2.0
  expect stage.hear(each(-200.0, -50.0), 10) == before
}

test "hiss isn't boosted, though its peaks are over the threshold" {
  var stage = BareStage.new(usual)
  for i in 0..10 * bare_rate {
    expect stage.step(Frame { left: if i % 10 == 0 { 300 } else { 50 }, right: -50 }) == unity
  }
}

test "a program comes back from silence at the level where it left off" {
  var stage = BareStage.new(usual)
  before = stage.hear(-24.0, 10)
  _ = stage.hear(-60.0, 30)
  expect stage.hear(-24.0, 1).is_near(before, 0.1)
}
