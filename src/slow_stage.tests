import ../tests/bare_stage { BareStage, bare_rate }
import ../tests/shows { usual }

test "a program is steered to the target" {
  db = each(-32.0, -24.0, -18.0, -9.0, 0.0)
  var stage = BareStage.new(usual)
  expect (db + stage.hear(db, 10)).is_near(-18.0, 0.01)
}

test "it follows a change of level in either direction" {
  var stage = BareStage.new(usual)
  for db in [-6.0, -30.0, -12.0] { expect (db + stage.hear(db, 20)).is_near(-18.0, 0.1) }
}

test "the gain moves at the rates that were set" {
  var rising = BareStage.new(usual), falling = BareStage.new(usual)
  expect rising.hear(-32.0, 2).is_near(6.0, 0.05)
  expect falling.hear(0.0, 2).is_near(-12.0, 0.05)
}

test "the gain stops at its limits" {
  var stage = BareStage.new(Settings { ..usual, max_boost_db: 4.0, max_cut_db: 7.0 })
  expect stage.hear(-40.0, 10).is_near(4.0, 0.001)
  expect stage.hear(0.0, 10).is_near(-7.0, 0.001)
}

test "silence stops a rising gain at once" {
  var stage = BareStage.new(usual)
  before = stage.hear(-32.0, 1)
  expect before > 2.0
  expect stage.hear(each(-200.0, -50.0), 10) == before
}

test "hiss isn't boosted, though its peaks are over the threshold" {
  var stage = BareStage.new(usual)
  for i in 0..10 * bare_rate {
    expect stage.step(Frame { left: if i % 10 == 0 { 300 } else { 50 }, right: -50 }) == unity
  }
}

test "a program comes back from silence at the level where it left off" {
  var stage = BareStage.new(usual)
  before = stage.hear(-24.0, 10)
  _ = stage.hear(-60.0, 30)
  expect stage.hear(-24.0, 1).is_near(before, 0.1)
}

test "a program that turns loud and stays loud is turned down at the full rate" {
  var stage = BareStage.new(usual)
  before = stage.hear(-30.0, 10)
  expect stage.hear(-3.0, 2).is_near(before - 12.0, 0.1)
}
