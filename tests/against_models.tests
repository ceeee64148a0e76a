// Checks each frame's slow gain against the two plain models, on drawn settings and shows.

import ../src/audio { Frame }
import ../src/settings { Settings }
import ./cue_model { CueModel, Event }
import ./drawn { Dials }
import ./model { Kind, Model }
import ./shows { Call, broadcast, level }

// Checks each frame's slow gain against the model's, and returns what kind each frame was.
fn expect_steering_model(settings: Settings, input: [Frame]) -> List<Kind> {
  var model = Model.new(settings), kinds = List<Kind>(), before = F64(audio.unity)
  for at, gain in level(settings, input).gains {
    kind = model.hear(input[at])
    slow = F64(gain.slow)
    if kind is :silence | :lull | :pause {
      expect slow == before
    } else {
      // Each gain is rounded down, and so is the rate, which costs up to 2 at the highest gain.
      is_steered = slow.is_near(model.steered(input[at], before), 3.0)
      is_held = kind is :either and slow == before
      expect is_steered or is_held

      // If the record doesn't show which it was, there's no telling what the average is now.
      if is_steered and is_held { break }
      if is_steered { model.count_frame() }
    }

    kinds.push(kind)
    before = slow
  }

  kinds
}

test "each frame's slow gain is the model's, with any settings" (dials: Dials, seed: u64) {
  _ = expect_steering_model(dials.settings(), drawn.show(seed))
}

test "each frame's slow gain is the model's, in a show with pauses" (seed: u64) {
  _ = expect_steering_model(drawn.brisk_settings(seed), drawn.show(seed))
}

test "the drawn shows have plenty of each kind of frame for the model to check" {
  var kinds = List<Kind>()
  for seed in 0..40 {
    kinds += expect_steering_model(drawn.brisk_settings(u64(seed)), drawn.show(u64(seed)))
  }

  for kind in [Kind.silence, :lull, :pause, :program, :quieter_program] {
    expect kinds.count(other => other == kind) > 2000
  }
}

// Checks each cue's result and each frame's slow gain against the model's, and returns its events.
fn expect_cue_model(settings: Settings, calls: [Call]) -> List<Event> {
  out = broadcast(settings, calls)
  var model = CueModel.new(settings), events = List<Event>()
  for at, call in calls {
    expect model.cue(call) == not out.refused.has(at)
    :push(input) = call else continue
    for frame in input {
      event = model.hear(frame)
      if event is :unknown { return events }
      expect out.gains[events.size].slow == model.slow_gain()
      events.push(event)
    }
  }

  events
}

test "with any cues and settings, each frame's slow gain is the model's" (dials: Dials, seed: u64) {
  _ = expect_cue_model(dials.settings(), drawn.cued_show(seed))
}

test "with any cues, each frame's slow gain is the model's, in a show with pauses" (seed: u64) {
  _ = expect_cue_model(drawn.brisk_settings(seed), drawn.cued_show(seed))
}

test "the drawn cues give the model plenty of each event to check" {
  var events = List<Event>()
  for seed in 0..60 {
    events += expect_cue_model(drawn.brisk_settings(u64(seed)), drawn.cued_show(u64(seed)))
  }

  for event in Event.all {
    count = events.count(other => other == event)
    if event is :was_passed {
      expect count > 10
    } else if event is :completed_dead_air {
      expect count == 0
    } else if event is not :unknown {
      expect count > 20_000
    }
  }
}

type DeadAirMs = Int where 1000 <= it <= 1500

test "with dead air, each frame's slow gain is the model's" (dead_air_ms: DeadAirMs, seed: u64) {
  settings = Settings { ..drawn.brisk_settings(seed), dead_air_ms }
  _ = expect_cue_model(settings, drawn.patchy_show(settings, seed))
}

test "the drawn silences give the model plenty of dead air, some of it during a changeover" {
  var before_dead_air = List<Event>()
  for seed in 0..60 {
    settings = Settings { ..drawn.brisk_settings(u64(seed)), dead_air_ms: 1000 }
    events = expect_cue_model(settings, drawn.patchy_show(settings, u64(seed)))
    for at, event in events {
      if event is :completed_dead_air { before_dead_air.push(events[at - 1]) }
    }
  }

  for event in [Event.steered, :fell_in_silence, :waited_to_rise] {
    expect before_dead_air.count(other => other == event) > 5
  }
}
