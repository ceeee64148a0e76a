// Proves that a source's gain doesn't depend on what played between its turns. Nothing here is run.

part of slow_stage

// Says that two meters have heard the same last `count` frames.
spec fn have_heard_alike(a: Meter, b: Meter, count: Int) -> Bool {
  a.window.length() == b.window.length()
    and every i in max(a.window.length() - count, 0)..a.window.length() {
      a.window.items()[i] == b.window.items()[i]
    }
}

// Says that two stages are as far from a lull as the same last `count` frames would leave them.
spec fn are_near_lull_alike(a: SlowStage, b: SlowStage, count: Int) -> Bool {
  a.lull.length == b.lull.length
    and (a.lull.frames_left == b.lull.frames_left
      or max(a.lull.frames_left, b.lull.frames_left) <= a.lull.length - count)
}

// Says that two stages steer alike, and are `count` frames into the same turn of the same source.
spec fn are_in_step(a: SlowStage, b: SlowStage, number: SourceNumber, count: Int) -> Bool {
  identical(
    (a.target_rms, a.silence, a.min_gain, a.max_gain, a.rates, a.sources[number]),
    (b.target_rms, b.silence, b.min_gain, b.max_gain, b.rates, b.sources[number]),
  )
    and a.is_live(number)
    and b.is_live(number)
    and a.wait_frames_left == b.wait_frames_left
    and a.dead_air.length == b.dead_air.length
    and (a.wait_frames_left > 0 or a.dead_air.frames_counted == b.dead_air.frames_counted)
    and a.meter.window.length() <= a.word_meter.window.length() <= count + a.wait_frames_left
    and have_heard_alike(a.meter, b.meter, count)
    and have_heard_alike(a.word_meter, b.word_meter, count)
    and a.lull.length <= a.word_meter.window.length()
    and are_near_lull_alike(a, b, count)
}

// Gives both stages the turn's next frame.
fn step_both(
  edit a: SlowStage,
  edit b: SlowStage,
  number: SourceNumber,
  count: Size,
  frame: Frame,
) {
  proved require are_in_step(a, b, number, count)

  claim are_in_step(a, b, number, count + 1)

  // Once the wait is over, the meters hold nothing but this turn.
  prove if a.wait_frames_left == 0 {
    a.meter.window.items() == b.meter.window.items()
      and a.word_meter.window.items() == b.word_meter.window.items()
  }

  spec is_steered = a.wait_frames_left == 0
  _ = a.step(frame)
  _ = b.step(frame)
  prove are_near_lull_alike(a, b, count + 1)
  prove if is_steered {
    identical(a.meter.power(), b.meter.power())
      and identical(a.word_meter.power(), b.word_meter.power())
      and a.meter.is_over(a.silence) == b.meter.is_over(b.silence)
      and a.lull.frames_left == b.lull.frames_left
  }
}

// Two stages left a source in the same state, and have played anything at all since. If both cue it
// and hear the same turn, it's in the same state again, and they give the same gain once their
// changeovers are done.
pub fn turn_ignores_the_break(
  edit a: SlowStage,
  edit b: SlowStage,
  settings: Settings,
  number: SourceNumber,
  turn: [Frame],
) {
  proved require a.follows(settings), b.follows(settings)
  proved require not a.is_live(number), not b.is_live(number)
  proved require identical(a.sources[number], b.sources[number])

  claim identical(a.sources[number], b.sources[number])
  claim a.is_changing_over() or b.is_changing_over() or a.gain() == b.gain()

  a.cue_live(number, false)
  b.cue_live(number, false)
  for at, frame in turn {
    invariant are_in_step(a, b, number, at)

    step_both(edit a, edit b, number, at, frame)
  }
}
