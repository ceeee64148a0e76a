// Proves that dead air leaves nothing of a source's past, and that the setting does nothing else.
// Nothing here is run.

part of slow_stage

// Says that `off` is the same stage as `on`, but with dead air turned off.
spec fn is_same_but_off(on: SlowStage, off: SlowStage) -> Bool {
  identical(off, SlowStage { ..on, dead_air: off.dead_air }) and off.dead_air.length == 0
}

// A stage gives a frame the same gain as it would with the setting off, and ends up in the same
// state unless that frame completes dead air.
pub fn step_is_as_if_off(edit on: SlowStage, edit off: SlowStage, frame: Frame) {
  proved require is_same_but_off(on, off)

  claim on.gain() == off.gain()
  claim on.has_found_dead_air(old on) or is_same_but_off(on, off)

  spec number = if on.mode is :live(on_air) { on_air } else { 0 }
  prove identical(on.sources[number], off.sources[number])
  _ = on.step(frame)
  _ = off.step(frame)
  prove identical(on.meter, off.meter)
  prove identical(on.word_meter, off.word_meter)
  prove identical(on.meter.power(), off.meter.power())
  prove identical(on.word_meter.power(), off.word_meter.power())
  prove on.meter.is_over(on.silence) == off.meter.is_over(off.silence)
  spec is_dead_air = on.has_found_dead_air(old on)
  prove identical(on.lull, off.lull)

  prove if not is_dead_air { identical(on.sources[number], off.sources[number]) } by {
    // Both sources learn from the frame, or neither does.
    cases (old on).is_steering(number) and on.hears_sound()

    // Both hold their gains for a silent frame, or neither does.
    cases on.is_silent(frame)
  }

  prove is_dead_air or identical(on.sources, off.sources)
}

proof fn new_sources_are_alike(a: Source, b: Source, settings: Settings) {
  require a.is_new(), b.is_new(), a.follows(settings), b.follows(settings)

  claim identical(a, b)
}

// Two stages are steering a source that has learned anything at all, and have heard the same dead
// air, all but its `last` frame. If both hear that and the same `rest`, the source is in the same
// state, and they give the same gain once their changeovers are done.
pub fn dead_air_erases_the_past(
  edit a: SlowStage,
  edit b: SlowStage,
  settings: Settings,
  number: SourceNumber,
  last: Frame,
  rest: [Frame],
) {
  proved require settings.problem() is none, a.follows(settings), b.follows(settings)
  proved require a.is_steering(number), b.is_steering(number)
  proved require a.dead_air.frames_counted == a.dead_air.length - 1,
    b.dead_air.frames_counted == a.dead_air.frames_counted
  proved require have_heard_alike(a.meter, b.meter, a.dead_air.frames_counted)
  proved require have_heard_alike(a.word_meter, b.word_meter, a.dead_air.frames_counted)
  proved require are_near_lull_alike(a, b, a.dead_air.frames_counted)
  proved require a.is_silence(last, a.meter.energies_after(last))

  claim identical(a.sources[number], b.sources[number])
  claim a.is_changing_over() or b.is_changing_over() or a.gain() == b.gain()

  // Dead air outlasts the meters, so they hold nothing from before it.
  prove a.meter.window.length() <= a.word_meter.window.length() <= a.dead_air.frames_counted

  _ = a.step(last)
  _ = b.step(last)
  prove a.meter.window.items() == b.meter.window.items()
  prove a.lull.frames_left == b.lull.frames_left
  prove a.has_found_dead_air(old a) and b.has_found_dead_air(old b)
  proof new_sources_are_alike(a.sources[number], b.sources[number], settings)

  window = a.word_meter.window.length()
  for frame in rest {
    invariant are_in_step(a, b, number, window)

    step_both(edit a, edit b, number, window, frame)
  }
}
