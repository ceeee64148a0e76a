// The terms that claims use for all that a stage has heard. Nothing here is run.

part of slow_stage

// Every frame that a stage has heard, the gain that it gave each, and whether each was part of a
// changeover. Only proofs keep one.
pub spec data History {
  frames: List<Frame>,
  gains: List<Int>,
  changeovers: List<Bool>,
  // How many frames had been heard, each time that dead air was found.
  dead_air_ends: List<Int>,
}

pub spec fn History.followed_by(
  self,
  frame: Frame,
  gain: Int,
  is_changeover: Bool,
  is_dead_air: Bool,
) -> History {
  History {
    frames: @frames + [frame],
    gains: @gains + [gain],
    changeovers: @changeovers + [is_changeover],
    dead_air_ends: if is_dead_air { @dead_air_ends + [@frames.size + 1] } else { @dead_air_ends },
  }
}

// The gain starts at 0 dB.
pub spec fn History.gain_before(self, at: Int) -> Int {
  if 0 < at <= @gains.size { @gains[at - 1] } else { unity }
}

// The energy of each of the last `window` frames. There's none before the first frame.
spec fn last_energies(frames: [Frame], window: Size) -> [Int] {
  range_list(frames.size - window, frames.size)
    .map(at => if at < 0 { 0 } else { frames[at].energy() })
}

// Says that the last of these frames is silent.
pub spec fn SlowStage.ends_in_silence(self, frames: [Frame]) -> Bool {
  last = frames.last() else return false
  @is_silence(last, last_energies(frames, @meter.window.length()))
}

// Says that the last of these frames is in a lull, as README.md defines one.
spec fn SlowStage.ends_in_lull(self, frames: [Frame]) -> Bool {
  every at in max(frames.size - @lull.length, 0)..frames.size { frames[at].is_within(@silence) }
}

// Says that the count toward a lull started at the last of these frames that's over the threshold.
spec fn SlowStage.has_counted_to_lull(self, frames: [Frame]) -> Bool {
  start = frames.size - (@lull.length - @lull.frames_left)
  (@lull.frames_left == 0
      or (0 < start <= frames.size and not frames[start - 1].is_within(@silence)))
    and every at in max(start, 0)..frames.size { frames[at].is_within(@silence) }
}

// Says that the `count` frames before `end` are all silent.
spec fn SlowStage.is_silent_run(self, frames: [Frame], end: Int, count: Int) -> Bool {
  count <= end <= frames.size
    and every at in end - count..end { @ends_in_silence(frames[..at + 1]) }
}

// Says that the stage is up to date with this history, and has kept its rules all through it.
pub spec fn SlowStage.has_lived(self, past: History) -> Bool {
  past.frames.size == past.gains.size
    and past.changeovers.size == past.gains.size
    and @meter.window.items() == last_energies(past.frames, @meter.window.length())
    and @has_counted_to_lull(past.frames)
    and @gain() == past.gain_before(past.gains.size)
    and @is_silent_run(past.frames, past.frames.size, @dead_air.frames_counted)
    and every end in past.dead_air_ends {
      @dead_air.length > 0 and @is_silent_run(past.frames, end, @dead_air.length)
    }
    and every at, gain in past.gains {
      @may_move(past.gain_before(at), gain, past.changeovers[at])
        and if @ends_in_silence(past.frames[..at + 1]) {
          may_move_in_silence(past.gain_before(at), gain, past.changeovers[at])
        }
    }
}

// Says that a live source is on the air, and there's been dead air since `start` frames were heard.
pub spec fn SlowStage.has_had_dead_air(self, past: History, start: Int) -> Bool {
  @mode is :live(_) and past.dead_air_ends.last() is some(end) and end > start
}

// Says that no changeover is under way, nor has been since the stage was `before` and had heard
// `start` frames. If the item is measured or held, each frame since has had the gain it had then.
pub spec fn SlowStage.has_stayed_settled(
  self,
  before: SlowStage,
  past: History,
  start: Int,
) -> Bool {
  not @is_changing_over()
    and every at, is_changeover in past.changeovers { at < start or not is_changeover }
    and if @mode is :fixed(_) {
      every at, gain in past.gains { at < start or gain == before.gain() }
    }
}
