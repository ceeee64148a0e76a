// Measures the level of the last few frames.

import ./audio { Amplitude, Frame }
import ./delay_line { DelayLine }

// The sum of the squares of a frame's two samples.
type Energy = Int where 0 <= it <= 1 << 31

// A little over the power of the loudest frame.
pub const max_power = 1.1e9

// Any window up to this long has a total that fits in an Int.
const max_window = 1 << 30

// The total is an integer so that it can't drift, however long the station stays on the air.
pub type Meter { pub readonly window: DelayLine<Energy>, total: Int = 0 }
  claim @total == @window.items().sum()
  claim @window.length() <= max_window

pub fn Meter.new(window_frames: Size) -> Meter {
  require 0 < window_frames <= max_window

  claim result.window.length() == window_frames

  Meter { window: DelayLine<Energy>.new(window_frames, 0) }
}

pub fn Meter.add(edit self, frame: Frame) {
  claim @window.items() == (old self).energies_after(frame)

  energy = Int(frame.left) * frame.left + Int(frame.right) * frame.right
  @total += energy - @window.shift(energy)
}

// Returns the mean of the squares of the window's samples, which is the square of its RMS level.
pub fn Meter.power(self) -> F64 {
  claim 0.0 <= result <= max_power
  claim result == F64(@total) / F64(2 * @window.length())

  F64(@total) / F64(2 * @window.length())
}

// Returns whether the window's RMS level is over `level`. This is exact.
pub fn Meter.is_over(self, level: Amplitude) -> Bool {
  claim result == (@window.items().sum() > 2 * @window.length() * level * level)

  @total > 2 * @window.length() * level * level
}

// What the window would hold if this frame were the next.
pub spec fn Meter.energies_after(self, frame: Frame) -> [Int] {
  @window.items()[1..] + [frame.energy()]
}
