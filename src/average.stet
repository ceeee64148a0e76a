// A running average of a source's power, which a burst can't drag far.

import ./meter { max_power }

// A value counts as at most this many times the usual one, which is 9 dB. A knock on the microphone
// is the fast stage's job, and would otherwise duck the program much further.
const max_surge = 8.0

// The mean of all the values so far, until there are `span` of them. After that, old ones fade
// away. So the start of a stream isn't judged against a made-up past.
pub type Average { pub readonly span: Size, count: Size = 0, pub readonly value: F64 = 0.0 }
  // It's never infinite or NaN, which no later audio could mend.
  claim @span > 0 and 0.0 <= @value <= 2.0 * max_power

pub fn Average.new(span: Size) -> Average {
  require span > 0

  Average { span }
}

// Makes it as it was when it was new.
pub fn Average.clear(edit self) { self = Average { span: @span } }

// Adds a value, which counts as at most 9 dB over `usual`. The first one counts in full, since
// nothing is usual yet.
pub fn Average.add(edit self, value: F64, usual: F64) {
  proved require 0.0 <= value <= max_power, usual >= 0.0

  counted = if @count == 0 { value } else { min(value, usual * max_surge) }
  if @count < @span { @count += 1 }
  gap = counted - @value
  change = gap / F64(@count)

  // Even with rounding, the average moves toward the value and doesn't pass it by much.
  prove F64(@count) >= 1.0
  prove if gap >= 0.0 { 0.0 <= change <= gap }
  prove if gap < 0.0 { gap <= change <= 0.0 }
  @value += change
}

pub spec fn Average.is_clear(self) -> Bool { @count == 0 and identical(@value, 0.0) }
