// Remembers the highest power that was heard lately, by a clock that its owner advances.

// A span can be millions of ticks, so it's cut into at most this many slots, with a peak for each.
const max_slots = 200

pub type RecentPeak {
  slot_ticks: Size,
  // A ring of the slot that's being filled, and enough full ones to cover the span.
  slots: List<F64>,
  newest: Size = 0,
  ticks_in_newest: Size = 0,
  pub readonly power: F64 = 0.0,
} where newest < slots.size

// A power is remembered for at least `span` ticks, and at most 1% longer.
pub fn RecentPeak.new(span: Size) -> RecentPeak {
  slot_ticks = max(span.ceil_div(max_slots), 1)
  RecentPeak { slot_ticks, slots: List.filled(span.ceil_div(slot_ticks) + 1, 0.0) }
}

pub fn RecentPeak.add(edit self, power: F64) {
  @slots[@newest] = max(@slots[@newest], power)
  @power = max(@power, power)
}

pub fn RecentPeak.tick(edit self) {
  if @ticks_in_newest + 1 < @slot_ticks {
    @ticks_in_newest += 1
    return
  }

  @newest = (@newest + 1) % @slots.size
  @slots[@newest] = 0.0
  @ticks_in_newest = 0
  @power = 0.0
  for power in @slots { @power = max(@power, power) }
}
