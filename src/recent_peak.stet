// Remembers the highest power that was heard lately, by a clock that its owner advances.

// A span can be millions of ticks, so it's cut into at most this many slots, with a peak for each.
const max_slots = 200

// A power that was added, and how many ticks and how many slots ago. Only proofs keep these.
pub spec data Reading { power: F64, age: Int, slots_ago: Int }

pub type RecentPeak {
  slot_ticks: Size,
  // A ring of the slot that's being filled, and enough full ones to cover the span.
  slots: List<F64>,
  newest: Size = 0,
  ticks_in_newest: Size = 0,
  pub readonly power: F64 = 0.0,
  pub readonly span: ProofOnly<Size>,
  pub readonly readings: ProofOnly<List<Reading>> = proof_only([]),
} where newest < slots.size
  // Nothing is forgotten within the span.
  claim every reading in @readings {
    if reading.age <= @span { reading.power <= @power }
  }
  // That's because a reading's slot isn't reused until it's older than that.
  claim @ticks_in_newest < @slot_ticks and (@slots.size - 1) * @slot_ticks >= @span
  claim every slot in @slots { 0.0 <= slot <= @power }
  claim every reading in @readings {
    reading.slots_ago >= 0
      and reading.age > (reading.slots_ago - 1) * @slot_ticks + @ticks_in_newest
  }
  claim every reading in @readings {
    if 0 <= reading.slots_ago < @slots.size {
      reading.power <= @slots[@slot_before(reading.slots_ago)]
    }
  }
  // Its layout depends on the span alone, so any two with the same span are alike once cleared.
  claim @slot_ticks == max(@span.ceil_div(max_slots), 1)
  claim @slots.size == @span.ceil_div(@slot_ticks) + 1

// The index of the slot that was being filled this many slots ago.
spec fn RecentPeak.slot_before(self, slots_ago: Int) -> Int {
  if slots_ago <= @newest { @newest - slots_ago } else { @newest - slots_ago + @slots.size }
}

// Says that it holds no trace of any power or any tick.
pub spec fn RecentPeak.is_clear(self) -> Bool {
  identical((@newest, @ticks_in_newest, @readings.size, @power), (0, 0, 0, 0.0))
    and every slot in @slots { identical(slot, 0.0) }
}

// Says that `now` is the same readings as `before`, this many ticks later.
pub spec fn have_aged(before: [Reading], now: [Reading], ticks: Int) -> Bool {
  now.size == before.size and every i, reading in before {
    identical(now[i].power, reading.power) and now[i].age == reading.age + ticks
  }
}

spec fn after_tick(readings: [Reading], new_slots: Int) -> [Reading] {
  readings.map(reading => Reading {
    power: reading.power,
    age: reading.age + 1,
    slots_ago: reading.slots_ago + new_slots,
  })
}

// A power is remembered for at least `span` ticks, and at most 1% longer.
pub fn RecentPeak.new(span: Size) -> RecentPeak {
  claim result.span == span and result.is_clear()

  slot_ticks = max(span.ceil_div(max_slots), 1)
  RecentPeak {
    slot_ticks,
    slots: List.filled(span.ceil_div(slot_ticks) + 1, 0.0),
    span: proof_only(span),
  }
}

// Makes it as it was when it was new, without allocating.
pub fn RecentPeak.clear(edit self) {
  claim @span == old @span and @is_clear()

  @slots.fill(0.0)
  (@newest, @ticks_in_newest, @power, @readings) = (0, 0, 0.0, proof_only([]))
}

pub fn RecentPeak.add(edit self, power: F64) {
  proved require power >= 0.0

  claim identical(@readings, old @readings + [Reading { power, age: 0, slots_ago: 0 }])

  @readings = proof_only(@readings + [Reading { power, age: 0, slots_ago: 0 }])
  @slots[@newest] = max(@slots[@newest], power)
  @power = max(@power, power)
}

pub fn RecentPeak.tick(edit self) {
  claim have_aged(old @readings, @readings, 1)

  if @ticks_in_newest + 1 < @slot_ticks {
    @ticks_in_newest += 1
    @readings = proof_only(after_tick(@readings, 0))
    return
  }

  @readings = proof_only(after_tick(@readings, 1))
  @newest = (@newest + 1) % @slots.size
  @slots[@newest] = 0.0
  @ticks_in_newest = 0
  @power = 0.0
  for at, power in @slots {
    invariant @power >= 0.0 and every i in 0..at { @slots[i] <= @power }

    @power = max(@power, power)
  }
}
