type Span = Int where 0 <= it <= 1500
type Sound { power: u8, ticks_after: u8 }

test "the peak covers the whole span, and at most 1% more" (span: Span, sounds: List<Sound>) {
  var peak = RecentPeak.new(span), heard = List<(Int, F64)>(), now = 0
  for sound in sounds {
    peak.add(F64(sound.power))
    heard.push((now, F64(sound.power)))
    for _ in 0..sound.ticks_after {
      expect peak.power >= peak_since(heard, now - span)
      expect peak.power <= peak_since(heard, now - span - span / 100)
      peak.tick()
      now += 1
    }
  }
}

test "clearing it makes it as good as new" (span: Span, sounds: List<Sound>) {
  var peak = RecentPeak.new(span)
  for sound in sounds {
    peak.add(F64(sound.power))
    for _ in 0..sound.ticks_after { peak.tick() }
  }

  peak.clear()
  expect peak.power == 0.0 and peak.slots == RecentPeak.new(span).slots
  expect peak.newest == 0 and peak.ticks_in_newest == 0
}

fn peak_since(heard: [(Int, F64)], start: Int) -> F64 {
  var peak = 0.0
  for (at, power) in heard {
    if at >= start { peak = max(peak, power) }
  }

  peak
}

test "a power is forgotten on time, with the shortest and the longest spans" {
  span = each(0, 1, 200, 201, 768_000 * 60)
  var peak = RecentPeak.new(span)
  peak.add(5.0)
  for _ in 0..span { peak.tick() }
  expect peak.power == 5.0
  for _ in 0..=span / 100 { peak.tick() }
  expect peak.power == 0.0
}
