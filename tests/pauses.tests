// How a pause is told from a quieter program.

import ../src/settings { Settings }
import ./shows { broadcast, db_at, sound, stays_exactly_at, usual }

test "a long average makes a pause of a drop that the default one follows" {
  calls = [sound(10_000, 11_600), sound(6000, 4125), sound(3000, 1200)]
  held = broadcast(Settings { ..usual, average_ms: 10_000 }, calls)
  expect stays_exactly_at(held, 16_050, 19_000, -6.8)

  steered = broadcast(usual, calls)
  expect db_at(steered, 16_000).is_near(-0.5, 0.1) and db_at(steered, 19_000).is_near(6.45, 0.1)
}

test "the gain rises against a fade that has no cue, and stays up in the pause after it" {
  sizes: List<i16> = [8200, 5800, 4125, 2900, 2067, 1460]
  calls = [sound(10_000, 11_600)] + sizes.map(size => sound(2000, size)) + [sound(3000, 130)]
  out = broadcast(usual, calls)
  expect db_at(out, 10_000).is_near(-9.0, 0.1) and db_at(out, 22_000).is_near(7.15, 0.1)
  expect stays_exactly_at(out, 22_050, 25_000, 7.15)
}
