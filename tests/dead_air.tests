import ../leveler { Leveler }
import ../src/settings { Settings, default_settings }
import ./shows { second }

const off = default_settings(second)

test "dead air is off, or takes from 1 s to 60 s" {
  for dead_air_ms in [0, 1000, 60_000] { _ = Leveler.new(Settings { ..off, dead_air_ms }) }
  for dead_air_ms in [-1, 1, 999, 60_001, Int.min_value(), Int.max_value()] {
    expect Leveler.new(Settings { ..off, dead_air_ms }) fails :dead_air_ms
  }
}
