// How numbers are written on the page.
import ./rules/ticks { ticks_a_second }
import ./rules/warmth { Warmth }

// Rounded down, so that nobody is shown a time that she hasn't reached.
pub fn seconds(ticks: Int) -> Text {
  tenths = ticks * 10 / ticks_a_second
  "{tenths / 10}.{tenths % 10} s"
}

// Rounded up, so that it reads 0:00 only at the very end.
pub fn countdown(ticks: Int) -> Text {
  whole_seconds = ticks.ceil_div(ticks_a_second)
  "{whole_seconds / 60}:{(whole_seconds % 60).zero_pad(2)}"
}

pub fn temperature(level: Warmth) -> Text { "{warmth.degrees(level).to_fixed(1)} °C" }
pub fn degrees(level: Warmth) -> Text { "{warmth.degrees(level).to_fixed(1)}°" }

expect [0, 2, 45, 599].map(seconds) == ["0.0 s", "0.0 s", "1.5 s", "19.9 s"]
expect [2700, 1801, 1770, 1, 0].map(countdown) == ["1:30", "1:01", "0:59", "0:01", "0:00"]
expect temperature(72_000) == "41.2 °C"
