// The color of water at each temperature. It gets lighter all the way, so it reads without color
// too.
import ../rules/warmth { Warmth, vent_warmth }

pub data Color { red: u8, green: u8, blue: u8 }

data Stop { at: F64, red: F64, green: F64, blue: F64 }

const stops = [
  Stop { at: 0.0, red: 17.0, green: 55.0, blue: 82.0 },
  Stop { at: 0.05, red: 21.0, green: 84.0, blue: 104.0 },
  Stop { at: 0.16, red: 48.0, green: 122.0, blue: 124.0 },
  Stop { at: 0.3, red: 150.0, green: 130.0, blue: 120.0 },
  Stop { at: 0.45, red: 232.0, green: 124.0, blue: 92.0 },
  Stop { at: 0.7, red: 252.0, green: 178.0, blue: 92.0 },
  Stop { at: 1.0, red: 255.0, green: 244.0, blue: 200.0 },
]

const shade_count = 500
const shades: List<Color> = List.filled_by(shade_count + 1, i => mixed(F64(i) / F64(shade_count)))

fn mixed(fraction: F64) -> Color {
  upper = max(stops.partition_point(stop => stop.at < fraction), 1)
  (low, high) = (stops[upper - 1], stops[upper])
  part = (fraction - low.at) / (high.at - low.at)
  Color {
    red: channel(low.red, high.red, part),
    green: channel(low.green, high.green, part),
    blue: channel(low.blue, high.blue, part),
  }
}

fn channel(low: F64, high: F64, part: F64) -> u8 {
  u8((low + (high - low) * part).round().to_int_clamped(0, 255))
}

pub fn color_of(warmth: Warmth) -> Color { shades[warmth / (vent_warmth / shade_count)] }

expect color_of(0) == Color { red: 17, green: 55, blue: 82 }
expect color_of(57_500) == Color { red: 242, green: 151, blue: 92 }
expect color_of(vent_warmth) == Color { red: 255, green: 244, blue: 200 }

test "warmer water is always lighter" {
  lightness = List.filled_by(21, step => {
    color = color_of(step * 5000)
    3 * Int(color.red) + 6 * Int(color.green) + color.blue
  })

  expect lightness == lightness.sorted()
}
