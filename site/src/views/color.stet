// The colors that are worked out from a temperature or a time of day.
import ../rules/units { Temperature }

pub data Color { red: Int, green: Int, blue: Int }

data Stop { at: F64, hex: Int }

// These are a thermal camera's colors, by degrees Celsius. They get lighter as they get hotter.
const water_stops = [
  Stop { at: 20.0, hex: 0x1d3b7a },
  Stop { at: 33.0, hex: 0x45429e },
  Stop { at: 43.0, hex: 0x8c3fa0 },
  Stop { at: 53.0, hex: 0xcf4470 },
  Stop { at: 64.0, hex: 0xf5793b },
  Stop { at: 77.0, hex: 0xffb840 },
  Stop { at: 95.0, hex: 0xfff0a0 },
]

// The top of the sky and the horizon, by the hour of the day.
const zenith_stops = [
  Stop { at: 5.0, hex: 0x070d22 },
  Stop { at: 7.0, hex: 0x22376e },
  Stop { at: 9.5, hex: 0x2c62a6 },
  Stop { at: 15.0, hex: 0x2c62a6 },
  Stop { at: 17.3, hex: 0x262c66 },
  Stop { at: 19.0, hex: 0x070d22 },
]

const horizon_stops = [
  Stop { at: 4.5, hex: 0x1b2950 },
  Stop { at: 6.8, hex: 0xe08f6c },
  Stop { at: 9.0, hex: 0x9cc3e4 },
  Stop { at: 15.3, hex: 0x9cc3e4 },
  Stop { at: 17.3, hex: 0xe27f5e },
  Stop { at: 19.2, hex: 0x1b2950 },
]

pub fn of_water(temperature: Temperature) -> Color { blend(water_stops, F64(temperature) / 1000.0) }

// Whether text on water of this temperature has to be dark to be read.
pub fn is_bright(temperature: Temperature) -> Bool { temperature >= 57_000 }

pub fn of_zenith(hour_of_day: F64) -> Color { blend(zenith_stops, hour_of_day) }

pub fn of_horizon(hour_of_day: F64) -> Color { blend(horizon_stops, hour_of_day) }

fn blend(stops: [Stop], at: F64) -> Color {
  next = stops.partition_point(stop => stop.at < at).clamp(1, stops.size - 1)
  (low, high) = (stops[next - 1], stops[next])
  share = ((at - low.at) / (high.at - low.at)).clamp(0.0, 1.0)
  Color {
    red: mix(low.hex >> 16, high.hex >> 16, share),
    green: mix((low.hex >> 8) & 255, (high.hex >> 8) & 255, share),
    blue: mix(low.hex & 255, high.hex & 255, share),
  }
}

fn mix(low: Int, high: Int, share: F64) -> Int {
  (F64(low) + F64(high - low) * share).round().to_int_clamped(0, 255)
}

expect of_water(8000) == Color { red: 0x1d, green: 0x3b, blue: 0x7a }
expect of_water(86_000) == Color { red: 255, green: 212, blue: 112 }
