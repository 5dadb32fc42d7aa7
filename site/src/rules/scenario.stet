// The weather and the power market of each shift that can be played.
import ./units { Temperature, degree }

pub table Scenario | title: Str   | summary: Str {
  winter           | "Midwinter"  | "Power is worth most at breakfast and at dinner, but the dorms want their heat at night."
  cold_snap        | "Cold snap"  | "It gets colder by the hour, and the generator can barely keep up."
  thaw             | "Windy thaw" | "Wind farms push the price of power below zero, so running at night costs double."
}

// How far each hour of the day is from the day's mean, in tenths of a degree.
const daily_swing = [
  -18, -23, -28, -32, -36, -39, -40, -37, -27, -11, 7, 22, 33, 39, 40, 37, 29, 19, 11, 4, -1, -6,
  -10, -14,
]

// Prices for each hour of the day, in dollars a megawatt-hour.
const winter_prices = [
  34, 28, 24, 22, 25, 38, 72, 128, 142, 96, 64, 48, 41, 39, 46, 68, 118, 186, 214, 172, 116, 78, 55,
  42,
]

const cold_snap_prices = [
  41, 32, 26, 24, 30, 52, 108, 176, 168, 104, 58, 36, 28, 27, 39, 74, 148, 252, 288, 226, 144, 92,
  66, 50,
]

const thaw_prices = [
  -6, -18, -27, -31, -24, -4, 36, 88, 104, 58, 22, 6, -3, 2, 15, 44, 97, 158, 176, 134, 76, 38, 17,
  5,
]

// The temperature that's forecast for `hour`, which counts from Monday's midnight.
pub fn Scenario.outside(self, hour: Size) -> Temperature {
  mean = match self {
    :winter => -2 * degree - 30 * hour
    :cold_snap => -4 * degree - 200 * min(hour, 50)
    :thaw => 2 * degree + 80 * hour
  }

  mean + daily_swing[hour % 24] * 100
}

pub fn Scenario.price(self, hour: Size) -> Int {
  usual = match self {
    :winter => winter_prices[hour % 24]
    :cold_snap => cold_snap_prices[hour % 24]
    :thaw => thaw_prices[hour % 24]
  }

  // No two days in a row have quite the same prices.
  if (hour / 24) % 2 == 0 { usual } else { usual * 115 / 100 }
}

// The forecast is always a little wrong. These are its errors, in tenths of a degree.
const misses = [0, 4, 8, 10, 9, 5, 0, -3, -7, -11, -14, -15, -12, -8, -5, -2, -1]

pub const worst_miss: Temperature = 1500

pub fn forecast_error(hour: Size) -> Temperature {
  claim result.abs() <= worst_miss

  misses[hour % misses.size] * 100
}
