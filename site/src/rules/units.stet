// Heat, temperature and money are whole numbers of small units, so that the books balance exactly.

// Heat, in watt-hours.
pub type Heat = Int

// A temperature, in thousandths of a degree Celsius.
pub type Temperature = Int

// Money, in thousandths of a dollar. That's what a kilowatt-hour costs at $1 a megawatt-hour.
pub type Money = Int

pub const degree = 1000
pub const dollar = 1000
pub const megawatt_hour = 1_000_000

// The simulation moves in steps of five minutes.
pub const minutes_a_step = 5
pub const steps_an_hour = 12
