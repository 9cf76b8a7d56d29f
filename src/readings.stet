// What the sensor measures, and the units that it measures in.

export const full_turn = 36_000
pub const half_turn = 18_000
pub const max_time = 1 << 62
const max_interval = 60_000_000

// Microseconds on the sensor's clock or the wheels'.
pub type Micros = Int where 0 <= it <= max_time

// What's added to a time on the sensor's clock to give the same moment on the wheels'.
pub type ClockOffset = Int where -max_time - max_interval <= it < max_time

// Hundredths of a degree, counterclockwise from the sensor's zero mark when seen from above.
pub type Angle = Int where 0 <= it < full_turn

// Millimeters from the sensor's axis.
pub type Distance = Int where 1 <= it < 0xffff

// One measurement, as the sensor reported it.
pub data Reading {
  time: Micros,
  angle: Angle,
  // This is none if no echo came back, which doesn't mean that nothing is there.
  distance: Distance?,
}

// A length of time in microseconds, of up to a minute.
pub type Interval = Int where 1 <= it <= max_interval
pub type IntervalOrZero = Int where 0 <= it <= max_interval

pub fn to_radians(hundredths: Int) -> F64 { (F64(hundredths) / 100.0).to_radians() }
