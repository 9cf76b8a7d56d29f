// Describes the robot, and how far its data is trusted.

import ./readings { Angle, Interval, IntervalOrZero }

// The ranges are far wider than any robot needs. They keep out zeros, NaNs and infinities.
pub type Length = F64 where 0.000_001 <= it <= 100_000.0
pub type TrackWidth = F64 where 1.0 <= it <= 100_000.0
pub type SignedLength = F64 where -100_000.0 <= it <= 100_000.0
pub type Speed = F64 where 1.0 <= it <= 1_000_000.0

// Lengths are in millimeters, times in microseconds, and angles in hundredths of a degree.
pub data Settings {
  // How far a wheel rolls forward when its count goes up by one.
  millimeters_per_tick: Length,
  // The distance between the two wheels.
  track_width: TrackWidth,
  // How far the sensor is ahead of the point midway between the wheels, and to its left.
  sensor_forward: SignedLength = 0.0,
  sensor_left: SignedLength = 0.0,
  // Where the sensor's zero mark points, counterclockwise from straight ahead.
  sensor_heading: Angle = 0,
  // A sweep is ended after this long, even if the sensor hasn't come round to zero.
  max_sweep_time: Interval = 1_000_000,
  // How far behind the sensor's bytes the wheel samples may be pushed, or how far ahead.
  max_lag: Interval = 250_000,
  // Wheel samples that are further apart than this don't cover the time between them.
  max_wheel_gap: Interval = 100_000,
  // A count that changes faster than this, in millimeters a second, was reset or misread.
  max_wheel_speed: Speed = 5000.0,
  // Neighboring beams or echoes that are further apart than this have a blind sector between them.
  max_angle_gap: Angle = 300,
  // Blind sectors allow for obstacles that are at least this far from the sensor's final position.
  min_range: Length = 200.0,
  // Whether the packets' times are on another clock than the wheels'. If not, arrival times and
  // the next three settings are ignored.
  sensor_has_own_clock: Bool = false,
  // The least time from a packet's last reading to its arrival.
  fixed_delay: IntervalOrZero = 0,
  // A packet agrees with a sweep's offset if that makes it no more than this much late.
  clock_tolerance: IntervalOrZero = 2000,
  // Packets that arrived up to this long before a sweep's last one count toward its offset. Those
  // that agree have to span half of this to confirm it.
  clock_window: Interval = 1_000_000,
}

// Returns the default settings for a robot with these wheels.
export fn Settings.new(millimeters_per_tick: Length, track_width: TrackWidth) -> Settings {
  Settings { millimeters_per_tick, track_width }
}
