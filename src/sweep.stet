// The finished sweep, as a caller gets it.

part clearance

import ./honesty { is_blind_at_missing_echoes }
import ./readings { Angle, ClockOffset, Micros, Reading, full_turn }
import ./sectors { Sector, covers, is_in_range, is_in_sectors, separation }

// Why a sweep is uncorrected. Either the wheel samples don't cover it, or it has no offset, so that
// there's no telling which samples would. C programs use this name.
pub type Uncovered =
  // There's no wheel sample at or before the sweep's first reading.
  | wheels_start_late
  // There's no sample at or after its last reading.
  | wheels_end_early
  // Two samples are more than max_wheel_gap apart.
  | wheel_gap
  // A count changed faster than max_wheel_speed allows.
  | wheel_jump
  // The sweep has no confirmed offset from the wheels' clock. This comes before the other reasons.
  | clock_unknown

// An uncorrected sweep's points and blind sectors are just where the sensor reported them.
pub type Correction = uncorrected(Uncovered) | corrected

// An echo, in millimeters from the sensor. x is toward its zero mark, and y is to the left of that.
pub data Point {
  x: F64,
  y: F64,
  // The same place, as a direction and a distance.
  angle: Angle,
  distance: F64,
  // The index of the reading that it came from.
  reading: Size,
}

// One revolution. If it's corrected, it's as seen from where the sensor was at `end_time`.
pub data Sweep {
  // These are on the sensor's clock, as the readings' times are.
  start_time: Micros,
  end_time: Micros,
  correction: Correction,
  // Every reading, with or without an echo, as the sensor reported it.
  readings: List<Reading>,
  // One point for each reading that has an echo, in the same order.
  points: List<Point>,
  // The directions about which nothing is known, in rising order. Never treat them as open.
  blind: List<Sector>,
  // Add this to the sweep's times to put them on the wheels' clock. It's none unless it was
  // confirmed, and always 0 if the clock is shared.
  clock_offset: ClockOffset?,
}

// Returns whether nothing is known in this direction. It may be negative, or over a full turn.
export fn Sweep.is_blind(self, angle: Int) -> Bool {
  claim result == covers(@blind, angle)

  is_in_sectors(@blind, angle)
}
