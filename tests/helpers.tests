// What the tests of a whole builder share: a robot, two sensors and the wheels.

import ../sweeps { Builder }
import ../src/settings { Settings }
import ../src/sweep { Clearance, Correction, Sweep }
import ../src/wheels { WheelSample }
import ../src/wire { Fields }

pub const robot = Settings(1.0, 200.0)
pub const own_clock = Settings { ..robot, sensor_has_own_clock: true, fixed_delay: 1000 }

// The nth packet of the usual sensor, which takes a reading every 0.9 degrees and 250 microseconds.
// So a packet takes 4 ms, and a revolution is exactly 25 of them.
pub fn packet(n: Int, start: Int, distance: u16 = 2000) -> Fields {
  Fields {
    time: u64(start),
    interval: 250,
    first_angle: u16(1440 * n % 36_000),
    last_angle: u16((1440 * n + 1350) % 36_000),
    distances: [distance; 16],
  }
}

// Pushes the usual sensor's first revolution. `distance_at` is given each reading's angle.
pub fn push_revolution(
  edit builder: Builder,
  distance_at: fn(Int) -> u16,
  lost_packet: Int? = none,
) {
  for n in 0..25 {
    var fields = packet(n, 4000 * n)
    for i in 0..16 { fields.distances[i] = distance_at(1440 * n + 90 * i) }
    if lost_packet != n { builder.push_bytes(fields.bytes()) }
  }
}

// The packet that an uneven sensor begins at this time. It turns a degree every 250 microseconds,
// so a revolution takes 90 ms and 22.5 packets, and the packet at 88 ms straddles zero.
pub fn uneven_packet(ms: Int, distance: u16 = 1000) -> Fields {
  Fields {
    time: u64(ms * 1000),
    interval: 250,
    first_angle: u16(ms * 400 % 36_000),
    last_angle: u16((ms * 400 + 1500) % 36_000),
    distances: [distance; 16],
  }
}

// Pushes the uneven sensor's packets, one every 4 ms, up to but not including `to_ms`.
pub fn spin(edit builder: Builder, from_ms: Int, to_ms: Int, distance: u16 = 1000) {
  for ms in from_ms..to_ms by 4 { builder.push_bytes(uneven_packet(ms, distance).bytes()) }
}

// Pushes the wheels every 10 ms, up to and including `to_ms`. The speed is in meters a second.
pub fn drive(edit builder: Builder, from_ms: Int, to_ms: Int, speed: Int) {
  for ms in from_ms..=to_ms by 10 {
    builder.push_wheels(ms * 1000, i32(ms * speed), i32(ms * speed))
  }
}

// A sample every 10 ms for the usual sensor's first revolution. `counts_at` is given its number.
pub fn samples(counts_at: fn(Int) -> (Int, Int)) -> List<WheelSample> {
  List.filled_by(11, n => {
    (left, right) = counts_at(n)
    WheelSample { time: 10_000 * n, left: i32(left), right: i32(right) }
  })
}

// The same, for wheels that roll this many ticks from each sample to the next.
pub fn steady(left: Int, right: Int) -> List<WheelSample> { samples(n => (n * left, n * right)) }

pub fn push_samples(edit builder: Builder, wheels: [WheelSample]) {
  for sample in wheels { builder.push_wheels(sample.time, sample.left, sample.right) }
}

pub fn take_labels(edit builder: Builder) -> List<Correction> {
  builder.take_sweeps().map(sweep => sweep.correction)
}

pub fn only_sweep(edit builder: Builder) -> Sweep {
  builder.flush()
  [sweep] = builder.take_sweeps() else panic("there's one sweep")
  sweep
}

// Returns the sweep of one revolution, which has to be corrected unless there are no samples.
pub fn scan(
  wheels: [WheelSample],
  distance_at: fn(Int) -> u16,
  lost_packet: Int? = none,
  settings: Settings = robot,
) -> Sweep {
  var builder = Builder(settings)
  push_revolution(edit builder, distance_at, lost_packet)
  push_samples(edit builder, wheels)
  sweep = only_sweep(edit builder)
  expect (sweep.correction is :corrected) != wheels.is_empty()
  sweep
}

pub fn rounded(millimeters: F64) -> F64 { (millimeters * 100.0).round() / 100.0 }

// Returns the clearance, to the nearest 0.01 mm.
pub fn ask(sweep: Sweep, direction: Int, spread: Int) -> Clearance {
  :clear_to(distance) = sweep.clearance(direction, spread) else return :unknown
  :clear_to(rounded(distance))
}

// Returns x and y, to the nearest 0.01 mm.
pub fn first_point(sweep: Sweep) -> (F64, F64) {
  (rounded(sweep.points[0].x), rounded(sweep.points[0].y))
}
