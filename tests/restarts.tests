// Restarts the clock under a builder, and checks that its two sides are never mixed.

import ../sweeps { Builder }
import ../src/correction { Correction }
import ../src/settings { Settings }
import ../src/wire { Fields }

const robot = Settings(1.0, 200.0)

// Pushes a packet every 4 ms, from a sensor that sees 1000 mm all round and turns once in 90 ms.
fn scan(edit builder: Builder, from_ms: Int, to_ms: Int) {
  for ms in from_ms..to_ms by 4 {
    (first_angle, last_angle) = (u16(ms * 400 % 36_000), u16((ms * 400 + 1500) % 36_000))
    fields = Fields { time: u64(ms * 1000), interval: 250, first_angle, last_angle }
    builder.push_bytes(fields.bytes())
  }
}

// Pushes the wheels every 10 ms. The speed is in meters a second.
fn drive(edit builder: Builder, from_ms: Int, to_ms: Int, speed: Int) {
  for ms in from_ms..=to_ms by 10 {
    builder.push_wheels(ms * 1000, i32(ms * speed), i32(ms * speed))
  }
}

// Returns each sweep's start in milliseconds, its label, and the distance of its first point.
fn outcome(edit builder: Builder) -> List<(Int, Correction, F64)> {
  builder.flush()
  builder.take_sweeps()
    .map(sweep => (sweep.start_time / 1000, sweep.correction, sweep.points[0].distance.round()))
}

test "a sweep that's open when the wheels restart is settled with the samples from before" {
  var builder = Builder(robot)
  drive(edit builder, 500, 540, speed: 0)
  scan(edit builder, 500, 540)
  drive(edit builder, 0, 810, speed: 1)
  scan(edit builder, 800, 808)
  expect outcome(edit builder) == [(500, :corrected, 1000.0), (800, :corrected, 994.0)]
}

test "samples from after a restart don't make up for those that were missing before it" {
  var builder = Builder(robot)
  drive(edit builder, 500, 530, speed: 0)
  scan(edit builder, 500, 540)
  drive(edit builder, 0, 800, speed: 1)
  expect outcome(edit builder) == [(500, :uncorrected(:wheels_end_early), 1000.0)]
}

test "the wheels' restart is noticed though their earlier samples have been forgotten" {
  var builder = Builder(robot)
  drive(edit builder, 5000, 5000, speed: 0)
  scan(edit builder, 5000, 5004)
  scan(edit builder, 500, 540)
  expect builder.push_wheels(5_000_000, 0, 0) fails :repeated
  drive(edit builder, 0, 800, speed: 1)
  expect outcome(edit builder)[1] == (500, :uncorrected(:wheels_start_late), 1000.0)
}
