// Drives a builder with data that makes no physical sense.

import ../sweeps { Builder }
import ../src/readings { Angle }
import ../src/settings { Settings }
import ../src/sweep { Sweep }
import ../src/wire { Fields }
import ./helpers { only_sweep }

// Times are close together, so that packets and wheel samples often overlap.
type Millisecond = Int where 0 <= it <= 200
type Spacing = u16 where 1 <= it <= 2000
type Span = Int where 0 <= it < 18_000
type Steps = List<Step> where it.size <= 40

type Step =
  | packet(Millisecond, Spacing, Angle, Span, [u16; 16])
  | noise(List<u8>)
  | wheels(Millisecond, i8, i8)
  | flush

fn expect_usable(sweep: Sweep) {
  expect sweep.points.all(point => point.x.is_finite() and point.y.is_finite())
  if sweep.points.is_empty() { expect sweep.is_blind(sweep.readings[0].angle) }
}

test "every reading comes out once and in order, whatever happens around it" (
  settings: Settings,
  steps: Steps,
) {
  var builder = Builder(settings), sent = List<Int>(), sweeps = List<Sweep>()
  for step in steps {
    match step {
      :packet(ms, interval, angle, span, distances) => {
        (first_angle, last_angle) = (u16(angle), u16((angle + span) % 36_000))
        fields = Fields { time: u64(ms * 1000), interval, first_angle, last_angle, distances }
        builder.push_bytes(fields.bytes())
        for i in 0..16 { sent.push(ms * 1000 + i * interval) }
      }
      :noise(bytes) => builder.push_bytes(bytes)
      :wheels(ms, left, right) => builder.push_wheels(ms * 1000, left, right) catch :repeated {}
      :flush => builder.flush()
    }

    sweeps.append(builder.take_sweeps())
  }

  builder.flush()
  sweeps.append(builder.take_sweeps())
  expect sweeps.flat_map(sweep => sweep.readings.map(reading => Int(reading.time))) == sent
  for sweep in sweeps { expect_usable(sweep) }
}

test "the fastest turn that any settings allow is still worked out" {
  settings = Settings {
    ..Settings(100_000.0, 1.0),
    sensor_forward: 100_000.0,
    max_wheel_speed: 1_000_000.0,
    max_sweep_time: 60_000_000,
  }

  // Each sample is a tick further, which counts as possible however little time has passed.
  var builder = Builder(settings)
  for time in 0..=15_000 { builder.push_wheels(time, i32(-time), i32(time)) }
  builder.push_bytes(Fields { interval: 1000 }.bytes())

  sweep = only_sweep(edit builder)
  expect sweep.correction == :corrected
  expect_usable(sweep)
}
