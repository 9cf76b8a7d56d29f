// Checks that each setting takes effect, at values on both sides of its default.

import ../sweeps { Builder }
import ../src/sectors { Sector }
import ../src/settings { Settings }
import ../src/sweep { Sweep }
import ../src/wire { Fields }
import ./helpers { drive, only_sweep, robot, take_labels }

// Pushes a reading for each of the 16 milliseconds from `ms`, from a sensor that has stalled.
fn stall(edit builder: Builder, ms: Int) {
  builder.push_bytes(Fields { time: u64(ms * 1000), interval: 1000, last_angle: 0 }.bytes())
}

// Returns the sweep of one packet, during which the wheels roll this many ticks.
fn sweep_of(settings: Settings, fields: Fields, left: i32, right: i32, end: Int = 15_000) -> Sweep {
  var builder = Builder(settings)
  builder.push_wheels(0, 0, 0)
  builder.push_wheels(end, left, right)
  builder.push_bytes(Fields { ..fields, interval: 1000 }.bytes())
  only_sweep(edit builder)
}

fn starts_at(sweep: Sweep, x: F64, y: F64) -> Bool {
  (sweep.points[0].x - x).hypot(sweep.points[0].y - y) < 1e-6
}

test "millimeters_per_tick scales how far the robot drove" {
  scale = each(0.25, 2.0)
  expect starts_at(sweep_of(Settings(scale, 200.0), Fields {}, 20, 20), 1000.0 - 20.0 * scale, 0.0)
}

test "track_width and the sensor's mount decide where a turn leaves a point" {
  (track_width, forward, left) = (each(100.0, 400.0), each(0.0, 80.0), each(0.0, -30.0))
  settings = Settings { ..Settings(1.0, track_width), sensor_forward: forward, sensor_left: left }
  (sin, cos) = ((40.0 / track_width).sin(), (40.0 / track_width).cos())

  // The robot turns left on the spot, so the point turns right about the middle of its axle.
  ahead = forward + 1000.0
  expect starts_at(
    sweep_of(settings, Fields {}, -20, 20),
    ahead * cos + left * sin - forward,
    left * cos - ahead * sin - left,
  )
}

test "sensor_heading decides which way the robot drove, as the sensor sees it" {
  settings = Settings { ..robot, sensor_heading: 9000 }
  expect starts_at(sweep_of(settings, Fields {}, 20, 20), 1000.0, 20.0)
}

test "max_sweep_time ends a stalled sensor's sweep" {
  limit_ms = each(100, 2000)
  var builder = Builder(Settings { ..robot, max_sweep_time: limit_ms * 1000 })
  for ms in 0..3000 by 16 { stall(edit builder, ms) }
  expect builder.take_sweeps()[0].end_time == limit_ms * 1000
}

test "max_lag is how long a sweep waits for the wheels" {
  lag_ms = each(50, 600)
  var builder = Builder(Settings { ..robot, max_sweep_time: 15_000, max_lag: lag_ms * 1000 })
  stall(edit builder, 0)
  var later = copy builder

  stall(edit builder, lag_ms)
  expect take_labels(edit builder).is_empty()
  stall(edit later, lag_ms + 1)
  expect take_labels(edit later) == [:uncorrected(:wheels_start_late)]
}

test "max_sweep_time and max_lag are how long wheel samples are kept" {
  (sweep_ms, lag_ms, extra_ms) = (each(100, 2000), each(50, 600), each(0, 10))
  settings = Settings { ..robot, max_sweep_time: sweep_ms * 1000, max_lag: lag_ms * 1000 }
  var builder = Builder(settings)
  drive(edit builder, 0, sweep_ms + lag_ms + extra_ms, speed: 0)
  stall(edit builder, 0)
  builder.flush()
  expect take_labels(edit builder)
    == [if extra_ms == 0 { :corrected } else { :uncorrected(:wheels_start_late) }]
}

test "max_lag is how long the other stream is doubted after a restart" {
  (lag_ms, extra_ms) = (each(50, 600), each(0, 1))
  var builder = Builder(Settings { ..robot, max_lag: lag_ms * 1000 })
  for ms in [1000, 0, lag_ms + extra_ms] { builder.push_wheels(ms * 1000, 0, 0) }
  stall(edit builder, 1000)
  for ms in [1000, 1015] { builder.push_wheels(ms * 1000, 0, 0) }
  builder.flush()
  expect take_labels(edit builder)
    == [if extra_ms == 0 { :uncorrected(:wheels_start_late) } else { :corrected }]
}

test "max_wheel_gap is how far apart two samples can be" {
  gap = each(20_000, 300_000)
  settings = Settings { ..robot, max_wheel_gap: gap }
  expect sweep_of(settings, Fields {}, 0, 0, end: gap).correction == :corrected
  expect sweep_of(settings, Fields {}, 0, 0, end: gap + 1).correction == :uncorrected(:wheel_gap)
}

test "max_wheel_speed is how fast either count can change, either way" {
  meters_a_second = each(1, 20)
  settings = Settings { ..robot, max_wheel_speed: F64(meters_a_second * 1000) }
  (left, right) = each((1, 0), (-1, 0), (0, 1), (0, -1))

  // One tick is allowed on top of the speed.
  (ticks, is_jump) = each((meters_a_second * 20 + 1, false), (meters_a_second * 20 + 2, true))
  expect sweep_of(
    settings,
    Fields {},
    i32(left * ticks),
    i32(right * ticks),
    end: 20_000,
  ).correction == if is_jump { :uncorrected(:wheel_jump) } else { :corrected }
}

test "max_angle_gap is how far apart two echoes can be, in any sweep" {
  (gap, wheels_end) = (each(100, 500), each(15_000, 1))
  settings = Settings { ..robot, max_angle_gap: gap }
  close = sweep_of(settings, Fields { last_angle: u16(15 * gap) }, 0, 0, wheels_end)
  expect close.blind == [Sector { first: 0, last: 0 }, Sector { first: 15 * gap, last: 35_999 }]

  apart = sweep_of(settings, Fields { last_angle: u16(15 * (gap + 1)) }, 0, 0, wheels_end)
  expect apart.blind == [Sector { first: 0, last: 35_999 }]
}

test "min_range is where a swallowed beam's blind sector begins" {
  // The beam goes to the left, and the robot then drives 50 mm forward.
  var distances: [u16; 16] = [1000; 16]
  distances[0] = 0
  fields = Fields { first_angle: 9000, last_angle: 16_500, distances }

  // These are the angles whose cosines are -50 / 100 and -50 / 500.
  (min_range, near_end) = each((100.0, 12_000), (500.0, 9574))
  sweep = sweep_of(Settings { ..robot, min_range, max_angle_gap: 600 }, fields, 50, 50)
  expect sweep.is_blind(9000) and sweep.is_blind(near_end)

  // The sector goes on to the next beam, which is 5 degrees further round.
  expect not sweep.is_blind(near_end + 500)
}
