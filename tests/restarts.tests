// Restarts a shared clock under a builder, and checks that its two sides are never mixed. The tests
// for a sensor that has its own clock are in own_clock.tests.

import ../sweeps { Builder }
import ../src/sweep { Correction, Sweep }
import ./helpers { drive, robot, spin, take_labels }

// Returns each sweep's start in milliseconds, its label, and the distance of its first point.
fn outcome(edit builder: Builder) -> List<(Int, Correction, F64)> {
  builder.flush()
  builder.take_sweeps()
    .map(sweep => (sweep.start_time / 1000, sweep.correction, sweep.points[0].distance.round()))
}

test "wheel samples from before the sensor's clock went back aren't used" {
  var builder = Builder(robot)
  drive(edit builder, 0, 200, speed: 0)
  spin(edit builder, 0, 120)
  spin(edit builder, 0, 92)
  builder.flush()
  late = Correction.uncorrected(:wheels_start_late)
  expect take_labels(edit builder) == [:corrected, :corrected, late, late]
}

test "sweeps are corrected again after both clocks restart" {
  var builder = Builder(robot)
  drive(edit builder, 4000, 4050, speed: 0)
  spin(edit builder, 4000, 4080)
  drive(edit builder, 0, 0, speed: 0)
  expect take_labels(edit builder) == [:corrected, :uncorrected(:wheels_end_early)]

  // The fourth sweep is the first to begin after both streams have run for `max_lag`.
  for ms in 0..380 by 20 {
    spin(edit builder, ms, ms + 20)
    drive(edit builder, ms + 10, ms + 20, speed: 0)
  }

  late = Correction.uncorrected(:wheels_start_late)
  expect take_labels(edit builder) == [late, late, late, :corrected]
}

test "a sweep that's open when the wheels restart is settled with the samples from before" {
  var builder = Builder(robot)
  drive(edit builder, 500, 540, speed: 0)
  spin(edit builder, 500, 540)
  drive(edit builder, 0, 810, speed: 1)
  spin(edit builder, 800, 808)
  expect outcome(edit builder) == [(500, :corrected, 1000.0), (800, :corrected, 994.0)]
}

test "samples from after a restart don't make up for those that were missing before it" {
  var builder = Builder(robot)
  drive(edit builder, 500, 530, speed: 0)
  spin(edit builder, 500, 540)
  drive(edit builder, 0, 800, speed: 1)
  expect outcome(edit builder) == [(500, :uncorrected(:wheels_end_early), 1000.0)]
}

test "the wheels' restart is noticed though their earlier samples have been forgotten" {
  var builder = Builder(robot)
  drive(edit builder, 5000, 5000, speed: 0)
  spin(edit builder, 5000, 5004)
  spin(edit builder, 500, 540)
  expect builder.push_wheels(5_000_000, 0, 0) fails :repeated
  drive(edit builder, 0, 800, speed: 1)
  expect outcome(edit builder)[1] == (500, :uncorrected(:wheels_start_late), 1000.0)
}

test "a packet that was on its way when the wheels restarted isn't corrected" {
  var builder = Builder(robot)
  drive(edit builder, 500, 540, speed: 0)
  lag = each(0, 250)
  drive(edit builder, 0, lag, speed: 1)
  spin(edit builder, 500, 540)
  drive(edit builder, lag + 10, 810, speed: 1)
  spin(edit builder, 800, 808)
  expect outcome(edit builder)
    == [(500, :uncorrected(:wheels_start_late), 1000.0), (800, :corrected, 994.0)]
}

test "wheel samples that were on their way when the sensor restarted correct nothing" {
  var builder = Builder(robot)
  spin(edit builder, 500, 540)
  spin(edit builder, 0, 4)
  drive(edit builder, 350, 540, speed: 1)
  spin(edit builder, 4, 540)
  expect outcome(edit builder).all(((_, label, _)) => label is :uncorrected(_))
}

test "a backlog of old packets that arrives just after the wheels restart isn't corrected" {
  var builder = Builder(robot)
  drive(edit builder, 0, 540, speed: 0)
  drive(edit builder, 0, 240, speed: 1)
  spin(edit builder, 200, 240)
  expect outcome(edit builder) == [(200, :uncorrected(:wheels_start_late), 1000.0)]
}

test "readings from between two quick restarts aren't corrected with samples from after them" {
  var builder = Builder(robot)
  drive(edit builder, 5000, 5040, speed: 0)
  spin(edit builder, 5000, 5040)
  drive(edit builder, 0, 100, speed: 0)

  // The sensor is 100 ms behind, so it shows the first restart after the wheels show the second.
  drive(edit builder, 0, 0, speed: 1)
  for ms in 0..100 by 20 {
    spin(edit builder, ms, ms + 20)
    drive(edit builder, ms + 10, ms + 20, speed: 1)
  }

  late = Correction.uncorrected(:wheels_start_late)
  expect outcome(edit builder)
    == [(5000, :corrected, 1000.0), (0, late, 1000.0), (90, late, 1000.0)]
}

test "one wild wheel time doesn't shut out the good ones after it" {
  var builder = Builder(robot)
  builder.push_wheels(1 << 62, 0, 0)
  drive(edit builder, 0, 260, speed: 0)
  spin(edit builder, 0, 92)
  expect take_labels(edit builder) == [:corrected]
}

test "a wild wheel time in mid-run costs only the sweeps that begin within `max_lag` of it" {
  var builder = Builder(robot)
  drive(edit builder, 4500, 4540, speed: 0)
  spin(edit builder, 4500, 4540)
  builder.push_wheels(1 << 62, 0, 0)
  for ms in 4540..4940 by 20 {
    drive(edit builder, ms + 10, ms + 20, speed: 0)
    spin(edit builder, ms, ms + 20)
  }

  late = Correction.uncorrected(:wheels_start_late)
  expect outcome(edit builder)
    == [(4500, Correction.corrected, 1000.0)]
      + [4540, 4590, 4680, 4770].map(ms => (ms, late, 1000.0))
      + [(4860, :corrected, 1000.0)]
}

type Stream = sensor | wheels
type Lag = Int where 0 <= it <= 240
type Silence = Int where 0 <= it <= 1200

// The old clock runs for longer than any lag, so the first time from the new one does go back.
type Uptime = Int where 260 <= it <= 1000

// In the tests below, the robot drives at n meters a second and reads 1000 + n mm in the nth boot,
// counting from 0. So a point shows which boot it and its wheel samples came from.
fn expect_one_boot(sweep: Sweep) {
  first = sweep.readings[0]
  expect sweep.readings.all(reading => reading.distance == first.distance)

  distance = F64(first.distance else panic("every reading has an echo"))
  driven = (distance - 1000.0) * F64(sweep.end_time - first.time) / 1000.0
  reported_x = distance * (F64(first.angle) / 100.0).to_radians().cos()
  expect sweep.points[0].x.is_near(reported_x - driven, 1e-6)
}

test "no sweep is corrected across a restart, however the streams lag or fall silent" (
  uptime: Uptime,
  lagging: Stream,
  lag: Lag,
  quiet: Stream,
  silence: Silence,
) {
  check_one_restart(uptime, lagging, lag, quiet, silence)
}

test "nor if the wheels come back at the very time at which they stopped" {
  check_one_restart(260, each(Stream.all), 100, :wheels, 250)
}

fn check_one_restart(uptime: Uptime, lagging: Stream, lag: Lag, quiet: Stream, silence: Silence) {
  var builder = Builder(robot), last_wheel_ms = -1
  for now in 0..uptime + 2000 {
    for stream in Stream.all {
      sent = now - if stream == lagging { lag } else { 0 }
      is_after = sent >= uptime
      ms = if is_after { sent - uptime } else { sent }
      if ms < 0 or (is_after and stream == quiet and ms < silence) { continue }

      match stream {
        :wheels => if ms == last_wheel_ms {
          // The wheels came back at the very time at which they stopped.
          expect drive(edit builder, ms, ms, speed: 1) fails :repeated
        } else if ms % 10 == 0 {
          drive(edit builder, ms, ms, speed: if is_after { 1 } else { 0 })
          last_wheel_ms = ms
        }
        :sensor => if ms % 4 == 0 and ms > 0 {
          spin(edit builder, ms - 4, ms, if is_after { 1001 } else { 1000 })
        }
      }
    }
  }

  corrected = builder.take_sweeps().filter(sweep => sweep.correction is :corrected)
  for sweep in corrected { expect_one_boot(sweep) }

  // Correction resumes within two sweeps of both streams being back and the wait being over. A
  // quiet stream that goes back starts a wait of its own.
  wait_ends = if silence < uptime { silence + 250 } else { max(silence, 250) }

  resumed = corrected.first_where(sweep => sweep.readings[0].distance == 1001)
  expect resumed is some(sweep) and sweep.start_time / 1000 <= wait_ends + lag + 180
}

type Brief = Int where 1 <= it <= 250
type Startup = Int where 0 <= it <= 250

// One run of the clock, in milliseconds. Each stream is silent until it has started up.
data Boot { length: Int, sensor_starts: Int = 0, wheels_start: Int = 0 }
type Brownouts = List<(Brief, Startup, Startup)> where it.size <= 3

test "no sweep is corrected across any of several quick restarts" (
  uptime: Uptime,
  brownouts: Brownouts,
  last_sensor_start: Startup,
  last_wheel_start: Startup,
  lagging: Stream,
  lag: Lag,
) {
  var boots: List<Boot> = [Boot { length: uptime + 10 }]
  for (length, sensor_starts, wheels_start) in brownouts {
    // Silences are scaled down, so that a stream is usually heard in a boot.
    boots.push(Boot {
      length,
      sensor_starts: sensor_starts * length / 200,
      wheels_start: wheels_start * length / 200,
    })
  }

  boots.push(Boot {
    length: 1200,
    sensor_starts: last_sensor_start,
    wheels_start: last_wheel_start,
  })

  moments = List.filled_by(boots.size, n => List.filled_by(boots[n].length, ms => (n, ms))).join([])

  var builder = Builder(robot)
  for now in 0..moments.size {
    for stream in Stream.all {
      (n, ms) = moments.get(now - if stream == lagging { lag } else { 0 }) else continue
      match stream {
        :wheels => if ms % 10 == 0 and ms >= boots[n].wheels_start {
          drive(edit builder, ms, ms, speed: n) catch :repeated {}
        }
        :sensor => if ms % 4 == 0 and ms - 4 >= boots[n].sensor_starts {
          spin(edit builder, ms - 4, ms, u16(1000 + n))
        }
      }
    }
  }

  corrected = builder.take_sweeps().filter(sweep => sweep.correction is :corrected)
  for sweep in corrected { expect_one_boot(sweep) }

  // Correction resumes within two sweeps of the later stream's having run for `max_lag`.
  resumed = corrected.first_where(sweep => sweep.readings[0].distance == 1000 + boots.size - 1)
  expect resumed is some(sweep)
    and sweep.start_time / 1000 <= max(last_sensor_start, last_wheel_start) + 250 + lag + 180
}
