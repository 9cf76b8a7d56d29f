// Answers that a user might not expect. The README warns of each one.

import ../sweeps { Builder }
import ../src/sectors { Sector }
import ../src/settings { Settings }
import ../src/sweep { Correction }
import ../src/wire { Fields }
import ./helpers {
  ask, drive, first_point, own_clock, packet, robot, samples, scan, steady, take_labels,
}

// The robot in the README's example, but with a shared clock.
const example = Settings { ..Settings(0.05, 250.0), sensor_forward: 80.0, min_range: 120.0 }

test "a parked wheel on the edge of a coarse encoder's slot moves a wall by 157 mm" {
  wheels = samples(n => (0, if n < 5 { 0 } else { 1 }))
  sweep = scan(wheels, _ => 2000, settings: Settings(10.2, 130.0))
  expect first_point(sweep) == (1988.75, -156.56)
}

test "the example's robot can't see ahead in a right turn of 14 degrees a second" {
  sweep = scan(steady(6, -6), _ => 2000, settings: example)
  expect sweep.blind == [Sector { first: 0, last: 229 }, Sector { first: 35_910, last: 35_999 }]
  expect ask(sweep, 0, 1500) == :unknown
}

test "it can in a slower turn, or with its zero mark to one side" {
  slower = scan(steady(5, -5), _ => 2000, settings: example)
  expect slower.blind.is_empty() and ask(slower, 0, 1500) == :clear_to(1999.99)

  sideways = Settings { ..example, sensor_heading: 27_000 }
  expect scan(steady(6, -6), _ => 2000, settings: sideways).blind.is_empty()
}

test "an angle that steps back across zero gives an extra sweep that's almost all blind" {
  var builder = Builder(robot)
  for n in 0..50 {
    usual = packet(n, 4000 * n)
    fields = match n {
      24 => Fields { ..usual, first_angle: 34_650, last_angle: 0 }
      25 => Fields { ..usual, first_angle: 35_990, last_angle: 1340 }
      else => usual
    }

    builder.push_bytes(fields.bytes())
  }

  drive(edit builder, 0, 200, speed: 0)
  builder.flush()

  sweeps = builder.take_sweeps()
  expect sweeps.all(sweep => sweep.correction == :corrected)
  expect sweeps.map(sweep => (sweep.readings.size, sweep.blind))
    == [(399, []), (2, [Sector { first: 0, last: 35_990 }]), (399, [])]
}

// Returns the labels of a parked robot's 20 sweeps. The two functions are given a packet's number.
fn labels_of_500_packets(
  settings: Settings,
  start_of: fn(Int) -> Int,
  arrival_of: fn(Int) -> Int,
) -> List<Correction> {
  var builder = Builder(settings), n = 0
  for time in 0..=2_100_000 by 10_000 {
    while n < 500 and arrival_of(n) < time {
      builder.push_bytes_at(packet(n, start_of(n)).bytes(), arrival_of(n))
      n += 1
    }

    builder.push_wheels(time, 0, 0)
  }

  builder.flush()
  take_labels(edit builder)
}

fn corrected(count: Size) -> List<Correction> { List.filled(count, Correction.corrected) }

fn unknown(count: Size) -> List<Correction> {
  List.filled(count, Correction.uncorrected(:clock_unknown))
}

test "a clock that gains 0.3% is followed, but with 0.5% no sweep is corrected" {
  (period, expected) = each((4012, unknown(5) + corrected(15)), (4020, unknown(20)))
  expect labels_of_500_packets(own_clock, n => 70_000_000 + period * n, n => 4750 + 4000 * n)
    == expected
}

test "a port that's read on a timer needs a tolerance of the time between packets" {
  (clock_tolerance, expected) = each(
    (2000, unknown(9) + corrected(6) + unknown(2) + corrected(3)),
    (4000, unknown(5) + corrected(15)),
  )

  labels = labels_of_500_packets(
    Settings { ..own_clock, clock_tolerance },
    n => 70_000_000 + 4000 * n,
    n => (4750 + 4000 * n).round_up(20_100),
  )

  expect labels == expected
}

test "a sensor whose clock paused keeps its old offset for two sweeps" {
  var builder = Builder(Settings { ..example, sensor_has_own_clock: true, fixed_delay: 1000 })
  for now in 0..=1_710_000 by 250 {
    if now % 10_000 == 0 { builder.push_wheels(now, 0, 0) }
    n = (now - 4750) / 4000
    if now >= 4750 and now == 4750 + 4000 * n and not (160 <= n <= 234) {
      builder.push_bytes_at(
        packet(n, 70_000_000 + 4000 * n - if n > 234 { 300_000 } else { 0 }).bytes(),
        now,
      )
    }
  }

  // These begin with packets 150, 250, 275 and so on to 400.
  sweeps = builder.take_sweeps()
  expect sweeps[6..].map(sweep => Int(sweep.start_time))
    == List.filled_by(8, i => 70_600_000 + 100_000 * i)

  expect sweeps[6..].map(sweep => sweep.correction) == corrected(2) + unknown(5) + corrected(1)

  expect sweeps[6].clock_offset == -70_000_000 and sweeps[7].clock_offset == -70_000_000
  expect sweeps[13].clock_offset == -69_700_000
}
