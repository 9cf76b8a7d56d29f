// The tests of what's blind when the robot drives are in tests/blindness.tests.

import math { pi }
import ./degrees { revolution, rolling, shared_clock_sweep }
import ./sectors { Sector }
import ./wheels { WheelSample }

const robot = Settings(1.0, 200.0)

// With these wheels, each tick in opposite directions turns the robot by a degree.
const spinner = Settings(pi / 1.8, 200.0)

fn Point.is_at(self, x: F64, y: F64) -> Bool { (@x - x).hypot(@y - y) < 1e-6 }

test "a parked robot's points stay where they were reported" {
  sweep = shared_clock_sweep(revolution(_ => 1000), rolling(0, 0), robot)
  expect sweep.correction == :corrected and sweep.blind.is_empty()
  expect sweep.start_time == 0 and sweep.end_time == 35_900
  expect sweep.points[90].is_at(0.0, 1000.0)
  expect sweep.points.all(point => point.angle == point.reading * 100)
}

test "a wall that the robot drove toward is nearer at the end" {
  sweep = shared_clock_sweep(revolution(_ => 1000), rolling(100, 100), robot)
  expect sweep.points[0].is_at(900.0, 0.0) and sweep.points[0].distance.is_near(900.0, 1e-6)
  expect sweep.points[359].distance.is_near(1000.0, 1e-6)
}

test "turning with the sensor overlaps the sweep, and turning against it leaves a blind sector" {
  along = shared_clock_sweep(revolution(_ => 1000), rolling(-20, 20), spinner)
  expect along.points[0].angle == 34_000 and along.blind.is_empty()

  against = shared_clock_sweep(revolution(_ => 1000), rolling(20, -20), spinner)
  expect against.blind == [Sector { first: 0, last: 2000 }, Sector { first: 35_900, last: 35_999 }]
}

test "wheel data that ends early leaves the whole sweep as it was reported" {
  sweep = shared_clock_sweep(revolution(_ => 1000), rolling(100, 100, end: 35_899), robot)
  expect sweep.correction == :uncorrected(:wheels_end_early)
  expect sweep.points[0].is_at(1000.0, 0.0)
}

test "each reading counts as taken at its own time plus the offset" {
  // The robot is parked for the first 10 ms of the wheels' clock, and then drives 100 mm.
  var log = rolling(0, 0, end: 10_000)
  log.add(WheelSample { time: 45_900, left: 100, right: 100 })

  sweep = make_sweep(revolution(_ => 1000), log, robot, 10_000)
  expect sweep.correction == :corrected and sweep.points[0].is_at(900.0, 0.0)
  expect sweep.clock_offset == 10_000 and sweep.start_time == 0 and sweep.end_time == 35_900
}

test "an offset can put a sweep outside the wheel data, or before that clock began" {
  (offset, reason) = each((1, Uncovered.wheels_end_early), (-1, :wheels_start_late))
  sweep = make_sweep(revolution(_ => 1000), rolling(100, 100), robot, offset)
  expect sweep.correction == :uncorrected(reason) and sweep.clock_offset == offset
}

test "with no offset the clock is unknown, whatever the wheel data is like" {
  sweep = make_sweep(revolution(_ => 1000), each(rolling(100, 100), WheelLog.new()), robot, none)
  expect sweep.correction == :uncorrected(:clock_unknown) and sweep.clock_offset is none
  expect sweep.points[0].is_at(1000.0, 0.0)
}

test "a missing echo is a reading with no point, in a blind sector that turns with the rest" {
  gappy = revolution(degree => if degree == 90 { none } else { 1000 })
  uncorrected = shared_clock_sweep(gappy, WheelLog.new(), robot)
  expect uncorrected.readings.size == 360 and uncorrected.points.size == 359
  expect uncorrected.points[90].reading == 91
  expect uncorrected.blind == [Sector { first: 8900, last: 9100 }]

  // 270 and 268 of the 359 steps of a 20 degree turn were still to come.
  expect shared_clock_sweep(gappy, rolling(-20, 20), spinner).blind
    == [Sector { first: 7396, last: 7607 }]
}

test "an uncorrected point has exactly its reading's distance and angle" {
  sweep = shared_clock_sweep(revolution(degree => 1000 + degree), WheelLog.new(), robot)
  expect sweep.points.map(point => (Int(point.angle), point.distance))
    == List.filled_by(360, degree => (degree * 100, F64(1000 + degree)))

  expect sweep.points[90].is_at(0.0, 1090.0) and sweep.points[180].is_at(-1180.0, 0.0)
}
