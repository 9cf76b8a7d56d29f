import math { pi }
import ./rays { to_bearing }
import ./readings { Micros, Reading }
import ./revolutions { Splitter }
import ./sectors { Sector }
import ./wheels { WheelSample }

// A revolution with a reading at each degree, 100 microseconds apart.
fn revolution(distance_at: fn(Int) -> Int?) -> Revolution {
  var splitter = Splitter.new(1_000_000)
  for degree in 0..360 {
    distance = distance_at(degree).map(mm => Distance(mm))
    _ = splitter.add(Reading { time: degree * 100, angle: degree * 100, distance }, 1_000_000)
  }

  splitter.finish() else panic("there are readings")
}

// Wheels that roll this many ticks by `end`, which by default is the revolution's last reading.
fn rolling(left: i32, right: i32, end: Micros = 35_900) -> WheelLog {
  require end > 0

  var log = WheelLog.new()
  log.add(WheelSample { time: 0, left: 0, right: 0 })
  log.add(WheelSample { time: end, left, right })
  log
}

fn shared_clock_sweep(readings: Revolution, log: WheelLog, settings: Settings) -> Sweep {
  make_sweep(readings, log, settings, 0)
}

const robot = Settings(1.0, 200.0)

// With these wheels, each tick in opposite directions turns the robot by a degree.
const spinner = Settings(pi / 1.8, 200.0)

fn Point.is_at(self, x: F64, y: F64) -> Bool { (@x - x).hypot(@y - y) < 1e-6 }

test "a parked robot's points stay where they were reported" {
  sweep = shared_clock_sweep(revolution(_ => 1000), rolling(0, 0), robot)
  expect sweep.correction == :corrected and sweep.blind.is_empty()
  expect sweep.start_time == 0 and sweep.end_time == 35_900
  expect sweep.points[90].is_at(0.0, 1000.0)
  expect sweep.points.all(point => point.angle == point.reading * 100)
}

test "a wall that the robot drove toward is nearer at the end" {
  sweep = shared_clock_sweep(revolution(_ => 1000), rolling(100, 100), robot)
  expect sweep.points[0].is_at(900.0, 0.0) and sweep.points[0].distance.is_near(900.0, 1e-6)
  expect sweep.points[359].distance.is_near(1000.0, 1e-6)
}

test "turning with the sensor overlaps the sweep, and turning against it leaves a blind sector" {
  along = shared_clock_sweep(revolution(_ => 1000), rolling(-20, 20), spinner)
  expect along.points[0].angle == 34_000 and along.blind.is_empty()

  against = shared_clock_sweep(revolution(_ => 1000), rolling(20, -20), spinner)
  expect against.blind == [Sector { first: 0, last: 2000 }, Sector { first: 35_900, last: 35_999 }]
}

test "wheel data that ends early leaves the whole sweep as it was reported" {
  sweep = shared_clock_sweep(revolution(_ => 1000), rolling(100, 100, end: 35_899), robot)
  expect sweep.correction == :uncorrected(:wheels_end_early)
  expect sweep.points[0].is_at(1000.0, 0.0)
}

test "each reading counts as taken at its own time plus the offset" {
  // The robot is parked for the first 10 ms of the wheels' clock, and then drives 100 mm.
  var log = rolling(0, 0, end: 10_000)
  log.add(WheelSample { time: 45_900, left: 100, right: 100 })

  sweep = make_sweep(revolution(_ => 1000), log, robot, 10_000)
  expect sweep.correction == :corrected and sweep.points[0].is_at(900.0, 0.0)
  expect sweep.clock_offset == 10_000 and sweep.start_time == 0 and sweep.end_time == 35_900
}

test "an offset can put a sweep outside the wheel data, or before that clock began" {
  (offset, reason) = each((1, Uncovered.wheels_end_early), (-1, :wheels_start_late))
  sweep = make_sweep(revolution(_ => 1000), rolling(100, 100), robot, offset)
  expect sweep.correction == :uncorrected(reason) and sweep.clock_offset == offset
}

test "with no offset the clock is unknown, whatever the wheel data is like" {
  sweep = make_sweep(revolution(_ => 1000), each(rolling(100, 100), WheelLog.new()), robot, none)
  expect sweep.correction == :uncorrected(:clock_unknown) and sweep.clock_offset is none
  expect sweep.points[0].is_at(1000.0, 0.0)
}

test "a missing echo is a reading with no point, in a blind sector that turns with the rest" {
  gappy = revolution(degree => if degree == 90 { none } else { 1000 })
  uncorrected = shared_clock_sweep(gappy, WheelLog.new(), robot)
  expect uncorrected.readings.size == 360 and uncorrected.points.size == 359
  expect uncorrected.points[90].reading == 91
  expect uncorrected.blind == [Sector { first: 8900, last: 9100 }]

  // 270 and 268 of the 359 steps of a 20 degree turn were still to come.
  expect shared_clock_sweep(gappy, rolling(-20, 20), spinner).blind
    == [Sector { first: 7396, last: 7607 }]
}

test "a black post is in a blind sector, however far along the beam it stood" {
  gappy = revolution(degree => if degree == 90 { none } else { 3000 })
  sweep = shared_clock_sweep(gappy, rolling(150, 150), robot)
  driven_since = 150.0 * 269.0 / 359.0
  range = each(170.0, 500.0, 2900.0, 60_000.0)
  expect sweep.is_blind(to_bearing(range.atan2(-driven_since)))
  expect not sweep.is_blind(8800) and not sweep.is_blind(12_700)
}

test "a black post that the robot has driven past is in a blind sector" {
  // The beam went 20 degrees left of ahead, and the robot then drove on 283 mm. A post that's 50 mm
  // or 480 mm along the beam ends up 237 mm or 235 mm away, which is further than `min_range`.
  gappy = revolution(degree => if degree == 20 { none } else { 3000 })
  sweep =
    shared_clock_sweep(gappy, rolling(300, 300), Settings { ..robot, max_wheel_speed: 10_000.0 })
  expect sweep.is_blind(each(17_586, 4438))
  expect not sweep.is_blind(9000) and not sweep.is_blind(27_000)
}

test "an uncorrected point has exactly its reading's distance and angle" {
  sweep = shared_clock_sweep(revolution(degree => 1000 + degree), WheelLog.new(), robot)
  expect sweep.points.map(point => (Int(point.angle), point.distance))
    == List.filled_by(360, degree => (degree * 100, F64(1000 + degree)))

  expect sweep.points[90].is_at(0.0, 1090.0) and sweep.points[180].is_at(-1180.0, 0.0)
}

type Ticks = i32 where -180 <= it <= 180
type Degree = Int where 0 <= it < 360
type Range = Int where 1 <= it <= 5000

// The robot's path is worked out here as one arc, with none of the library's geometry.
test "whatever swallowed a beam is never in an open direction" (
  left: Ticks,
  right: Ticks,
  missing: Degree,
  range: Range,
  min_range: Range,
) {
  settings = Settings { ..robot, min_range: F64(min_range) }
  gappy = revolution(degree => if degree == missing { none } else { 3000 })
  sweep = shared_clock_sweep(gappy, rolling(left, right), settings)
  expect sweep.correction == :corrected

  // Where the robot ended up, and where the obstacle is, from where the beam was fired.
  share = F64(359 - missing) / 359.0
  (arc, turn) = (share * F64(left + right) / 2.0, share * F64(right - left) / 200.0)
  (end_x, end_y) = if turn == 0.0 {
    (arc, 0.0)
  } else {
    (arc / turn * turn.sin(), arc / turn * (1.0 - turn.cos()))
  }

  beam = F64(missing).to_radians()
  (x, y) = (F64(range) * beam.cos() - end_x, F64(range) * beam.sin() - end_y)

  if x.hypot(y) > settings.min_range { expect sweep.is_blind(to_bearing(y.atan2(x) - turn)) }
}

type Travel = i32 where -1000 <= it <= 1000
type Lost = Int where 3 <= it <= 32

// The sensor's heading turns the robot's straight path to any direction. Right beside that path the
// lost beams cross one another, and so stray from between the two that arrived. That's left out.
test "whatever lost readings would have shown is never in an open direction" (
  travel: Travel,
  heading: Degree,
  first_lost: Degree,
  lost: Lost,
  min_range: Range,
) {
  settings = Settings {
    ..robot,
    sensor_heading: heading * 100,
    max_wheel_speed: 30_000.0,
    min_range: F64(min_range / 10 + 1),
  }

  // The first and last readings always arrive.
  lost_degrees = List.filled_by(lost, i => first_lost + i).filter(degree => 0 < degree < 359)
  var splitter = Splitter.new(1_000_000)
  for reading in revolution(_ => 3000).readings {
    if not lost_degrees.has(reading.angle / 100) { _ = splitter.add(reading, 1_000_000) }
  }

  gappy = splitter.finish() else panic("there are readings")
  sweep = shared_clock_sweep(gappy, rolling(travel, travel), settings)
  expect sweep.correction == :corrected
  if lost_degrees.size * 100 < settings.max_angle_gap { return }

  // This is how far the robot drives while the beam turns a radian, rounded up.
  crossed_within = Int(travel).abs() / 6 + 1
  for degree in lost_degrees {
    (beam, forward) = (F64(degree).to_radians(), F64(-heading).to_radians())
    driven = F64(travel) * F64(359 - degree) / 359.0
    for range in crossed_within..3000 by 10 {
      x = F64(range) * beam.cos() - driven * forward.cos()
      y = F64(range) * beam.sin() - driven * forward.sin()
      if x.hypot(y) > settings.min_range { expect sweep.is_blind(to_bearing(y.atan2(x))) }
    }
  }
}

test "driving fast doesn't blind a sweep that has every echo" {
  settings = Settings { ..robot, max_wheel_speed: 30_000.0, min_range: each(1.0, 200.0) }
  expect shared_clock_sweep(revolution(_ => 3000), rolling(500, 500), settings).blind.is_empty()
}
