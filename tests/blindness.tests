// Checks what's blind when the robot moves. All that could hide an obstacle has to be, and nothing
// else may be, at any speed. Angles are in hundredths of a degree.

import random
import ../src/degrees { revolution, rolling, shared_clock_sweep }
import ../src/readings { Reading }
import ../src/revolutions { Splitter }
import ../src/sectors { Sector }
import ../src/settings { Settings }
import ../src/sweep { Sweep }
import ../src/wheels { WheelSample }
import ./helpers { ask, robot, scan, steady }

fn hundredths(radians: F64) -> Int {
  (radians.to_degrees() * 100.0).round().to_int() else panic("it's a few turns at most")
}

// What has to be blind.

test "a sweep with no echoes is corrected, and blind all round" {
  sweep = scan(steady(1, 1), angle => if angle % 180 == 0 { 0 } else { 0xffff })
  expect sweep.readings.size == 400 and sweep.points.is_empty()
  expect sweep.blind == [Sector { first: 0, last: 35_999 }]
  expect ask(sweep, 0, 18_000) == :unknown
}

test "a black post is in a blind sector, however far along the beam it stood" {
  gappy = revolution(degree => if degree == 90 { none } else { 3000 })
  sweep = shared_clock_sweep(gappy, rolling(150, 150), robot)
  driven_since = 150.0 * 269.0 / 359.0
  range = each(170.0, 500.0, 2900.0, 60_000.0)
  expect sweep.is_blind(hundredths(range.atan2(-driven_since)))
  expect not sweep.is_blind(8800) and not sweep.is_blind(12_700)
}

test "a black post that the robot has driven past is in a blind sector" {
  // The beam went 20 degrees left of ahead, and the robot then drove on 283 mm. A post that's 50 mm
  // or 480 mm along the beam ends up 237 mm or 235 mm away, which is further than `min_range`.
  gappy = revolution(degree => if degree == 20 { none } else { 3000 })
  sweep =
    shared_clock_sweep(gappy, rolling(300, 300), Settings { ..robot, max_wheel_speed: 10_000.0 })
  expect sweep.is_blind(each(17_586, 4438))
  expect not sweep.is_blind(9000) and not sweep.is_blind(27_000)
}

type Ticks = i32 where -180 <= it <= 180
type Degree = Int where 0 <= it < 360
type Range = Int where 1 <= it <= 5000

// The robot's path is worked out here as one arc, with none of the library's geometry.
test "whatever swallowed a beam is never in an open direction" (
  left: Ticks,
  right: Ticks,
  missing: Degree,
  range: Range,
  min_range: Range,
) {
  settings = Settings { ..robot, min_range: F64(min_range) }
  gappy = revolution(degree => if degree == missing { none } else { 3000 })
  sweep = shared_clock_sweep(gappy, rolling(left, right), settings)
  expect sweep.correction == :corrected

  // Where the robot ended up, and where the obstacle is, from where the beam was fired.
  share = F64(359 - missing) / 359.0
  (arc, turn) = (share * F64(left + right) / 2.0, share * F64(right - left) / 200.0)
  (end_x, end_y) = if turn == 0.0 {
    (arc, 0.0)
  } else {
    (arc / turn * turn.sin(), arc / turn * (1.0 - turn.cos()))
  }

  beam = F64(missing).to_radians()
  (x, y) = (F64(range) * beam.cos() - end_x, F64(range) * beam.sin() - end_y)

  if x.hypot(y) > settings.min_range { expect sweep.is_blind(hundredths(y.atan2(x) - turn)) }
}

type Travel = i32 where -1000 <= it <= 1000
type Lost = Int where 3 <= it <= 32

// The sensor's heading turns the robot's straight path to any direction. Right beside that path the
// lost beams cross one another, and so stray from between the two that arrived. That's left out.
test "whatever lost readings would have shown is never in an open direction" (
  travel: Travel,
  heading: Degree,
  first_lost: Degree,
  lost: Lost,
  min_range: Range,
) {
  settings = Settings {
    ..robot,
    sensor_heading: heading * 100,
    max_wheel_speed: 30_000.0,
    min_range: F64(min_range / 10 + 1),
  }

  // The first and last readings always arrive.
  lost_degrees = List.filled_by(lost, i => first_lost + i).filter(degree => 0 < degree < 359)
  var splitter = Splitter.new(1_000_000)
  for reading in revolution(_ => 3000).readings {
    if not lost_degrees.has(reading.angle / 100) { splitter.add(reading) }
  }

  gappy = splitter.finish() else panic("there are readings")
  sweep = shared_clock_sweep(gappy, rolling(travel, travel), settings)
  expect sweep.correction == :corrected
  if lost_degrees.size * 100 < settings.max_angle_gap { return }

  // This is how far the robot drives while the beam turns a radian, rounded up.
  crossed_within = Int(travel).abs() / 6 + 1
  for degree in lost_degrees {
    (beam, forward) = (F64(degree).to_radians(), F64(-heading).to_radians())
    driven = F64(travel) * F64(359 - degree) / 359.0
    for range in crossed_within..3000 by 10 {
      x = F64(range) * beam.cos() - driven * forward.cos()
      y = F64(range) * beam.sin() - driven * forward.sin()
      if x.hypot(y) > settings.min_range { expect sweep.is_blind(hundredths(y.atan2(x))) }
    }
  }
}

// What mustn't be blind.

test "driving fast doesn't blind a sweep that has every echo" {
  settings = Settings { ..robot, max_wheel_speed: 30_000.0, min_range: each(1.0, 200.0) }
  expect shared_clock_sweep(revolution(_ => 3000), rolling(500, 500), settings).blind.is_empty()
}

test "reversing at 2.7 meters a second blinds nothing but a missing echo" {
  post: Int? = each(none, 18_000)
  sweep = scan(steady(-27, -27), angle => if post == angle { 0 } else { 2000 })
  expect sweep.blind.is_empty() == (post is none)
  expect ask(sweep, 0, 1500) == :clear_to(2000.0) and ask(sweep, 9000, 1500) == :clear_to(1944.64)
  expect (ask(sweep, 18_000, 0) == :unknown) == (post is not none)
}

test "no steady speed blinds a sweep that has every echo" {
  (ticks, min_range) = (each(-30..=30), each(50.0, 120.0, 200.0))
  expect scan(steady(ticks, ticks), _ => 2000, settings: Settings { ..robot, min_range }).blind
    .is_empty()
}

// One revolution of the usual sensor, while the wheels roll steadily.
data Scene {
  settings: Settings = robot,
  // How many millimeters each wheel rolls in 100 ms.
  left: Int,
  right: Int,
  lost_packet: Int? = none,
  missing_echo: Int? = none,
  // The readings from this one on are of something nearer.
  edge: Int = 400,
}

fn Scene.sweep(self) -> Sweep {
  wheels = [
    WheelSample { time: 0, left: 0, right: 0 },
    WheelSample { time: 100_000, left: i32(@left), right: i32(@right) },
  ]

  scan(wheels, angle => @distance_of(angle / 90), @lost_packet, @settings)
}

fn Scene.distance_of(self, reading: Int) -> u16 {
  if @missing_echo == reading { 0 } else if reading < @edge { 3000 } else { 1000 }
}

fn shorter_way(turn: Int) -> Int { (turn + 18_000).floor_mod(36_000) - 18_000 }

// Returns the lowest and highest bearings of a whole beam, from where the sensor was at `end`. The
// robot's path is worked out as one arc, with none of the library's geometry.
fn Scene.span_of(self, reading: Reading, end: Int) -> (Int, Int) {
  share = F64(reading.time - end) / 100_000.0
  (arc, turn) = (share * F64(@left + @right) / 2.0, share * F64(@right - @left) / 200.0)
  direction = reading.angle + hundredths(turn)
  if arc == 0.0 { return (direction, direction) }

  start = hundredths(turn / 2.0) + (if arc < 0.0 { 18_000 } else { 0 }) - @settings.sensor_heading
  aside = shorter_way(start - direction)

  // A beam that went through the final position could be seen on either side.
  if aside.abs() > 17_997 { return (direction - 18_000, direction + 18_000) }
  (direction + min(aside, 0), direction + max(aside, 0))
}

// Returns the arcs that have a cause to be blind. The beams here are never too far apart otherwise.
fn Scene.excuses(self, sweep: Sweep) -> List<(Int, Int)> {
  var arcs = List<(Int, Int)>()
  for at, reading in sweep.readings {
    (next, shift) = if sweep.readings.get(at + 1) is some(later) {
      (later, 0)
    } else {
      (sweep.readings[0], 36_000)
    }

    if next.time != reading.time + 250 or reading.distance is none or next.distance is none {
      (one, other) = (@span_of(reading, sweep.end_time), @span_of(next, sweep.end_time))
      arcs.push((min(one.0, other.0 + shift), max(one.1, other.1 + shift)))
    }
  }

  for at, point in sweep.points {
    step = shorter_way(sweep.points[(at + 1) % sweep.points.size].angle - point.angle)
    if step > @settings.max_angle_gap { arcs.push((point.angle, point.angle + step)) }
  }

  arcs
}

// An arc's ends may be rounded differently here, by up to two hundredths of a degree.
fn is_in(arcs: [(Int, Int)], angle: Int) -> Bool {
  arcs.any(((low, high)) => (angle - low + 2).floor_mod(36_000) <= high - low + 4)
}

// Generated numbers lean toward small and round ones, which would miss a narrow band of speeds.
test "only a missing echo, a lost packet, the zero mark or an edge makes anything blind" (
  seed: u64,
) {
  var rng = random.new(seed)
  for _ in 0..4 {
    (travel, turn) = (rng.below(801) - 400, rng.below(101) - 50)
    scene = Scene {
      settings: Settings {
        ..robot,
        sensor_heading: rng.below(36_000),
        min_range: F64(1 + rng.below(250)),
        max_angle_gap: 200 + rng.below(200),
      },
      left: travel - turn,
      right: travel + turn,
      lost_packet: if rng.below(4) == 0 { rng.below(25) } else { none },
      missing_echo: if rng.below(4) == 0 { rng.below(400) } else { none },
      edge: rng.below(800),
    }

    sweep = scene.sweep()
    excuses = scene.excuses(sweep)
    for sector in sweep.blind {
      for angle in sector.first..=sector.last by 10 { expect is_in(excuses, angle) }
    }
  }
}

test "a lost packet is blind if its neighbors are too far apart close to the robot" {
  // They point 15.3 degrees apart, and the robot drove 8.5 mm between them.
  settings = Settings { ..robot, max_angle_gap: 1600 }
  expect Scene { settings, left: 0, right: 0, lost_packet: 6 }.sweep().blind.is_empty()
  expect Scene { settings, left: -200, right: -200, lost_packet: 6 }.sweep().blind
    == [Sector { first: 3624, last: 10_080 }]
}
