// Checks that each blind direction has a cause. The sweep is 25 packets, with a reading every 0.9
// degrees and 250 microseconds, and the wheels roll steadily. Angles are in hundredths of a degree.

import random
import ../src/readings { Reading }
import ../src/sectors { Sector }
import ../src/settings { Settings }
import ../src/sweep { Sweep }
import ../src/wheels { WheelSample }
import ./helpers { ask, robot, scan, steady }

data Scene {
  settings: Settings = robot,
  // How many millimeters each wheel rolls in 100 ms.
  left: Int,
  right: Int,
  lost_packet: Int? = none,
  missing_echo: Int? = none,
  // The readings from this one on are of something nearer.
  edge: Int = 400,
}

fn Scene.sweep(self) -> Sweep {
  wheels = [
    WheelSample { time: 0, left: 0, right: 0 },
    WheelSample { time: 100_000, left: i32(@left), right: i32(@right) },
  ]

  scan(wheels, angle => @distance_of(angle / 90), @lost_packet, @settings)
}

fn Scene.distance_of(self, reading: Int) -> u16 {
  if @missing_echo == reading { 0 } else if reading < @edge { 3000 } else { 1000 }
}

fn hundredths(radians: F64) -> Int {
  (radians.to_degrees() * 100.0).round().to_int() else panic("it's a few turns at most")
}

fn shorter_way(turn: Int) -> Int { (turn + 18_000).floor_mod(36_000) - 18_000 }

// Returns the lowest and highest bearings of a whole beam, from where the sensor was at `end`. The
// robot's path is worked out as one arc, with none of the library's geometry.
fn Scene.span_of(self, reading: Reading, end: Int) -> (Int, Int) {
  share = F64(reading.time - end) / 100_000.0
  (arc, turn) = (share * F64(@left + @right) / 2.0, share * F64(@right - @left) / 200.0)
  direction = reading.angle + hundredths(turn)
  if arc == 0.0 { return (direction, direction) }

  start = hundredths(turn / 2.0) + (if arc < 0.0 { 18_000 } else { 0 }) - @settings.sensor_heading
  aside = shorter_way(start - direction)

  // A beam that went through the final position could be seen on either side.
  if aside.abs() > 17_997 { return (direction - 18_000, direction + 18_000) }
  (direction + min(aside, 0), direction + max(aside, 0))
}

// Returns the arcs that have a cause to be blind. The beams here are never too far apart otherwise.
fn Scene.excuses(self, sweep: Sweep) -> List<(Int, Int)> {
  var arcs = List<(Int, Int)>()
  for at, reading in sweep.readings {
    (next, shift) = if sweep.readings.get(at + 1) is some(later) {
      (later, 0)
    } else {
      (sweep.readings[0], 36_000)
    }

    if next.time != reading.time + 250 or reading.distance is none or next.distance is none {
      (one, other) = (@span_of(reading, sweep.end_time), @span_of(next, sweep.end_time))
      arcs.push((min(one.0, other.0 + shift), max(one.1, other.1 + shift)))
    }
  }

  for at, point in sweep.points {
    step = shorter_way(sweep.points[(at + 1) % sweep.points.size].angle - point.angle)
    if step > @settings.max_angle_gap { arcs.push((point.angle, point.angle + step)) }
  }

  arcs
}

// An arc's ends may be rounded differently here, by up to two hundredths of a degree.
fn is_in(arcs: [(Int, Int)], angle: Int) -> Bool {
  arcs.any(((low, high)) => (angle - low + 2).floor_mod(36_000) <= high - low + 4)
}

// Generated numbers lean toward small and round ones, which would miss a narrow band of speeds.
test "only a missing echo, a lost packet, the zero mark or an edge makes anything blind" (
  seed: u64,
) {
  var rng = random.new(seed)
  for _ in 0..4 {
    (travel, turn) = (rng.below(801) - 400, rng.below(101) - 50)
    scene = Scene {
      settings: Settings {
        ..robot,
        sensor_heading: rng.below(36_000),
        min_range: F64(1 + rng.below(250)),
        max_angle_gap: 200 + rng.below(200),
      },
      left: travel - turn,
      right: travel + turn,
      lost_packet: if rng.below(4) == 0 { rng.below(25) } else { none },
      missing_echo: if rng.below(4) == 0 { rng.below(400) } else { none },
      edge: rng.below(800),
    }

    sweep = scene.sweep()
    excuses = scene.excuses(sweep)
    for sector in sweep.blind {
      for angle in sector.first..=sector.last by 10 { expect is_in(excuses, angle) }
    }
  }
}

test "a lost packet is blind if its neighbors are too far apart close to the robot" {
  // They point 15.3 degrees apart, and the robot drove 8.5 mm between them.
  settings = Settings { ..robot, max_angle_gap: 1600 }
  expect Scene { settings, left: 0, right: 0, lost_packet: 6 }.sweep().blind.is_empty()
  expect Scene { settings, left: -200, right: -200, lost_packet: 6 }.sweep().blind
    == [Sector { first: 3624, last: 10_080 }]
}

test "a sweep with no echoes is corrected, and blind all round" {
  sweep = scan(steady(1, 1), angle => if angle % 180 == 0 { 0 } else { 0xffff })
  expect sweep.readings.size == 400 and sweep.points.is_empty()
  expect sweep.blind == [Sector { first: 0, last: 35_999 }]
  expect ask(sweep, 0, 18_000) == :unknown
}
