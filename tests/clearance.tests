// Asks a sweep of the usual sensor how far the way is clear.

import random
import ../src/sweep { Clearance, Sweep }
import ../src/wheels { WheelSample }
import ./helpers { ask, scan, steady }

const lowest = Int.min_value()
const highest = Int.max_value()

table room(angle: Int) -> u16 {
  900    => 800
  18_000 => 500
  35_550 => 1200
  else   => 2000
}

const parked = steady(0, 0)
const forward = steady(10, 10)

// A parked robot's sweep has the same answers as an uncorrected one, which has no samples.
fn still_wheels() -> List<WheelSample> { each(parked, []) }

test "the edges of a range count" {
  sweep = scan(still_wheels(), room)
  expect ask(sweep, 0, 900) == :clear_to(800.0)
  expect ask(sweep, 0, 899) == :clear_to(1200.0)
}

test "a range can cross zero, and its direction can be on any turn" {
  sweep = scan(still_wheels(), room)
  expect ask(sweep, 0, 450) == :clear_to(1200.0)
  expect ask(sweep, 0, 449) == :clear_to(2000.0)
  expect ask(sweep, each(35_900, -100, 71_900), 1000) == :clear_to(800.0)
}

test "a narrow range is unknown unless it has a point" {
  sweep = scan(still_wheels(), room)
  expect ask(sweep, 900, 0) == :clear_to(800.0)
  expect ask(sweep, 945, 45) == :clear_to(800.0)
  expect ask(sweep, 945, 44) == :unknown
  expect ask(sweep, 900, -1) == :unknown
}

test "a spread of half a turn is the whole circle" {
  sweep = scan(still_wheels(), room)
  expect ask(sweep, 0, 17_999) == :clear_to(800.0)
  expect ask(sweep, 0, 18_000) == :clear_to(500.0)
}

test "the largest numbers are answered" {
  sweep = scan(still_wheels(), room)
  expect ask(sweep, each(0, lowest), highest) == :clear_to(500.0)
  expect ask(sweep, each(highest, lowest), 100) == :clear_to(2000.0)
  expect ask(sweep, 0, lowest) == :unknown
}

test "a corrected sweep answers from its final position" {
  sweep = scan(forward, room)
  expect sweep.points[10].angle == 1024
  expect ask(sweep, 0, 1000) == :clear_to(1199.0)
  expect ask(sweep, 0, 1024) == :clear_to(704.11)
  expect ask(sweep, 0, 449) == :clear_to(1900.25)
  expect ask(sweep, 18_000, 100) == :clear_to(549.75)
}

// A black post at this angle swallows the beam.
fn scan_with_post(wheels: [WheelSample], post: Int) -> Sweep {
  scan(wheels, angle => if angle == post { 0 } else { room(angle) })
}

test "a missing echo makes a range unknown, though there are points on both sides of it" {
  sweep = scan_with_post(each(parked, forward, []), each(0, 450, 35_910))
  expect ask(sweep, 0, each(1500, 18_000, highest)) == :unknown
  expect ask(sweep, 18_000, 1500) is :clear_to(_)
}

test "a range is unknown as soon as it touches a blind sector" {
  // The sector runs between the readings on either side, from 8910 to 9090.
  sweep = scan_with_post(still_wheels(), 9000)
  direction = each(8000, 10_000)
  expect ask(sweep, direction, 909) == :clear_to(2000.0)
  expect ask(sweep, direction, 910) == :unknown
}

test "a lost packet makes a range unknown, though the rest of it has points" {
  // It had the reading of 800 mm.
  expect ask(scan(still_wheels(), room, lost_packet: 0), 0, 1500) == :unknown
}

test "a range is unknown if the robot turned so that no beam went there" {
  expect ask(scan(steady(2, -2), room), 0, 1500) == :unknown
  expect ask(scan(steady(-2, 2), room), 0, 1500) is :clear_to(_)
}

// Walks through the range one direction at a time, with no arithmetic on how far apart angles are.
fn slow_clearance(sweep: Sweep, direction: Int, spread: Int) -> Clearance {
  if spread < 0 { return :unknown }

  var is_in_range = List.filled(36_000, false)
  var left = direction.floor_mod(36_000), right = direction.floor_mod(36_000)
  for _ in 0..=min(spread, 18_000) {
    if sweep.is_blind(left) or sweep.is_blind(right) { return :unknown }
    is_in_range[left] = true
    is_in_range[right] = true
    left = if left == 35_999 { 0 } else { left + 1 }
    right = if right == 0 { 35_999 } else { right - 1 }
  }

  distances = sweep.points.filter(point => is_in_range[point.angle]).map(point => point.distance)
  :clear_to(distances.min_by(distance => distance) else return :unknown)
}

type Roll = i8 where -20 <= it <= 20
type Shot = Int where 0 <= it < 400
type Packet = Int where 0 <= it < 25
type Spread = Int where -1 <= it <= 18_000

test "any question gets the slow model's answer" (
  wheels: (Roll, Roll)?,
  missing: Shot?,
  lost_packet: Packet?,
  seed: u64,
  direction: Int,
  spread: Spread,
  any_spread: Int,
) {
  var rng = random.new(seed)
  sweep = scan(
    if wheels is some((left, right)) { steady(left, right) } else { [] },
    angle => if missing == angle / 90 { 0 } else { u16(1 + rng.below(65_534)) },
    lost_packet,
  )

  for asked in [spread, spread / 100, any_spread] {
    expect sweep.clearance(direction, asked) == slow_clearance(sweep, direction, asked)
  }
}
