// Drives a builder whose sensor has its own clock. A sweep is 25 packets, and the robot drives
// straight ahead at a meter a second.

import ../sweeps { Builder }
import ../src/settings { Settings }
import ../src/sweep { Correction, Sweep }
import ./helpers { own_clock }

const usual_offset = -65_000_000

fn usual_start(n: Int) -> Int { 70_000_000 + 4000 * n }
fn due(n: Int) -> Int { 5_004_750 + 4000 * n }

// Every distance is 1,000 mm.
fn packet(n: Int, start: Int) -> List<u8> { helpers.packet(n, start, 1000).bytes() }

// A builder, and the wheels that report to it every 10 ms.
data Rig { builder: Builder = Builder(own_clock), next_sample: Int = 4_990_000 }

fn Rig.roll_until(edit self, time: Int) {
  while @next_sample <= time {
    @builder.push_wheels(@next_sample, i32(@next_sample / 1000), i32(@next_sample / 1000))
    @next_sample += 10_000
  }
}

fn Rig.deliver(edit self, bytes: [u8], time: Int) {
  @roll_until(time)
  @builder.push_bytes_at(bytes, time)
}

// Delivers these packets when they're due.
fn Rig.spin(edit self, from: Int, to: Int, start_of: fn(Int) -> Int) {
  for n in from..to { @deliver(packet(n, start_of(n)), due(n)) }
}

// Lets the wheels go on for two seconds, and takes the sweeps with no flush.
fn Rig.finish(edit self) -> List<Sweep> {
  @roll_until(@next_sample + 1_990_000)
  @builder.take_sweeps()
}

// The first point is straight ahead, at `x`.
data Outcome { correction: Correction, offset: Int?, readings: Int, x: F64 }

fn outcomes(sweeps: [Sweep]) -> List<Outcome> {
  expect sweeps.all(sweep => sweep.points[0].y.abs() < 1e-6 or sweep.readings[0].angle != 0)
  sweeps.map(sweep => Outcome {
    correction: sweep.correction,
    offset: sweep.clock_offset.map(offset => Int(offset)),
    readings: sweep.readings.size,
    x: (sweep.points[0].x * 1000.0).round() / 1000.0,
  })
}

fn unknown(count: Size) -> List<Outcome> {
  correction = Correction.uncorrected(:clock_unknown)
  List.filled(count, Outcome { correction, offset: none, readings: 400, x: 1000.0 })
}

fn corrected(count: Size, offset: Int = usual_offset) -> List<Outcome> {
  List.filled(count, Outcome { correction: :corrected, offset, readings: 400, x: 900.25 })
}

test "sweeps are corrected once packets have agreed for half a window" {
  var rig = Rig {}
  rig.spin(0, 500, usual_start)
  sweeps = rig.finish()
  expect outcomes(sweeps) == unknown(5) + corrected(15)
  expect sweeps[5].start_time == 70_500_000 and sweeps[5].readings[0].time == 70_500_000
  expect sweeps[5].end_time == 70_599_750
}

test "packets may be pushed in fives" {
  var rig = Rig {}
  for n in 0..500 by 5 {
    rig.deliver(List.filled_by(5, i => packet(n + i, 4000 * (n + i))).join([]), due(n + 4))
  }

  expect outcomes(rig.finish()) == unknown(5) + corrected(15, 5_000_000)
}

test "a packet agrees if it's late by no more than the tolerance" {
  (lateness, expected) = each((2000, corrected(1)), (2001, unknown(1)))
  var rig = Rig {}
  for n in 0..500 {
    late = if n == 24 { 0 } else if n == 149 { lateness } else { 3000 }
    rig.deliver(packet(n, usual_start(n)), due(n) + late)
  }

  expect outcomes(rig.finish())[5] == expected[0]
}

test "a short stall of the port costs nothing, and a long one leaves the clock unknown" {
  (last, expected) = each((324, corrected(15)), (424, corrected(5) + unknown(6) + corrected(4)))
  var rig = Rig {}
  for n in 0..500 {
    rig.deliver(packet(n, usual_start(n)), due(if 250 <= n <= last { last } else { n }))
  }

  expect outcomes(rig.finish()) == unknown(5) + expected
}

const cut_short = Outcome { correction: :corrected, offset: usual_offset, readings: 160, x: 960.25 }

test "a sensor that reboots keeps the sweep before, and needs a new offset" {
  var rig = Rig {}
  rig.spin(0, 500, n => if n < 260 { usual_start(n) } else { 4000 * (n - 260) })

  // The first reading after the reboot is at 144 degrees.
  rest_of_turn = Outcome { ..unknown(1)[0], readings: 240, x: -809.017 }
  expect outcomes(rig.finish())
    == unknown(5) + corrected(5) + [cut_short, rest_of_turn] + unknown(4) + corrected(5, 6_040_000)
}

test "a sensor that goes quiet for good gives up its last sweep with no flush" {
  var rig = Rig {}
  rig.spin(0, 260, usual_start)
  expect outcomes(rig.finish()) == unknown(5) + corrected(5) + [cut_short]

  var unconfirmed = Rig {}
  unconfirmed.spin(0, 25, usual_start)
  expect outcomes(unconfirmed.finish()) == unknown(1)
}

test "a reboot in which the sensor's time never goes back gives no wrong offset" {
  var rig = Rig {}
  rig.spin(0, 150, n => 4000 * n)
  rig.spin(325, 500, n => 4000 * n - 600_000)
  expect outcomes(rig.finish())
    == unknown(5) + corrected(1, 5_000_000) + unknown(5) + corrected(2, 5_600_000)
}

test "a packet with a bad arrival time, or none, is read and spoils just its own sweep" {
  var rig = Rig {}
  rig.spin(0, 260, usual_start)
  bytes = packet(260, usual_start(260))
  match each(-1, (1 << 62) + 1, none) {
    some(time) => expect rig.builder.push_bytes_at(bytes, time) fails :out_of_range
    none => rig.builder.push_bytes(bytes)
  }

  rig.spin(261, 500, usual_start)
  expect outcomes(rig.finish()) == unknown(5) + corrected(5) + unknown(1) + corrected(9)
}

test "a packet arrives with its last byte" {
  var rig = Rig {}
  for n in 0..150 {
    bytes = packet(n, usual_start(n))
    rig.builder.push_bytes(bytes[..20])
    rig.deliver(bytes[20..51], due(n) - 500)
    rig.deliver(bytes[51..], due(n))
  }

  expect outcomes(rig.finish()) == unknown(5) + corrected(1)
}

// Returns a rig with no wheel data, in which the sweep that ended at 5,599,750 is waiting for some.
fn waiting_rig() -> Rig {
  var rig = Rig { next_sample: 1 << 40 }
  rig.spin(0, 151, usual_start)

  // Those with no offset didn't wait.
  expect outcomes(rig.builder.take_sweeps()) == unknown(5)
  rig
}

test "a sweep stops waiting once an arrival time is more than `max_lag` past its end" {
  var rig = waiting_rig()
  rig.deliver(packet(151, 1 << 61), 5_849_750)
  expect rig.builder.take_sweeps().is_empty()

  rig.deliver([0], 5_849_751)
  late = Correction.uncorrected(:wheels_start_late)
  expect outcomes(rig.builder.take_sweeps())[0]
    == Outcome { ..corrected(1)[0], correction: late, x: 1000.0 }
}

test "a sweep waits for its wheels through a reboot, and those with no offset wait behind it" {
  var rig = waiting_rig()
  rig.spin(151, 176, n => 4000 * (n - 151))
  rig.next_sample = 5_500_000
  rig.roll_until(5_590_000)
  expect rig.builder.take_sweeps().is_empty()

  rig.roll_until(5_610_000)
  expect rig.builder.take_sweeps().map(sweep => (sweep.correction, sweep.readings.size))
    == [(:corrected, 400), (:corrected, 16), (:uncorrected(:clock_unknown), 384)]
}

// Goes on from packet `from`, after the wheels' clock has been put back by this much.
fn Rig.spin_after_restart(edit self, from: Int, to: Int, set_back: Int) {
  for n in from..to { @deliver(packet(n, usual_start(n)), due(n) - set_back) }
}

test "when an arrival time goes back, the open sweep is settled and earlier packets stop counting" {
  var rig = Rig {}
  rig.spin(0, 260, usual_start)
  rig.roll_until(6_040_000)

  // The step is within the tolerance, so the earlier packets would still have agreed.
  rig.builder.push_bytes_at([], due(259) - 1)
  expect outcomes(rig.builder.take_sweeps()) == unknown(5) + corrected(5) + [cut_short]
  rig.spin(260, 500, usual_start)
  expect outcomes(rig.finish())[1..] == unknown(4) + corrected(5)
}

test "after the wheels' clock restarts, correction resumes in `max_lag` and half a window" {
  var rig = Rig {}
  rig.spin(0, 250, usual_start)
  rig.roll_until(6_000_000)
  rig.next_sample = 0
  rig.spin_after_restart(250, 500, 6_000_000)
  expect outcomes(rig.finish())
    == unknown(5) + corrected(5) + unknown(7) + corrected(3, -71_000_000)
}

test "wheel samples correct nothing until arrival times have run on from a restart for `max_lag`" {
  var rig = Rig { builder: Builder(Settings { ..own_clock, clock_window: 100_000 }) }
  rig.builder.push_bytes_at([], 9_000_000)
  rig.spin(0, 100, usual_start)
  late = Outcome { ..corrected(1)[0], correction: :uncorrected(:wheels_start_late), x: 1000.0 }
  expect outcomes(rig.finish()) == [late, late, late] + corrected(1)
}

test "arrival times that were on their way when the wheels restarted set no offset" {
  // The clock restarts when it's at 600 ms, with the packets of its last 200 ms still to be pushed.
  var rig = Rig { next_sample: 0 }
  rig.roll_until(600_000)
  rig.next_sample = 0
  rig.roll_until(0)
  for n in 100..150 {
    rig.builder.push_bytes_at(packet(n, usual_start(n)), due(n) - 5_000_000)
  }

  // The port then stalls, so that no arrival time goes back. Packet 249 is just 600 ms late, which
  // gives it the same lead as those from before the restart.
  for n in 150..400 { rig.deliver(packet(n, usual_start(n)), due(399) - 5_600_000) }

  expect outcomes(rig.finish()) == unknown(12)
}
