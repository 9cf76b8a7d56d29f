const robot = Settings(1.0, 200.0)

fn log_of(samples: [(Int, i32, i32)]) -> WheelLog {
  require every i in 1..samples.size { samples[i - 1].0 < samples[i].0 }

  var log = WheelLog.new()
  for (time, left, right) in samples { log.add(WheelSample { time, left, right }) }
  log
}

fn parked_at(times: [Int]) -> WheelLog { log_of(times.map(time => (time, i32(0), i32(0)))) }

fn times_covering(log: WheelLog, start: Micros, end: Micros) -> List<Int> {
  log.covering(start, end, robot).map(sample => Int(sample.time))
}

test "just the samples around the stretch are used" {
  log = parked_at([10, 20, 30, 40, 50])
  expect times_covering(log, 25, 35) == [20, 30, 40]
  expect times_covering(log, 20, 40) == [20, 30, 40]
  expect times_covering(log, 30, 30) == [30]
}

test "nothing is extrapolated, even by a microsecond" {
  expect times_covering(parked_at([]), 10, 20) fails :wheels_start_late
  expect times_covering(parked_at([10, 20]), 9, 20) fails :wheels_start_late
  expect times_covering(parked_at([10, 20]), 10, 21) fails :wheels_end_early
}

test "a gap matters only if it's too long, and overlaps the stretch" {
  log = parked_at([0, 100_000, 200_001, 200_002])
  expect times_covering(log, 0, 100_000) succeeds
  expect times_covering(log, 200_001, 200_002) succeeds
  expect times_covering(log, 0, 100_001) fails :wheel_gap
  expect times_covering(log, 150_000, 150_001) fails :wheel_gap
}

test "a count that changes impossibly fast isn't believed" {
  expect times_covering(log_of([(0, 0, 0), (10_000, 51, -51)]), 0, 10_000) succeeds
  expect times_covering(log_of([(0, 0, 0), (10_000, 52, 0)]), 0, 10_000) fails :wheel_jump
  expect times_covering(log_of([(0, 0, 9000), (10_000, 0, 0)]), 0, 10_000) fails :wheel_jump
}

test "a 32-bit counter may wrap around" {
  log = log_of([(0, 0x7fff_ffff, -0x8000_0000), (10_000, -0x8000_0000, 0x7fff_fffe)])
  expect times_covering(log, 0, 10_000) succeeds
  expect rolled(log.samples[0], log.samples[1], robot) == (1.0, -2.0)
}

test "forgetting keeps the sample that a later sweep would start from" {
  var log = parked_at([10, 20, 30, 40])
  log.forget_before(5)
  expect log.samples.size == 4
  log.forget_before(each(20, 29))
  expect log.samples.map(sample => sample.time) == [20, 30, 40]
}

test "forgetting through a time drops the sample at that time too" {
  var log = parked_at([10, 20, 30])
  log.forget_through(each(20, 29))
  expect log.samples.map(sample => sample.time) == [30]
}
