// Follows readings through a builder: where sweeps end, how long they wait, and what's kept.

import ./tests/helpers { drive, robot, spin, take_labels, uneven_packet }

test "a packet that straddles zero is shared between two sweeps" {
  var builder = Builder(robot)
  spin(edit builder, 0, 92)
  builder.flush()
  [first, second] = builder.take_sweeps() else panic("there are two sweeps")
  expect first.readings.size == 360 and first.readings[359].angle == 35_900
  expect second.readings.size == 8 and second.readings[0].angle == 0
  expect first.blind.is_empty() and not second.blind.is_empty()
  expect builder.take_sweeps().is_empty()
  expect builder.line_counts() == LineCounts { good_packets: 23 }
}

test "a sweep ends if zero went by while packets were lost, though the angle is higher" {
  var builder = Builder(robot)
  spin(edit builder, 0, 8)
  spin(edit builder, 40, 44)
  spin(edit builder, 140, 144)
  builder.flush()
  expect builder.take_sweeps().map(sweep => sweep.readings.size) == [48, 16]
}

test "a sweep waits until the wheels have caught up with it" {
  var builder = Builder(robot)
  spin(edit builder, 0, 120)
  drive(edit builder, 0, 80, speed: 0)
  expect take_labels(edit builder).is_empty()
  builder.push_wheels(89_750, 0, 0)
  expect take_labels(edit builder) == [:corrected]
}

test "the wheels may come first" {
  var builder = Builder(robot)
  drive(edit builder, 0, 340, speed: 0)
  spin(edit builder, 0, 92)
  expect take_labels(edit builder) == [:corrected]
}

test "a sweep comes out uncorrected once the wheels are too far behind" {
  var builder = Builder(robot)
  drive(edit builder, 0, 50, speed: 0)

  // The last reading is exactly 250 ms after the first sweep's.
  spin(edit builder, 0, 340)
  expect take_labels(edit builder).is_empty()
  spin(edit builder, 340, 344)
  expect take_labels(edit builder) == [:uncorrected(:wheels_end_early)]
}

test "a hole in the wheel data spoils just the sweeps that it overlaps" {
  var builder = Builder(robot)
  drive(edit builder, 0, 100, speed: 0)
  drive(edit builder, 210, 400, speed: 0)
  spin(edit builder, 0, 364)
  expect take_labels(edit builder)
    == [:corrected, :uncorrected(:wheel_gap), :uncorrected(:wheel_gap), :corrected]
}

test "a bad wheel time is refused" {
  var builder = Builder(robot)
  builder.push_wheels(5, 0, 0)
  expect builder.push_wheels(5, 1, 1) fails :repeated
  expect builder.push_wheels(each(-1, (1 << 62) + 1), 0, 0) fails :out_of_range
}

test "nothing piles up while only one of the two streams is arriving" {
  var builder = Builder(robot)
  spin(edit builder, 0, 2000)
  expect builder.waiting.size <= 3
  drive(edit builder, 0, 60_000, speed: 0)
  expect builder.wheels.samples.size == 126
}

test "the sweep that a quiet sensor left open is corrected, however late the flush" {
  var builder = Builder(robot)
  spin(edit builder, 0, 88)
  drive(edit builder, 0, 2000, speed: 0)
  builder.flush()
  expect take_labels(edit builder) == [:corrected]
}

test "a quiet sensor's sweep ends just before its first wheel sample would be forgotten" {
  var builder = Builder(robot)
  spin(edit builder, 0, 88)
  drive(edit builder, 0, 1250, speed: 0)
  expect take_labels(edit builder).is_empty()
  drive(edit builder, 1260, 1260, speed: 0)
  expect take_labels(edit builder) == [:corrected]
}

test "wheels that are too far ahead to be of use don't cut revolutions short" {
  var builder = Builder(robot)
  for ms in 0..3000 by 20 {
    drive(edit builder, ms + 5000, ms + 5010, speed: 0)
    spin(edit builder, ms, ms + 20)
  }

  expect builder.take_sweeps().map(sweep => sweep.readings.size) == List.filled(33, 360)
}

test "a flush keeps the packet that's half received" {
  var builder = Builder(robot)
  builder.push_bytes(uneven_packet(0).bytes()[..30])
  builder.flush()
  builder.push_bytes(uneven_packet(0).bytes()[30..])
  builder.flush()
  expect builder.take_sweeps().map(sweep => sweep.readings.size) == [16]
}
