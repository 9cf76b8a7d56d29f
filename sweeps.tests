import ./src/sweep { Correction }
import ./src/wire { Fields }

const robot = Settings(1.0, 200.0)

// The nth packet of a sensor that turns a degree every 250 microseconds. A revolution takes 90 ms
// and 22.5 packets, so packet 22 straddles zero.
fn packet(n: Int) -> List<u8> {
  Fields {
    time: u64(n * 4000),
    interval: 250,
    first_angle: u16(n * 1600 % 36_000),
    last_angle: u16((n * 1600 + 1500) % 36_000),
  }.bytes()
}

fn Builder.spin(edit self, from: Int, to: Int) {
  for n in from..to { @push_bytes(packet(n)) }
}

// Pushes a parked robot's wheels every 10 ms.
fn Builder.park(edit self, from_ms: Int, to_ms: Int) {
  for ms in from_ms..=to_ms by 10 { @push_wheels(ms * 1000, 0, 0) }
}

fn Builder.take_labels(edit self) -> List<Correction> {
  @take_sweeps().map(sweep => sweep.correction)
}

test "a packet that straddles zero is shared between two sweeps" {
  var builder = Builder(robot)
  builder.spin(0, 23)
  builder.flush()
  [first, second] = builder.take_sweeps() else panic("there are two sweeps")
  expect first.readings.size == 360 and first.readings[359].angle == 35_900
  expect second.readings.size == 8 and second.readings[0].angle == 0
  expect first.blind.is_empty() and not second.blind.is_empty()
  expect builder.take_sweeps().is_empty()
  expect builder.line_counts() == LineCounts { good_packets: 23 }
}

test "a sweep ends if zero went by while packets were lost, though the angle is higher" {
  var builder = Builder(robot)
  builder.spin(0, 2)
  builder.spin(10, 11)
  builder.spin(35, 36)
  builder.flush()
  expect builder.take_sweeps().map(sweep => sweep.readings.size) == [48, 16]
}

test "a sweep waits until the wheels have caught up with it" {
  var builder = Builder(robot)
  builder.spin(0, 30)
  builder.park(0, 80)
  expect builder.take_labels().is_empty()
  builder.push_wheels(89_750, 0, 0)
  expect builder.take_labels() == [:corrected]
}

test "the wheels may come first" {
  var builder = Builder(robot)
  builder.park(0, 340)
  builder.spin(0, 23)
  expect builder.take_labels() == [:corrected]
}

test "a sweep comes out uncorrected once the wheels are too far behind" {
  var builder = Builder(robot)
  builder.park(0, 50)
  builder.spin(0, 85)  // The last reading is exactly 250 ms after the first sweep's.
  expect builder.take_labels().is_empty()
  builder.spin(85, 86)
  expect builder.take_labels() == [:uncorrected(:wheels_end_early)]
}

test "a hole in the wheel data spoils just the sweeps that it overlaps" {
  var builder = Builder(robot)
  builder.park(0, 100)
  builder.park(210, 400)
  builder.spin(0, 91)
  expect builder.take_labels()
    == [:corrected, :uncorrected(:wheel_gap), :uncorrected(:wheel_gap), :corrected]
}

test "wheel samples from before the sensor's clock went back aren't used" {
  var builder = Builder(robot)
  builder.park(0, 200)
  builder.spin(0, 30)
  builder.spin(0, 23)
  builder.flush()
  late = Correction.uncorrected(:wheels_start_late)
  expect builder.take_labels() == [:corrected, :corrected, late, late]
}

test "sweeps are corrected again after both clocks restart" {
  var builder = Builder(robot)
  builder.park(4000, 4050)
  builder.spin(1000, 1020)
  builder.park(0, 0)
  expect builder.take_labels() == [:corrected, :uncorrected(:wheels_end_early)]

  // The fourth sweep is the first to begin after both streams have run for `max_lag`.
  for ms in 0..380 by 20 {
    builder.spin(ms / 4, ms / 4 + 5)
    builder.park(ms + 10, ms + 20)
  }

  late = Correction.uncorrected(:wheels_start_late)
  expect builder.take_labels() == [late, late, late, :corrected]
}

test "one wild wheel time doesn't shut out the good ones after it" {
  var builder = Builder(robot)
  builder.push_wheels(1 << 62, 0, 0)
  builder.park(0, 260)
  builder.spin(0, 23)
  expect builder.take_labels() == [:corrected]
}

test "a bad wheel time is refused" {
  var builder = Builder(robot)
  builder.push_wheels(5, 0, 0)
  expect builder.push_wheels(5, 1, 1) fails :repeated
  expect builder.push_wheels(each(-1, (1 << 62) + 1), 0, 0) fails :out_of_range
}

test "nothing piles up while only one of the two streams is arriving" {
  var builder = Builder(robot)
  builder.spin(0, 500)
  expect builder.waiting.size <= 3
  builder.park(0, 60_000)
  expect builder.wheels.samples.size == 126
}

test "the sweep that a quiet sensor left open is corrected, however late the flush" {
  var builder = Builder(robot)
  builder.spin(0, 22)
  builder.park(0, 2000)
  builder.flush()
  expect builder.take_labels() == [:corrected]
}

test "a quiet sensor's sweep ends just before its first wheel sample would be forgotten" {
  var builder = Builder(robot)
  builder.spin(0, 22)
  builder.park(0, 1250)
  expect builder.take_labels().is_empty()
  builder.park(1260, 1260)
  expect builder.take_labels() == [:corrected]
}

test "wheels that are too far ahead to be of use don't cut revolutions short" {
  var builder = Builder(robot)
  for ms in 0..3000 by 20 {
    builder.park(ms + 5000, ms + 5010)
    builder.spin(ms / 4, ms / 4 + 5)
  }

  expect builder.take_sweeps().map(sweep => sweep.readings.size) == List.filled(33, 360)
}

test "a flush keeps the packet that's half received" {
  var builder = Builder(robot)
  builder.push_bytes(packet(0)[..30])
  builder.flush()
  builder.push_bytes(packet(0)[30..])
  builder.flush()
  expect builder.take_sweeps().map(sweep => sweep.readings.size) == [16]
}
