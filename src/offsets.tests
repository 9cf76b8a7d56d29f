const own_clock = Settings {
  ..Settings(1.0, 200.0),
  sensor_has_own_clock: true,
  fixed_delay: 7,
  clock_tolerance: 10,
  clock_window: 1000,
}

// Takes the last reading's time and the lead of each packet in a sweep, and returns its offset.
fn OffsetFinder.sweep(edit self, packets: [(Int, Int?)]) -> Int? {
  for (last_reading, ahead) in packets {
    arrived = ahead.map(micros => last_reading + micros + @settings.fixed_delay)
    @hear(last_reading, arrived.map(time => Arrival { time, last_reading }))
  }

  @end_sweep().map(offset => Int(offset))
}

fn offset_of(packets: [(Int, Int?)], settings: Settings = own_clock) -> Int? {
  var finder = OffsetFinder(settings)
  finder.sweep(packets)
}

test "the offset is the smallest lead, and those within the tolerance of it agree" {
  expect offset_of([(100, -40), (300, -50), (600, -40), (700, 0)]) == -50
  expect offset_of([(100, -40), (300, -50), (600, -39), (700, 0)]) is none
  expect offset_of([(100, -39), (300, -50), (600, -40), (700, 0)]) is none
}

test "agreeing packets have to be half a window apart, which isn't rounded down" {
  expect offset_of([(100, 5), (600, 5)]) == 5
  expect offset_of([(100, 5), (599, 5)]) is none
  expect offset_of([(100, 5), (600, 5)], Settings { ..own_clock, clock_window: 1001 }) is none
}

test "an earlier packet counts if it arrived at most a window before the sweep's last" {
  var finder = OffsetFinder(own_clock)
  expect finder.sweep([(100, 0)]) is none
  (last_reading, offset) = each((1095, 0), (1096, 5))
  expect finder.sweep([(550, 5), (last_reading, 5)]) == offset
}

test "a sweep's own packets count however long ago they arrived" {
  expect offset_of([(100, 0), (5000, 5)]) == 0
}

test "a packet with no arrival time spoils only its own sweep" {
  var finder = OffsetFinder(own_clock)
  expect finder.sweep([(100, 5), (300, none), (600, 5)]) is none
  expect finder.sweep([(700, 9)]) == 5
}

test "earlier packets stop counting when the sensor's time goes back, but not if it stands still" {
  var finder = OffsetFinder(own_clock)
  expect finder.sweep([(100, 5), (600, 5)]) == 5
  (last_reading, offset) = each((600, 5), (599, none))
  expect finder.sweep([(last_reading, 9)]) == offset
}

test "packets don't pile up, even if arrival times stand still" {
  var finder = OffsetFinder(own_clock)
  (is_stuck, kept) = each((false, 101), (true, 2))
  for time in 10..10_000 by 10 {
    _ = finder.sweep([(time, if is_stuck { -time } else { 0 })])
  }

  expect finder.earlier.size == kept
}
