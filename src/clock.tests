test "a shared clock's offset is always 0" {
  var clock = SensorClock(Settings(1.0, 200.0))
  clock.hear(100, each(Arrival { time: 105, last_reading: 100 }, none))
  expect clock.estimate() == 0 and clock.end_sweep() == 0
}
