// Wrong sweeps that are labeled corrected, since the input can't show that they're wrong. The
// README's limits describe each one.

import ../sweeps { Builder }
import ../src/correction { Correction }
import ../src/settings { Settings }
import ../src/wire { Fields }

fn packet(n: Int, start: Int) -> List<u8> {
  (first_angle, last_angle) = (u16(1440 * n % 36_000), u16((1440 * n + 1350) % 36_000))
  Fields { time: u64(start), interval: 250, first_angle, last_angle, distances: [2000; 16] }.bytes()
}

test "a parked wheel on the edge of a coarse encoder's slot moves a wall by 157 mm" {
  var builder = Builder(Settings(10.2, 130.0))
  for n in 0..25 { builder.push_bytes(packet(n, 4000 * n)) }
  for time in 0..=100_000 by 10_000 {
    builder.push_wheels(time, 0, if time < 50_000 { 0 } else { 1 })
  }

  builder.flush()

  [sweep] = builder.take_sweeps() else panic("there's one sweep")
  expect sweep.correction == :corrected
  expect sweep.points[0].x.is_near(1988.75, 0.005) and sweep.points[0].y.is_near(-156.56, 0.005)
}

test "a sensor whose clock paused keeps its old offset for two sweeps" {
  var builder = Builder(Settings {
    ..Settings(0.05, 250.0),
    sensor_forward: 80.0,
    min_range: 120.0,
    sensor_has_own_clock: true,
    fixed_delay: 1000,
  })

  for now in 0..=1_710_000 by 250 {
    if now % 10_000 == 0 { builder.push_wheels(now, 0, 0) }
    n = (now - 4750) / 4000
    if now >= 4750 and now == 4750 + 4000 * n and not (160 <= n <= 234) {
      builder.push_bytes_at(
        packet(n, 70_000_000 + 4000 * n - if n > 234 { 300_000 } else { 0 }),
        now,
      )
    }
  }

  // These begin with packets 150, 250, 275 and so on to 400.
  sweeps = builder.take_sweeps()
  expect sweeps[6..].map(sweep => Int(sweep.start_time))
    == List.filled_by(8, i => 70_600_000 + 100_000 * i)

  expect sweeps[6..].map(sweep => sweep.correction)
    == List.filled(2, Correction.corrected)
      + List.filled(5, Correction.uncorrected(:clock_unknown))
      + [Correction.corrected]

  expect sweeps[6].clock_offset == -70_000_000 and sweeps[7].clock_offset == -70_000_000
  expect sweeps[13].clock_offset == -69_700_000
}
