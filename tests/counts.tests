// Gives a builder wheel counts that wrap, jump or go missing.

import ../sweeps { Builder }
import ../src/settings { Settings }
import ../src/sweep { Uncovered }
import ./helpers { first_point, only_sweep, push_revolution, push_samples, robot, samples, scan }

test "32-bit counts may wrap to negative" {
  start = each(0, 2_147_483_600)
  wheels = samples(n => (Int(i32.wrap(start + 10 * n)), Int(i32.wrap(start + 10 * n))))
  expect first_point(scan(wheels, _ => 2000)) == (1900.25, 0.0)
}

test "an 8-bit count that wraps is taken for a turn, in a sweep that's labeled corrected" {
  (bits, expected) = each((32, (1985.04, 0.0)), (8, (1967.52, 381.91)))
  wheels = samples(n => (10 * n % (1 << bits), (200 + 10 * n) % (1 << bits)))
  expect first_point(scan(wheels, _ => 2000, settings: Settings(0.15, 200.0))) == expected
}

test "the earlier of a gap and a jump is the reason, or the gap if they come together" {
  (missing_at, jump_at, reason) = each(
    (20_000, 70_000, Uncovered.wheel_gap),
    (70_000, 20_000, :wheel_jump),
    (20_000, 30_000, :wheel_gap),
  )

  wheels = samples(n => if 10_000 * n < jump_at { (0, 0) } else { (1000, 1000) })
  var builder = Builder(Settings { ..robot, max_wheel_gap: 15_000 })
  push_revolution(edit builder, _ => 2000)
  push_samples(edit builder, wheels.filter(sample => sample.time != missing_at))
  expect only_sweep(edit builder).correction == :uncorrected(reason)
}
