// Checks that good wheel data is never wasted. The claims would let every sweep be uncorrected.

import ../sweeps { Builder }
import ../src/settings { Settings }
import ../src/sweep { Sweep }
import ../src/wire { Fields }

// These are in milliseconds. A lead is how far the wheels are ahead of the next packet. With 10
// between samples and 15 in a packet, it reaches `max_lag` on either side.
type Lead = Int where -225 <= it <= 250
type SweepTime = Int where 50 <= it <= 1000
type Spell = Int where 0 <= it <= 3000

type Activity = spinning | stalled | quiet
type Spells = List<(Activity, Spell)> where it.size <= 4

// With its own clock, the sensor's time is this much ahead of the wheels'.
fn sweeps_of(spells: Spells, lead: Lead, sweep_time: SweepTime, ahead: u32?) -> List<Sweep> {
  var builder = Builder(Settings {
    ..Settings(1.0, 200.0),
    max_sweep_time: sweep_time * 1000,
    sensor_has_own_clock: ahead is not none,
  })

  var ms = 0, wheel_ms = 0, angle = 0, sent = 0

  // The wheels have caught up by the end of the last spell.
  for (activity, length) in spells + [(:quiet, 300)] {
    for _ in 0..length / 16 {
      while wheel_ms <= ms + lead {
        builder.push_wheels(wheel_ms * 1000, i32(wheel_ms), i32(wheel_ms))
        wheel_ms += 10
      }

      step = if activity == :stalled { 0 } else { 360 }
      if activity != :quiet {
        (first_angle, last_angle) = (u16(angle), u16((angle + 15 * step) % 36_000))
        time = u64(ms * 1000 + (ahead else 0))
        fields = Fields { time, interval: 1000, first_angle, last_angle }
        builder.push_bytes_at(fields.bytes(), (ms + 15) * 1000)
        sent += 16
      }

      angle = (angle + 16 * step) % 36_000
      ms += 16
    }
  }

  builder.flush()
  sweeps = builder.take_sweeps()
  expect sweeps.sum(sweep => sweep.readings.size) == sent
  sweeps
}

test "every sweep is corrected while the wheels keep reporting, whatever the sensor does" (
  spells: Spells,
  lead: Lead,
  sweep_time: SweepTime,
) {
  expect sweeps_of(spells, lead, sweep_time, none).all(sweep => sweep.correction == :corrected)
}

test "so is every sweep that has an offset, if the sensor has its own clock" (
  spells: Spells,
  lead: Lead,
  sweep_time: SweepTime,
  ahead: u32,
) {
  for sweep in sweeps_of(spells, lead, sweep_time, ahead) {
    if sweep.clock_offset is some(offset) {
      expect offset == -Int(ahead) and sweep.correction == :corrected
    }
  }
}
