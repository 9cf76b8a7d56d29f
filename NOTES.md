# Notes

## Open questions about the spec
- **Can an obstacle come within 200 mm of the sensor?** Blind sectors only allow for what's at least
  `min_range` from the sweep's final position. So a black post that's nearer than that can be in an
  open direction, which falls short of rule 2. A smaller `min_range` covers it, but makes a moving
  robot's blind sectors much wider. It should be set to the robot's own radius.
- **Do the sensor and the wheels share a clock?** The spec gives times only to the wheel positions.
  Here each packet carries its own time, and the control program has to give wheel times on that
  same clock. If the two are offset by less than `max_sweep_time` plus `max_lag`, as when just the
  sensor reboots soon after power-on, sweeps are corrected with the wrong motion. The library could
  refuse wheel times that are over `max_lag` ahead, but it can't tell a smaller offset from lag.
- **Can the clock restart without either stream's time going back?** That's the only sign of a
  restart that the library has. A stream that stays silent until the new clock has passed its last time
  doesn't show it, so a sweep can be corrected across the restart until the other stream does. A
  control program that knows of a restart can flush, take the sweeps and start a new builder.
- **Can the sensor's angle step back between packets?** It's taken to be rare. A step back across
  zero gives an extra short sweep that's almost all blind, and loses no reading. The alternative is
  to ignore a second crossing until the sensor has turned some way.
- **How does the robot steer?** It's taken to have a left and a right driven wheel, on a flat floor,
  with no slip.

## Rules that must always hold
1. Every valid reading belongs to exactly one sweep, even when a packet straddles the zero angle.
2. A missing echo is never reported as open space.
3. A sweep without wheel data covering it is labeled uncorrected. Samples with a gap or a jump between
   them don't cover it, and nor do samples from the other side of a clock restart.
4. In a corrected sweep a straight wall is straight, and lies where it would appear from the sweep's
   final position.
5. A damaged packet gives no wrong readings, and costs none of the good packets around it, however
   the serial port splits the bytes.
6. No bytes and no wheel positions can crash the control program.

## Other rules
- A packet that lost up to four of its last bytes is still good if the next ones happen to be the
  same. Those bytes can then begin the next packet too.
- A reading at exactly zero belongs to the revolution that begins there.
- After lost packets, the sensor's speed decides whether zero went by.
- An angle that steps back by less than half a turn stays in its sweep.
- A part of a revolution, as at the start or after a flush, is a sweep too. The rest of it is blind.
- A sweep is corrected whole or not at all, and wheel positions are never extrapolated. An
  uncorrected sweep says why.
- Each wheel is taken to keep a steady speed between two samples.
- Wheel counts may wrap at 32 bits. A narrower counter's wrap looks like a jump, so the caller should
  widen it.
- If either stream's time goes back, the clock has restarted. The sweep that's under way ends there,
  every reading so far comes out, and the earlier wheel samples are then forgotten. That happens for
  each stream in turn, so one restart can cut two sweeps short.
- After one stream goes back, what the other sends may still be from before the restart. Such
  readings are uncorrected, and such wheel samples correct nothing. That lasts until the first stream's
  time has run on by more than `max_lag`, whatever the other does. One wild time has the same effect.
- A wheel sample with the same time as the one before it is refused.
- Wheel samples are kept for `max_sweep_time` plus `max_lag`, so a recording has to be replayed with
  its two streams interleaved. A sweep that's still open when its first sample is due to be forgotten
  ends there, and is corrected as usual.
- Something that swallowed a beam could be anywhere along it. So when the robot has moved, all of the
  beam is blind that's at least `min_range` from the final position. That may overlap points from
  other beams, and a beam that the robot has driven along is also blind behind it.
- Lost readings are blind between the beams on either side, if those are more than `max_angle_gap`
  apart. That can miss what's right beside the sensor's own path, within as far as the robot drives
  while the beam turns a radian.
- A blind sector includes the readings at its edges. One that crosses zero is given as two.
