# Notes

## Open questions about the spec
- **Do the sensor and the wheels share a clock?** The spec gives times only to the wheel positions.
  Here each packet carries its own time, and the control program has to give wheel times on that
  same clock. The library can't detect a small offset between the two.
- **Can the clock restart without either stream's time going back?** That's the only sign of a
  restart that the library has. A stream that stays silent until the new clock has passed its last time
  doesn't show it, so a sweep can be corrected across the restart until the other stream does. Two
  restarts within `max_lag` can also be taken for one. A control program that knows of a restart can
  flush, take the sweeps and start a new builder.
- **How does the robot steer?** It's taken to have a left and a right driven wheel, on a flat floor,
  with no slip.

## Rules that must always hold
1. Every valid reading belongs to exactly one sweep, even when a packet straddles the zero angle.
2. A missing echo is never reported as open space.
3. A sweep without wheel data covering it is labeled uncorrected. Samples with a gap or a jump between
   them don't cover it, and nor do samples from the other side of a clock restart.
4. In a corrected sweep a straight wall is straight, and lies where it would appear from the sweep's
   final position.
5. A damaged packet gives no readings, and costs none of the good packets around it, however the
   serial port splits the bytes.
6. No bytes and no wheel positions can crash the control program.

## Other rules
- A reading at exactly zero belongs to the revolution that begins there.
- After lost packets, the sensor's speed decides whether zero went by.
- An angle that steps back by less than half a turn stays in its sweep. If it steps back across
  zero, the result is an extra short sweep that's almost all blind.
- A part of a revolution, as at the start or after a flush, is a sweep too. The rest of it is blind.
- A sweep is corrected whole or not at all, and wheel positions are never extrapolated. An
  uncorrected sweep says why.
- Each wheel is taken to keep a steady speed between two samples.
- Wheel counts may wrap at 32 bits. A narrower counter's wrap looks like a jump, so the caller should
  widen it.
- If either stream's time goes back, the clock has restarted. The sweep that's under way ends there,
  every reading so far comes out, and the earlier wheel samples are then forgotten. That happens for
  each stream in turn, so one restart can cut two sweeps short.
- After one stream goes back, what the other sends may still be from before the restart. Such
  readings are uncorrected, and such wheel samples correct nothing. That lasts until the other stream
  goes back too, or gives a time more than `max_lag` before the old clock's last, or the first has
  run on for more than `max_lag`. If the other only goes back later than that, it's a new restart.
- A wheel sample with the same time as the one before it is refused.
- Wheel samples are kept for `max_sweep_time` plus `max_lag`. So a recording has to be replayed with
  its two streams interleaved, and a sweep that a silent sensor leaves open for longer than that is
  uncorrected.
- Something that swallowed a beam could be anywhere along it. So when the robot has moved, the blind
  sector covers the whole beam as seen from the final position, from `min_range` outward, or from as
  far as the sensor has moved since if that's more. It may overlap points from other beams.
- A blind sector includes the readings at its edges. One that crosses zero is given as two.
