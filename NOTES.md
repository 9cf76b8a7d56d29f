# Notes

## Open questions about the spec
- **Do the sensor and the wheels share a clock?** The spec gives times only to the wheel positions.
  Here each packet carries its own time, and the control program has to give wheel times on that
  same clock. The library can't detect a small offset between the two.
- **How does the robot steer?** It's taken to have a left and a right driven wheel, on a flat floor,
  with no slip.

## Rules that must always hold
1. Every valid reading belongs to exactly one sweep, even when a packet straddles the zero angle.
2. A missing echo is never reported as open space.
3. A sweep without wheel data covering it is labeled uncorrected.
4. In a corrected sweep a straight wall is straight, and lies where it would appear from the sweep's
   final position.
5. A damaged packet gives no readings, and costs none of the good packets around it, however the
   serial port splits the bytes.
6. No bytes and no wheel positions can crash the control program.
