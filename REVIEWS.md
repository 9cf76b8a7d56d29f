# Reviews

## 2027-01-07, at 87160c1
One bug, in what the README has a control program do. No wrong answer was found in the library itself,
beyond the gaps below.

### What was tried
All of it was from C, against a release build, with callers that aren't committed.
- 6,000 robots on exact arcs, with random mounts, speeds, spin rates, missing echoes and bursts of damaged
  packets, on either clock. In 52,616 sweeps no reading was lost, and each revolution was one sweep.
  Corrected points were within 0.06 mm, and every swallowed beam was blind from `min_range` out. A million
  clearances matched a plain loop.
- 20,000 builders with extreme settings, wild times, cut packets and stray flushes. None crashed or lost a
  reading.
- 2,000 restarts of the control program's clock and stalls of the port, and a repeated packet. No sweep was
  wrongly corrected, and correction resumed.
- An hour of data, which took 2 to 7 s. Wheels at 1 kHz with a `max_lag` or a window of a minute took
  about a hundredth of real time.
- The README's example as it's printed, and the gaps that README.md and NOTES.md name.

### Bug: the README's example drives off again after the sensor has died
**Input.** Take the example unchanged, and add the timeout that the README asks for: stop if no sweep has
come for 300 ms. Packet n, from 0 to 499, begins at 70,000,000 + 4,000n, with readings 250 apart. Its angles
run from 1,440n to 1,440n + 1,350, wrapping at 36,000, and every distance is 2,000. It arrives at
4,750 + 4,000n. Then the sensor is silent for good, from 2.0 s. Wheel samples go on every 10,000, with both
counts 0, and `each_loop` runs throughout.

**The right answer.** Once it has stopped, the robot stays stopped. The README says "A quiet sensor gives no
sweeps to ask, so also stop if none has come for a while", and no owner wants a robot that starts moving with
a dead sensor.

**What happened.** The timeout stops the robot at 2.205 s. At 3.160 s a sweep that ended 1.16 s earlier comes
out, labeled corrected, and the example calls `drive(2000)`. The robot drives blind until the next timeout,
on room that it measured before its last 200 ms of driving.
- Flushing when the sensor goes quiet, as the README also says to, gives `drive(2000)` in the very next loop
  after the stop.
- It happens whenever the last part of a revolution covers the way ahead. Of the 25 packets at which the
  sensor can die, that's 1 with the mark forward. With the mark to one side, as the README recommends, it's
  6 for a `sensor_heading` of 9000, and 18 for 27000.
- If both ports are out from 2 s to 12 s, the first call afterward is `drive(2000)`, on a sweep 10 s old.

The late sweep itself is wanted: NOTES.md has it, and so did case 5 of the ticket on the sensor's own clock.

### Gaps for the owner to decide
1. **A gentle turn stops the robot, at half the rate that the README gives.** It says that ahead is unknown
   from about `max_angle_gap` in a sweep, which is 30° a second. With the example's own mount
   (`sensor_forward` 80) and the simulated sensor, most sweeps are unknown from 16° a second to the right on
   the spot, and from 14° at 500 mm/s. At 20° it's all 10 of 10, in an empty room with every echo back.
   The ticket would give the nearest point there. This is the open question in NOTES.md. With the mark to
   one side, turns of up to 300° a second were fine.
2. **The robot's radius is too large a `min_range` if the sensor is off center,** since it's measured from
   the sensor. Take a robot of radius 200, with `min_range` 200 and `sensor_forward` 150, turning left on the
   spot at 120° a second. A black post of radius 10 ends up at (220, 15) from its center, so outside it and
   12° from ahead, and swallows 14 beams. 0 ± 1,500 is "clear to 1,990". With `min_range` 50 it's unknown.
   No such case was found for the example's mount.
3. **A narrow counter's wrap doesn't always look like a jump,** though NOTES.md says so. It passes if it's
   within `max_wheel_speed`. With 8-bit counts, 0.15 mm ticks and samples every 10 ms, all 29 sweeps were
   labeled corrected, with walls up to 816 mm off. The README doesn't say that counts have to be 32 bits wide.
4. **The stated limits on clocks give wrong sweeps that are labeled corrected,** as the README warns. In turns
   of up to 3 radians a second, walls were about 80 mm off with an unknown delay or offset of 20 ms, and up to
   247 mm off for five sweeps after a step forward of 50 ms. A restart that neither stream showed left two
   sweeps up to 185 mm off, at half a radian a second.
5. **A step back across zero makes the example stop for a sweep,** since the extra sweep of two readings is
   unknown ahead.

The gap for lost readings looks harmless. What it missed was within 88 mm of the path that the sensor had just
taken.
