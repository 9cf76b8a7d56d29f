# Reviews

## 2027-01-07, at 87160c1
One bug, in what the README has a control program do. No wrong answer was found in the library itself,
beyond the gaps below.

### What was tried
All of it was from C, against a release build, with callers that aren't committed.
- 6,000 robots on exact arcs, with random mounts, speeds, spin rates, missing echoes and bursts of damaged
  packets, on either clock. In 52,616 sweeps no reading was lost, and each revolution was one sweep.
  Corrected points were within 0.06 mm, and every swallowed beam was blind from `min_range` out. A million
  clearances matched a plain loop.
- 20,000 builders with extreme settings, wild times, cut packets and stray flushes. None crashed or lost a
  reading.
- 2,000 restarts of the control program's clock and stalls of the port, and a repeated packet. No sweep was
  wrongly corrected, and correction resumed.
- An hour of data, which took 2 to 7 s. Wheels at 1 kHz with a `max_lag` or a window of a minute took
  about a hundredth of real time.
- The README's example as it's printed, and the gaps that README.md and NOTES.md name.

### Bug: the README's example drives off again after the sensor has died
**Input.** Take the example unchanged, and add the timeout that the README asks for: stop if no sweep has
come for 300 ms. Packet n, from 0 to 499, begins at 70,000,000 + 4,000n, with readings 250 apart. Its angles
run from 1,440n to 1,440n + 1,350, wrapping at 36,000, and every distance is 2,000. It arrives at
4,750 + 4,000n. Then the sensor is silent for good, from 2.0 s. Wheel samples go on every 10,000, with both
counts 0, and `each_loop` runs throughout.

**The right answer.** Once it has stopped, the robot stays stopped. The README says "A quiet sensor gives no
sweeps to ask, so also stop if none has come for a while", and no owner wants a robot that starts moving with
a dead sensor.

**What happened.** The timeout stops the robot at 2.205 s. At 3.160 s a sweep that ended 1.16 s earlier comes
out, labeled corrected, and the example calls `drive(2000)`. The robot drives blind until the next timeout,
on room that it measured before its last 200 ms of driving.
- Flushing when the sensor goes quiet, as the README also says to, gives `drive(2000)` in the very next loop
  after the stop.
- It happens whenever the last part of a revolution covers the way ahead. Of the 25 packets at which the
  sensor can die, that's 1 with the mark forward. With the mark to one side, as the README recommends, it's
  6 for a `sensor_heading` of 9000, and 18 for 27000.
- If both ports are out from 2 s to 12 s, the first call afterward is `drive(2000)`, on a sweep 10 s old.

The late sweep itself is wanted: NOTES.md has it, and so did case 5 of the ticket on the sensor's own clock.

### Gaps for the owner to decide
1. **A gentle turn stops the robot, at half the rate that the README gives.** It says that ahead is unknown
   from about `max_angle_gap` in a sweep, which is 30° a second. With the example's own mount
   (`sensor_forward` 80) and the simulated sensor, most sweeps are unknown from 16° a second to the right on
   the spot, and from 14° at 500 mm/s. At 20° it's all 10 of 10, in an empty room with every echo back.
   The ticket would give the nearest point there. This is the open question in NOTES.md. With the mark to
   one side, turns of up to 300° a second were fine.
2. **The robot's radius is too large a `min_range` if the sensor is off center,** since it's measured from
   the sensor. Take a robot of radius 200, with `min_range` 200 and `sensor_forward` 150, turning left on the
   spot at 120° a second. A black post of radius 10 ends up at (220, 15) from its center, so outside it and
   12° from ahead, and swallows 14 beams. 0 ± 1,500 is "clear to 1,990". With `min_range` 50 it's unknown.
   No such case was found for the example's mount.
3. **A narrow counter's wrap doesn't always look like a jump,** though NOTES.md says so. It passes if it's
   within `max_wheel_speed`. With 8-bit counts, 0.15 mm ticks and samples every 10 ms, all 29 sweeps were
   labeled corrected, with walls up to 816 mm off. The README doesn't say that counts have to be 32 bits wide.
4. **The stated limits on clocks give wrong sweeps that are labeled corrected,** as the README warns. In turns
   of up to 3 radians a second, walls were about 80 mm off with an unknown delay or offset of 20 ms, and up to
   247 mm off for five sweeps after a step forward of 50 ms. A restart that neither stream showed left two
   sweeps up to 185 mm off, at half a radian a second.
5. **A step back across zero makes the example stop for a sweep,** since the extra sweep of two readings is
   unknown ahead.

The gap for lost readings looks harmless. What it missed was within 88 mm of the path that the sensor had just
taken.

## 2027-01-07, second review, at ab2e900
Two bugs. One is a second way into the bug above, which is still there. The other is minor, and errs toward
stopping. No reading was lost, and no missing echo was called open.

### What was tried
Again it was all from C, against a release build, and none of it is committed.
- Clearances against the true scene, and not the sweep's own points: 720,000 questions, from robots driving
  among white and black posts that hide one another. No post within 2 m and beyond `min_range` was missed.
- Blindness without cause, in an empty room, at every 5 mm/s up to 3 m/s either way, with four mounts.
- A motor that spins up and wanders, with runs of lost packets, on a robot that starts, stops and swerves.
  In 106,000 sweeps, no revolution was split or mixed with another. Also a motor that jams.
- Coarse encoders, sparse wheel samples, clocks that drift by up to 1%, and a port that's polled slowly.
- The README's example steering a simulated robot toward a wall.
- Five builders at once, handed between threads, with other floating-point modes and a byte at a time. Their
  sweeps were identical. Damaged packets full of A5 5A gave the right counts of good packets and skipped bytes.
- The demo, which prints what the README shows.

### Bug 1: the README's example drives off again after the sensor's motor has jammed
**Input.** That of the first review's bug, with its timeout of 300 ms, and `sensor_heading` 27000. But the
sensor never goes quiet. From packet 488 on, its head is stuck, so each packet's first and last angles are both
18,630. Times, arrivals and distances go on as before.

**The right answer.** The robot stays stopped, since no beam has gone ahead since 1.93 s, and none will again.

**What happened.** The timeout stops the robot at 2.205 s. At 2.905 s the example calls `drive(2000)`, and the
robot drives blind until the next timeout. It happens for 1, 6, 12 and 18 of the 25 packets at which the head
can jam, with a `sensor_heading` of 0, 9000, 18000 and 27000.

Try any fix for the first review's bug on this too. Here bytes keep arriving, and the sweep is labeled corrected
and **ended only 5 ms earlier**, though its readings of the way ahead are a second old.

### Bug 2: at certain speeds, a quarter of the circle is blind without cause
**Input.** Case 6 of the ticket on clearances, with every distance 2,000, and both counts falling by 27 at each
sample.

**The right answer.** Nothing is blind, and 0 ± 1,500 is a distance, as with 26 or 28. All 400 echoes came back,
the beams are 0.9° apart, and neighboring points are under 1° apart. The README asks only that `max_angle_gap`
be over twice the step, and says that "nothing is blind without cause".

**What happened.** 642 to 9,360 is blind, and both 0 ± 1,500 and 9,000 ± 1,500 are unknown.

It happens at gentler speeds too. Take a sensor with a reading every 1° and 500 microseconds, `min_range` 100,
`sensor_forward` 80 and `sensor_heading` 27000, driving straight in an empty room. At 560 or 565 mm/s, about 90°
is blind and behind is unknown, in 11 sweeps of 11. At 555 or 570 it's in none. The bands of speed are narrow, and
the blind sector never reached the way that the robot was going.

### More gaps for the owner to decide
1. **With coarse encoders, correction bends straight walls,** and the README's limits don't say how fine a tick
   has to be. Its figure of 3 mm is for ticks of 0.05 mm. Take 20-slot discs on 65 mm wheels (10.2 mm a tick,
   130 mm apart), sampled every 10 ms, driving straight at 300 mm/s in a room of 6 by 4 m. All 1,000 sweeps were
   labeled corrected, with walls up to 263 mm off. As reported, they were at most 32 mm off, and 917 sweeps were
   made worse. With the tickets' 1 mm and 200 mm, walls were up to 18 mm off. Sparse samples cost less: up to
   64 mm with one every 100 ms, on a robot that swerves.
2. **If the wheels' port dies, the example drives on distances that are `max_lag` old,** since every sweep first
   waits for wheel data. They keep coming every 100 ms. At 1 m/s, the room was overstated by up to 253 mm, and a
   robot with instant brakes stopped with its sensor 52 to 147 mm from the wall, in place of 300 to 395. With a
   `sensor_heading` of 27000 it could hit the wall. The ticket does ask that uncorrected sweeps answer.
3. **Enough drift means that no sweep is ever corrected,** though the README says that confirming takes half a
   window. With the defaults, a sensor's clock that's 0.5% fast or slow gave "clock unknown" for all of about 2,400
   sweeps, and 0.3% was fine. With a window of a minute, so did the README's own 100 parts in a million. It
   follows the ticket's rule, but nothing warns of it.
4. **Stray missing echoes stop the robot often,** which bears on the open question in NOTES.md. If 1% of echoes
   are missing at random, ahead is unknown in a third of sweeps, even when parked. At 5% it's nearly nine in ten.
