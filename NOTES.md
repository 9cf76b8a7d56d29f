# Notes

## Open questions about the spec
None.

## Rules that must always hold
1. Every valid reading belongs to exactly one sweep, even when a packet straddles the zero angle,
   and whatever the arrival times are.
2. A missing echo is never reported as open space. So no distance is given for a range that has a
   blind direction in it, and no point in a range is nearer than the distance that's given.
3. A sweep without wheel data covering it is labeled uncorrected. Samples with a gap or a jump between
   them don't cover it, and nor do samples from the other side of a restart of the wheels' clock.
4. In a corrected sweep a straight wall is straight, and lies where it would appear from the sweep's
   final position, so far as the counts and times are true. The README says when they aren't.
5. A damaged packet gives no wrong readings, and costs none of the good packets around it, however
   the serial port splits the bytes.
6. No bytes, wheel positions, direction or spread can crash the control program, and asking about a
   range changes nothing.
7. A sweep is corrected only with a confirmed offset, and no offset puts a reading later than its
   packet's arrival, less the fixed delay.
8. With a shared clock, arrival times and the settings that go with them change no answer.
9. The README's example, exactly as it's printed, never drives on a sweep that's uncorrected, or whose
   first reading is over 300 ms old.

## Other rules
**Packets and revolutions**
- A packet that lost up to four of its last bytes is still good if the next ones happen to be the
  same. Those bytes can then begin the next packet too.
- A revolution begins at zero, and a reading at exactly zero is its first. After lost packets, the
  sensor's speed decides whether zero went by. An angle that steps back by less than half a turn stays
  in its sweep.
- A part of a revolution, as at the start or after a flush, is a sweep too. The rest of it is blind.

**Wheels**
- A sweep is corrected whole or not at all. Each wheel is taken to keep a steady speed between two
  samples, and is never extrapolated.
- If a sweep has both a gap and a jump, its reason is the earlier, or the gap if they come together.
- Samples are kept for `max_sweep_time` plus `max_lag`, so a recording has to be replayed with its two
  streams interleaved. A sweep that's still open when its first sample is due to be forgotten ends
  there, and is corrected as usual. With the sensor's own clock, its smallest lead so far decides when
  that is, confirmed or not. If it has no lead, it stays open until a flush.

**Blind sectors**
- A sector includes the readings at its edges, and a range that touches even an edge is unknown. A
  sector that crosses zero is given as two.
- Something that swallowed a beam could be anywhere along it. So its blind sector may overlap points
  from other beams, and a beam that the robot has driven along is also blind behind it.
- All that's between two neighboring beams is blind if their directions are more than `max_angle_gap`
  apart. Across lost readings or the zero mark, that goes for their near ends too, but not elsewhere,
  so speed alone blinds nothing. If just their points are too far apart, only what's between those is
  blind. Readings count as lost in a pause of more than half a packet, which is 8 times the longer of
  the steps on either side of it. The sector for lost readings can miss what's right beside the
  sensor's own path, within as far as the robot drives while the beam turns a radian.

**The sensor's own clock**
- A packet arrives with its last byte, and a bad arrival time counts as none. Its lead is its arrival
  time, less the fixed delay, less its last reading's time.
- The packets that count for a sweep are those with a reading in it, and earlier ones that arrived at
  most a window before its last one. Later packets never count. Its offset is the smallest of their
  leads, and those at most the tolerance above that agree. It's confirmed if the last readings of the
  earliest and latest agreeing packets are at least half a window apart.
- With a confirmed offset, each reading counts as taken at its own time plus the offset. Without one,
  the sweep waits only for the sweeps before it.
- The sensor's stream is timed by its arrival times, both for giving up on the wheels and for restarts.
  Every push's time counts, even if it completes no packet.

**Restarts**
- If either stream's time goes back, the wheels' clock has restarted. The sweep that's under way ends
  there, every reading so far comes out, and earlier wheel samples and packets count for no later
  sweep. That happens for each stream in turn, so one restart can cut two sweeps short. What the other
  stream sends may still be from before, until the first has run on by more than `max_lag`, whatever
  the other does. Until then its samples correct nothing, or its readings are uncorrected and its
  packets have no lead. One wild time has the same effect.
- If the readings' time goes back on the sensor's own clock, only the sensor has restarted. The sweep
  that's under way ends there, and earlier packets count for no later sweep. Wheel samples are kept,
  and earlier sweeps wait as usual.
