# Notes

## Open questions about the spec
None.

## Rules that must always hold
1. Every valid reading belongs to exactly one sweep, even when a packet straddles the zero angle,
   and whatever the arrival times are.
2. A missing echo is never reported as open space. So no distance is given for a range that has a
   blind direction in it.
3. A sweep without wheel data covering it is labeled uncorrected. Samples with a gap or a jump between
   them don't cover it, and nor do samples from the other side of a restart of the wheels' clock.
4. In a corrected sweep a straight wall is straight, and lies where it would appear from the sweep's
   final position, so far as the counts and times are true. The README's limits say when they aren't.
5. A damaged packet gives no wrong readings, and costs none of the good packets around it, however
   the serial port splits the bytes.
6. No bytes and no wheel positions can crash the control program.
7. A sweep is corrected only with a confirmed offset, and no offset puts a reading later than its
   packet's arrival, less the fixed delay.
8. With a shared clock, arrival times and the settings that go with them change no answer.
9. No point in a range is nearer than the distance that's given for it.
10. No direction or spread can crash the control program, and asking about a range changes nothing.
11. The README's example, exactly as it's printed, never drives on a sweep that's uncorrected, or whose
    first reading is over 300 ms old.

## Other rules
- A packet that lost up to four of its last bytes is still good if the next ones happen to be the
  same. Those bytes can then begin the next packet too.
- A reading at exactly zero belongs to the revolution that begins there.
- After lost packets, the sensor's speed decides whether zero went by.
- An angle that steps back by less than half a turn stays in its sweep.
- A part of a revolution, as at the start or after a flush, is a sweep too. The rest of it is blind.
- A sweep is corrected whole or not at all, and wheel positions are never extrapolated. An
  uncorrected sweep says why.
- Each wheel is taken to keep a steady speed between two samples.
- Wheel counts have to be 32 bits wide, and may wrap. A narrower counter's wrap is taken for real
  motion if it's within `max_wheel_speed`.
- If either stream's time goes back, the wheels' clock has restarted. The sweep that's under way ends
  there, every reading so far comes out, and the earlier wheel samples are then forgotten. That happens
  for each stream in turn, so one restart can cut two sweeps short. If the sensor has its own clock,
  its stream's time is the arrival time, here and in the next rule.
- After one stream goes back, what the other sends may still be from before the restart. Such
  readings are uncorrected, and such wheel samples correct nothing. That lasts until the first stream's
  time has run on by more than `max_lag`, whatever the other does. One wild time has the same effect.
- A wheel sample with the same time as the one before it is refused.
- Wheel samples are kept for `max_sweep_time` plus `max_lag`, so a recording has to be replayed with
  its two streams interleaved. A sweep that's still open when its first sample is due to be forgotten
  ends there, and is corrected as usual.
- Something that swallowed a beam could be anywhere along it. So when the robot has moved, all of the
  beam is blind that's at least `min_range` from the final position. That may overlap points from
  other beams, and a beam that the robot has driven along is also blind behind it.
- Lost readings are blind between the beams on either side, if those are more than `max_angle_gap`
  apart. That can miss what's right beside the sensor's own path, within as far as the robot drives
  while the beam turns a radian.
- Across lost readings or the zero mark, two beams are too far apart if either their directions or their
  near ends are. Between successive readings only the directions and the points count, so speed alone
  blinds nothing. If just their points are too far apart, only what's between those is blind.
- Readings count as lost in a pause of more than half a packet, which is 8 times the longer of the steps
  on either side of it.
- A blind sector includes the readings at its edges. One that crosses zero is given as two.
- A range is every direction that's at most the spread from the given one, the shorter way round. It's
  clear up to its nearest point, or "unknown" if it has no point or touches a blind sector, even at an
  edge. That's so whatever made the sector blind.

When the sensor has its own clock:
- A packet arrives with its last byte. An arrival time that's negative or over 2^62 is reported, and
  counts as none. Its bytes are still read. With a shared clock it's ignored, and isn't reported.
- A packet's lead is its arrival time, less the fixed delay, less its last reading's time.
- The packets that count for a sweep are those with a reading in it, and earlier ones that arrived at
  most a window before its last one. Later packets never count.
- A sweep's offset is the smallest of their leads, and those at most the tolerance above it agree.
- It's confirmed if the last readings of the earliest and latest agreeing packets are at least half a
  window apart, and all of the sweep's own packets have arrival times.
- With a confirmed offset, each reading counts as taken at its own time plus the offset. Without one,
  the sweep is "clock unknown", whatever else is wrong, and waits only for the sweeps before it.
- A sweep stops waiting for the wheels once an arrival time is more than `max_lag` past its end, on
  the wheels' clock. Every push's arrival time counts for that, and for restarts, even if it completes
  no packet.
- A quiet sensor's open sweep is placed by its smallest lead so far, confirmed or not, to decide when
  its first wheel sample is due to be forgotten. If there's no lead, it stays open until a flush.
- If the sensor's time goes back, only the sensor has restarted. The sweep that's under way ends there,
  and earlier packets count for no later sweep. Wheel samples are kept, and earlier sweeps wait as usual.
- When the wheels' clock restarts, earlier packets stop counting. An arrival time that may still be
  from before that restart gives its packet no lead, as if it had none. So correction resumes `max_lag`
  and half a window after the wheels' time goes back.
