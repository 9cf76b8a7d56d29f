# Spinning Rangefinder Sweep Builder
A library for a robot's C control program. You push in the bytes from a spinning laser sensor, and
timed wheel positions. You get back a sweep for each revolution, with every point moved to where it
would appear from the sweep's final position, and the blind sectors marked. So straight walls stay
straight while the robot turns.

## Build it and run the demo
```sh
stet release sweeps.stet --lib c -o out
cc -O2 -iquote out hosts/c/demo.c hosts/c/robot.c out/libsweeps.a -pthread -lm -o out/demo
out/demo out/sweep.svg
```
A simulated robot drives a tight curve past a black post, and loses its wheel data halfway. The SVG
shows the first sweep before and after correction.
```
101 ms  corrected    503 points  walls off by   1 mm  blind: 105.9-126.2
203 ms  corrected    503 points  walls off by   0 mm  blind: 95.5-116.1
304 ms  corrected    502 points  walls off by   1 mm  blind: 84.4-106.2
406 ms  uncorrected  502 points  walls off by 494 mm  blind: 84.4-88.7
507 ms  uncorrected  502 points  walls off by 459 mm  blind: 73.7-78.0
608 ms  uncorrected  499 points  walls off by 475 mm  blind: 62.3-66.6
```

## Use it
```c
#include <stdio.h>
#include "sweeps.h"

static sweeps_Builder builder;

void start(void) {
  sweeps_Settings settings = sweeps_Settings_new(0.05, 250);  // mm per tick, mm between the wheels
  settings.sensor_forward = 80;
  sweeps_Builder_new(&settings, &builder);
}

void on_sensor_bytes(const uint8_t *bytes, size_t size) {
  sweeps_Builder_push_bytes(&builder, (sweeps_Bytes){bytes, size});
}

void on_wheels(int64_t micros, int32_t left, int32_t right) {
  if (sweeps_Builder_push_wheels(&builder, micros, left, right).kind != sweeps_NothingOrBadWheelTime_ok)
    fputs("bad wheel time\n", stderr);
}

void each_loop(void) {
  sweeps_SweepList ready = sweeps_Builder_take_sweeps(&builder);
  for (size_t i = 0; i < ready.size; i++) {
    const sweeps_Sweep *sweep = &ready.data[i];
    if (sweep->correction.kind != sweeps_Correction_corrected) puts("may be smeared");
    if (sweeps_Sweep_is_blind(sweep, 0)) puts("can't see ahead");
    for (size_t p = 0; p < sweep->points.size; p++)
      printf("%.0f %.0f\n", sweep->points.data[p].x, sweep->points.data[p].y);
  }
  sweeps_drop_SweepList(&ready);
}
```
- **Units** are millimeters, microseconds, and hundredths of a degree counterclockwise. x is toward
  the sensor's zero mark, and y is to its left.
- **Wheel times have to be on the same clock as the times in the packets.**
- **A time that goes back, in either stream, is taken as a restart of that clock.** The sweep that's
  under way ends there, and those that begin in the next `max_lag` or so may be uncorrected.
- **Take the sweeps regularly.** None is ever dropped, and one of 500 readings holds about 55 KB.
- **Call `sweeps_Builder_flush` when the sensor stops or goes quiet,** to get the last readings. The
  library has no clock of its own. `sweeps_drop_Builder` frees the builder.
- **A setting that's out of range aborts the program,** unless you call through `sweeps_TRY` as the
  demo does. Use a builder from one thread at a time.
- `sweeps_Builder_line_counts` counts good packets, bad packets and skipped bytes.

out/sweeps.h describes every field. These settings have defaults:

| Setting | Default | Meaning |
|-|-|-|
| `sensor_forward`, `sensor_left`, `sensor_heading` | 0 | How the sensor is mounted, from midway between the wheels |
| `max_sweep_time` | 1 s | A sweep ends after this long, even if the sensor has stalled |
| `max_lag` | 250 ms | How long a sweep waits for its wheel data, and how far ahead that may be pushed |
| `max_wheel_gap` | 100 ms | Wheel samples further apart than this don't cover the time between them |
| `max_wheel_speed` | 5000 mm/s | A count that changes faster was reset or misread, and covers nothing |
| `max_angle_gap` | 3° | A wider gap between beams or echoes is blind. Keep it over twice the sensor's step |
| `min_range` | 200 mm | Blind sectors allow for obstacles from this distance out. More makes them narrower, but a nearer obstacle can look open |

An hour of data at 5,000 readings a second took the library under 5 seconds on a server, in 2 MB.

## Limits
- The robot has a left and a right driven wheel, on a flat floor, with no slip.
- Set `min_range` to the robot's radius. A black obstacle that's nearer than that can look open.
- An angle that steps back across zero gives an extra short sweep that's almost all blind. No reading
  is lost.
- With a shared clock, an offset between the two streams can't be told from lag. If it's under
  `max_sweep_time` plus `max_lag`, sweeps are corrected with the wrong motion.
- A restart can't be seen until a time goes back, so a sweep can be corrected across one if a stream
  stays silent until the new clock has passed its last time. A control program that knows of a restart
  should flush, take the sweeps and start a new builder.

## The packet
A packet is 52 bytes, and its numbers are little-endian. hosts/c/robot.c writes one.

| Offset | Size | Field |
|-|-|-|
| 0 | 2 | The bytes A5 5A |
| 2 | 8 | The first reading's time. No reading's may be over 2^62 |
| 10 | 2 | The time from each reading to the next, at least 1 |
| 12 | 2 | The first reading's angle, from 0 to 35999 |
| 14 | 2 | The last reading's angle, less than half a turn further on. It may be past zero |
| 16 | 32 | 16 distances, at evenly spaced angles. 0 and FFFF mean that no echo came back |
| 48 | 4 | The CRC-32 (as in zlib) of the 48 bytes before it |

## What's proved
**Packets and readings**
- A packet is accepted exactly when it fits that table, and each reading gets the time, angle and
  distance that the table gives it. The same packets are found however the bytes are split.
- A good packet is found whatever damage is around it, unless bytes that begin earlier and run into
  it happen to pass for a packet, with four of its bytes as their checksum.
- Every reading of those packets is handed over in exactly one sweep, unchanged and in order, or is
  still held. After a flush, all that are held are ready to take.
- No sweep lasts longer than `max_sweep_time`. The oldest finished revolution waits for the wheels
  only until the sensor has gone more than `max_lag` past its end.

**Labels**
- A sweep is labeled corrected only if wheel samples that you pushed, one after another, span it from
  its first reading to its last. No two neighbors are more than `max_wheel_gap` apart, and between
  them neither count changes by more than `max_wheel_speed` allows, plus a tick.
- Neither stream's time went back between those samples and the sweep's readings, in the order that
  they were pushed.
- Once a stream's time has gone back, nothing that the other sends is used in a correction, or is
  corrected, until the first has run on by more than `max_lag`.
- A wheel sample is refused exactly when its time is out of range or the same as the last one.

**Points and blind sectors**
- Each reading with an echo has exactly one point, in order. A missing echo never becomes a distance
  or a point.
- In any sweep, a direction is blind unless there's a point within `max_angle_gap` of it.
- In an uncorrected sweep, each point has its reading's own distance and angle, and each missing
  echo's angle is blind.
- In a corrected sweep, each point is its own reading's echo, and each missing echo's beam is blind
  wherever it's at least `min_range` from the final position. Both are placed from the pose that those
  same wheel samples give for that reading's time. The proof stops at the formulas in
  src/placement.stet and src/motion.stet. That they're the right geometry is only tested.

No index is out of range and no integer overflows, short of counting 2^56 packets or bytes.

## What's only tested
- The geometry: that corrected points land on the walls, and that what swallowed a beam, or what lost
  readings would have shown, is in a blind sector. hosts/c/tests.c drives 2,000 simulated robots with
  different mounts, speeds and turns, and one for an hour. Every corrected point has to be within 3 mm
  of a wall, and a black post has to be in a blind sector. No real sensor has been tried.
- That the wait after a restart is enough to keep the two clocks apart, and that correction then
  resumes. tests/restarts.tests generates lags, silences and several restarts in a row. Some restarts
  can't be seen at all, as the limits above say.
- Where one revolution ends and the next begins.
- That a sweep waits for its wheel data, that the builder keeps that data for long enough, and so
  that a sweep with good data does get corrected (tests/coverage.tests). Also the reason that an
  uncorrected sweep gives.
- The exact counts of bad packets and skipped bytes.
- That blind sectors are in order, and that nothing is blind without cause.
- That each setting takes effect, beyond what's proved above (tests/settings.tests).

That a computed bearing fits in an integer is checked on every call. The settings' ranges leave it
room, and a test tries the fastest turn that they allow. Running out of memory aborts the program.
