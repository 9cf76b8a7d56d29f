# Spinning Rangefinder Sweep Builder
A library for a robot's C control program. You push in the bytes from a spinning laser sensor, and
timed wheel positions. You get back a sweep for each revolution, with every point moved to where it
would appear from the sweep's final position, and the blind sectors marked. So straight walls stay
straight while the robot turns. You can ask a sweep how far the way is clear in any direction.

## Build it and run the demo
```sh
stet release sweeps.stet --lib c -o out
cc -O2 -iquote out hosts/c/demo.c hosts/c/robot.c out/libsweeps.a -pthread -lm -o out/demo
out/demo out/sweep.svg
```
A simulated robot drives a tight curve past a black post. Its sensor has its own clock, whose offset
takes half a second to confirm, and it loses its wheel data near the end. Each line says how far
it's clear within 15° of straight ahead. The SVG shows the first corrected sweep before and after
correction.
```
   ? ms  clock unknown  503 points  walls off by 633 mm  ahead: 2845 mm  blind: 115.7-120.0
   ? ms  clock unknown  503 points  walls off by 652 mm  ahead: 2856 mm  blind: 105.8-109.3
   ? ms  clock unknown  502 points  walls off by 684 mm  ahead: 2698 mm  blind: 95.1-99.3
   ? ms  clock unknown  502 points  walls off by 494 mm  ahead: 2101 mm  blind: 84.4-88.7
 507 ms  corrected      502 points  walls off by   1 mm  ahead: 1702 mm  blind: 62.2-82.8
 608 ms  corrected      502 points  walls off by   1 mm  ahead: 1616 mm  blind: 50.3-69.1
 710 ms  corrected      501 points  walls off by   1 mm  ahead: 1537 mm  blind: 38.5-55.5
 811 ms  uncorrected    501 points  walls off by 515 mm  ahead: 1498 mm  blind: 38.8-43.8
 913 ms  uncorrected    501 points  walls off by 502 mm  ahead: 1567 mm  blind: 26.7-31.7
1011 ms  uncorrected    486 points  walls off by 503 mm  ahead: unknown  blind: 0.0-0.4 13.2-18.2 349.1-360.0
```

## Use it
```c
#include <math.h>
#include <stdio.h>
#include "sweeps.h"

void drive(double room_in_mm);  // These two are yours.
void stop(void);

enum {
  MAX_AGE = 300000,  // The robot may drive on a sweep for this long after its first reading.
  MIN_ROOM = 400,    // It needs more than this much room ahead.
};

// Where the sensor is from the robot's center, and where its zero mark points.
static struct { double forward, left; int heading; } sensor_mount = {80, 0, 0};

static void print_sweep(const sweeps_Sweep *sweep) {
  if (sweep->correction.kind != sweeps_Correction_corrected) puts("may be smeared");
  if (sweep->clock_offset.is_some)
    printf("ended at %lld\n", (long long)(sweep->end_time + sweep->clock_offset.value));
  for (size_t p = 0; p < sweep->points.size; p++)
    printf("%.0f %.0f\n", sweep->points.data[p].x, sweep->points.data[p].y);
}

// This is given every sweep. To draw a map, say, put your own function here.
static void (*use_sweep)(const sweeps_Sweep *sweep) = print_sweep;

static sweeps_Settings settings;
static sweeps_Builder builder;
static double room_ahead;    // From the newest sweep, or 0 if that can't be driven on.
static int64_t sweep_began;  // On your clock.
static int64_t last_loop_time;

void start(void) {
  settings = sweeps_Settings_new(0.05, 250);  // mm per tick, mm between the wheels
  settings.sensor_forward = sensor_mount.forward;
  settings.sensor_left = sensor_mount.left;
  settings.sensor_heading = sensor_mount.heading;
  double robot_radius = 200;
  double to_nearest_edge = robot_radius - hypot(settings.sensor_forward, settings.sensor_left);
  settings.min_range = fmax(to_nearest_edge, 0.000001);  // That's the least that it can be.
  settings.sensor_has_own_clock = true;
  settings.fixed_delay = 1000;  // No packet arrives sooner than this after its last reading.
  sweeps_Builder_new(&settings, &builder);
}

// `micros` is when the bytes arrived, on the clock that stamps the wheels.
void on_sensor_bytes(int64_t micros, const uint8_t *bytes, size_t size) {
  sweeps_Bytes read = {bytes, size};
  if (sweeps_Builder_push_bytes_at(&builder, read, micros).kind != sweeps_NothingOrBadArrivalTime_ok)
    fputs("bad arrival time\n", stderr);  // The bytes were still read, so don't push them again.
}

void on_wheels(int64_t micros, int32_t left, int32_t right) {
  if (sweeps_Builder_push_wheels(&builder, micros, left, right).kind != sweeps_NothingOrBadWheelTime_ok)
    fputs("bad wheel time\n", stderr);
}

// The robot drives only while its newest sweep is corrected, recent and clear ahead.
static void look_ahead(const sweeps_Sweep *newest) {
  room_ahead = 0;
  if (newest->correction.kind != sweeps_Correction_corrected) return;
  sweep_began = newest->start_time + newest->clock_offset.value;  // A corrected sweep has an offset.

  // Look 15 degrees to either side of straight ahead.
  sweeps_Clearance ahead = sweeps_Sweep_clearance(newest, -settings.sensor_heading, 1500);
  if (ahead.kind == sweeps_Clearance_clear_to) room_ahead = ahead.clear_to;
}

static void drive_or_stop(int64_t micros) {
  if (micros < sweep_began || micros > sweep_began + MAX_AGE) room_ahead = 0;
  if (room_ahead > MIN_ROOM) drive(room_ahead);
  else stop();
}

// Once your clock has gone back, there's no telling how old anything from before is. So this
// forgets the room ahead and starts a new builder. It returns the old builder's last sweeps.
static sweeps_SweepList start_afresh(void) {
  room_ahead = 0;
  sweeps_Builder_flush(&builder);  // Otherwise the readings that it still holds would be lost.
  sweeps_SweepList last = sweeps_Builder_take_sweeps(&builder);
  sweeps_drop_Builder(&builder);
  sweeps_Builder_new(&settings, &builder);
  return last;
}

// Call this even when nothing has arrived. `micros` is the time now, on the clock that stamps the wheels.
void each_loop(int64_t micros) {
  sweeps_SweepList ready;
  if (micros < last_loop_time) {
    ready = start_afresh();
  } else {
    ready = sweeps_Builder_take_sweeps(&builder);
    if (ready.size > 0) look_ahead(&ready.data[ready.size - 1]);
  }
  last_loop_time = micros;

  drive_or_stop(micros);  // This comes first, so that slow printing can't delay a stop.
  for (size_t i = 0; i < ready.size; i++) use_sweep(&ready.data[i]);
  sweeps_drop_SweepList(&ready);
}
```
- **The example drives only while its newest sweep is corrected, is clear for over 400 mm ahead, and had
  its first reading within the last 300 ms.** Otherwise it stops, even if no sweep comes, so you need no
  timeout. Keep all three tests in your own code. A sweep can come out long after its readings, as when
  the sensor dies or jams, and an uncorrected one can overstate the room by over a meter in a hard turn.
- **For a slower sensor, set `MAX_AGE` to three revolutions,** such as 600 ms at 5 a second. Just before
  the next sweep comes, the newest is two revolutions old, plus the time that a packet and a wheel sample
  take to be sent and pushed. With any less than that, the robot stops once in each revolution. With more,
  it drives for longer on old readings. So slow down, or raise the 400 mm, until that's more than the robot
  covers in `MAX_AGE`, plus its braking distance and how far it sticks out ahead of the sensor.
- **Units** are millimeters, microseconds, and hundredths of a degree counterclockwise. x is toward
  the sensor's zero mark, and y is to its left.
- **`sweeps_Sweep_clearance` takes a direction and a spread,** which may be any numbers. The range is
  every direction that's at most the spread to either side, edges included. The answer is `clear_to`,
  with the distance from the sensor to the range's nearest point, or `unknown` if the range has no
  point **or any blind direction**. Test `kind` first, since an unknown answer holds no distance. Straight
  ahead is `-sensor_heading`, and behind is 18000 more. An uncorrected sweep answers from its points as
  they are, and an old one as if it were new.
- **If the sensor has its own clock,** say so, and push its bytes with their arrival times. Each sweep
  then gets an offset to your clock, from the packets that were least late. Until that's confirmed,
  which takes half a window, sweeps are uncorrected with the reason `clock_unknown`. So is one with a
  packet that has no arrival time. A sweep's readings, start and end keep the sensor's times.
  NOTES.md has the exact rules.
- **Otherwise wheel times have to be on the same clock as the times in the packets.** The offset is
  then always 0, and you can use `sweeps_Builder_push_bytes`, which takes no time.
- **A time that goes back is taken as a restart of that clock.** The sweep that's under way ends there.
  With a shared clock, those that begin in the next `max_lag` or so may be uncorrected. Otherwise
  correction resumes half a window after the sensor restarts, or up to `max_lag` later if your clock does.
- **Take the sweeps regularly.** None is ever dropped, and one of 500 readings holds about 55 KB.
- **Call `sweeps_Builder_flush` when the sensor stops or goes quiet,** to get the last readings. The
  library has no clock of its own. `sweeps_drop_Builder` frees the builder.
- **A setting that's out of range aborts the program,** unless you call through `sweeps_TRY` as the
  demo does. Use a builder from one thread at a time.
- `sweeps_Builder_line_counts` counts good packets, bad packets and skipped bytes.

out/sweeps.h describes every field. These settings have defaults:

| Setting | Default | Meaning |
|-|-|-|
| `sensor_forward`, `sensor_left`, `sensor_heading` | 0 | How the sensor is mounted, from midway between the wheels |
| `max_sweep_time` | 1 s | A sweep ends after this long, even if the sensor has stalled |
| `max_lag` | 250 ms | How long a sweep waits for its wheel data, and how far ahead that may be pushed |
| `max_wheel_gap` | 100 ms | Wheel samples further apart than this don't cover the time between them |
| `max_wheel_speed` | 5000 mm/s | A count that changes faster was reset or misread, and covers nothing |
| `max_angle_gap` | 3° | A wider gap between beams or echoes is blind. Keep it over twice the sensor's step |
| `min_range` | 200 mm | Blind sectors allow for obstacles from this distance out, measured from the sensor. More makes them narrower, but a nearer obstacle can look open. The limits below say how to choose it |
| `sensor_has_own_clock` | false | Whether the packets' times are on another clock than the wheels'. If not, arrival times and the next three are ignored |
| `fixed_delay` | 0 | The least time from a packet's last reading to its arrival. It counts toward `max_lag`, so keep it well under that |
| `clock_tolerance` | 2 ms | How much later than the least late packet another can be, and still agree with it |
| `clock_window` | 1 s | How long before a sweep's last packet an earlier one still counts. Those that agree have to span half of it |

A setting that's a time can be up to a minute.

An hour of data at 5,000 readings a second took the library under 5 seconds on a server, in 2 MB. With
the sensor's own clock it takes about a sixth longer, or four times as long with a window of a minute.
Asking a sweep of 500 points how far the way is clear takes about 2 microseconds.

## Limits
- The robot has a left and a right driven wheel, on a flat floor, with no slip.
- **Coarse encoders bend straight walls, in sweeps that are labeled corrected.** A count can be up to a
  tick from where its wheel really is, even when parked, and that looks like a turn. In millimeters,

      worst error = tick + 2 × tick × distance ÷ wheel spacing

  For the distance, take the wall's, plus the sensor's from midway between the wheels, plus how far the
  faster wheel rolls in a sweep. With 20-slot discs (10.2 mm a tick) and wheels 130 mm apart, a distance of
  2,000 mm gives 324 mm, which can be far worse than no correction. The example's wheels give 0.85 mm.
- **Set `min_range` to no more than the distance from the sensor to the robot's nearest edge.** A black
  obstacle that's nearer to the sensor than `min_range` can look open, so the default isn't safe for every
  robot. For a round one, take its radius less the sensor's distance from its center. A radius of 200 mm
  with the sensor 150 mm forward gives 50. If the sensor is on the edge or past it, use 0.000001, the least
  that's allowed. The example does this for a round robot whose center is midway between its wheels.
- A robot that turns against its sensor's spin leaves directions by the zero mark with no beam. From
  about `max_angle_gap` in a sweep they're blind, so a range across the mark is unknown. To drive through
  such turns, mount the sensor with its mark to one side, and set `sensor_heading`.
- An angle that steps back across zero gives an extra short sweep that's almost all blind. No reading
  is lost.
- **A delay beyond `fixed_delay` that every packet shares can't be detected.** Readings then count as
  taken that much too late, so their sweeps look newer than they are, and are still labeled corrected.
  A `fixed_delay` that's too long has the opposite effect.
- **Drift within a window can't be detected.** A sweep has one offset, which may come from a packet
  that's a window old. At 100 parts in a million, that's 0.1 ms with the default window.
- **A sensor whose clock pauses, and then goes on from where it stopped, looks like a stalled port.** For
  up to half a window after the pause began, sweeps are still corrected with the old offset. Their readings
  from after the pause count as taken too early by its length, so they get the wrong motion. Sweeps are
  then "clock unknown" until the packets from before the pause are a window old. At 10 revolutions a second,
  a pause of 300 ms can give two wrong sweeps labeled corrected, and then five unknown. The wrong ones never
  look newer than they are, but after a shorter pause the example can still drive on them. If you know of a
  pause, start a new builder.
- Stamp arrivals and wheels with a clock that's never stepped forward. A step looks like a stalled
  port, so the old offset stays in use for up to half a window.
- With a shared clock, an offset between the two streams can't be told from lag. If it's under
  `max_sweep_time` plus `max_lag`, sweeps are corrected with the wrong motion.
- A restart of the wheels' clock can't be seen until a time goes back, so a sweep can be corrected
  across one if a stream stays silent until the new clock has passed its last time. A control program
  that knows of a restart should flush, take the sweeps and start a new builder. The example does that
  when its time is less than in the loop before. It can't see a step back that's shorter than a loop.

## The packet
A packet is 52 bytes, and its numbers are little-endian. hosts/c/robot.c writes one.

| Offset | Size | Field |
|-|-|-|
| 0 | 2 | The bytes A5 5A |
| 2 | 8 | The first reading's time. No reading's may be over 2^62 |
| 10 | 2 | The time from each reading to the next, at least 1 |
| 12 | 2 | The first reading's angle, from 0 to 35999 |
| 14 | 2 | The last reading's angle, less than half a turn further on. It may be past zero |
| 16 | 32 | 16 distances, at evenly spaced angles. 0 and FFFF mean that no echo came back |
| 48 | 4 | The CRC-32 (as in zlib) of the 48 bytes before it |

## What's proved
These rules are about the data that you push. They can't show that its times and counts are true, so the
limits above still apply. They hold with either clock. If the sensor has its own, "the sensor's stream" is
timed by its arrival times, and a reading counts as taken at its own time plus the offset.

**Packets and readings**
- A packet is accepted exactly when it fits that table, and each reading gets the time, angle and
  distance that the table gives it. The same packets are found however the bytes are split.
- A good packet is found whatever damage is around it, unless the bytes before it and a part of it
  happen to make a valid packet, checksum and all.
- Every reading of those packets is handed over in exactly one sweep, unchanged and in order, or is
  still held, whatever the arrival times are. After a flush, all that are held are ready to take.
- A sweep's first and last readings are at most `max_sweep_time` apart.
- The oldest finished revolution waits for the wheels only if it has an offset, and only until the
  sensor's stream has gone more than `max_lag` past its end.

None of this says that a sweep is recent. If the sensor goes quiet, its last sweep can come out much later.

**Offsets**
- A sweep is labeled corrected only if it has an offset. With a shared clock that's always 0.
- If the sensor has its own clock, a sweep has an offset only if each of its readings came with an
  arrival time. The offset puts none of them later than its packet's arrival, less the fixed delay.
- That offset is the one that makes some packet exactly on time. It's confirmed by two packets, read at
  least half a window apart, that it makes neither early nor more than `clock_tolerance` late.
- Your clock didn't go back between those packets and the sweep. That they're recent, and from after the
  sensor's last restart, is only tested.
- An arrival time is reported exactly when it's out of range and the sensor has its own clock.

**Labels**
- A sweep is labeled corrected only if wheel samples that you pushed, one after another, span it from
  its first reading to its last. No two neighbors are more than `max_wheel_gap` apart, and between
  them neither count changes by more than `max_wheel_speed` allows, plus a tick.
- Neither stream's time went back between those samples and the sweep's readings, in the order that
  they were pushed.
- Once one stream's time has gone back, what the other sends has no part in a corrected sweep, until
  the first has run on by more than `max_lag`.
- A wheel sample is refused exactly when its time is out of range or the same as the last one.

**Points and blind sectors**
- Each reading with an echo has exactly one point, in order. A missing echo never becomes a distance
  or a point.
- In any sweep, a direction is blind unless there's a point within `max_angle_gap` of it.
- In an uncorrected sweep, each point has its reading's own distance and angle, and each missing
  echo's angle is blind.
- In a corrected sweep, each reading is placed from where the wheel samples put the sensor at its time.
  An echo gives a point there. A missing echo's beam is blind wherever it's at least `min_range` from the
  sensor's final position. It's proved that the code follows the formulas for this, which are in
  src/placement.stet and src/motion.stet. That they're the right geometry is only tested.

**How far the way is clear**
- A distance is that of a point in the range, and no point in the range is nearer.
- The answer is unknown exactly when the range has no point, or has a blind direction.
- No direction or spread can crash the call, and asking doesn't change the sweep.

These are about the sweep's points and blind sectors, and don't prove that the way is empty. Something thin
can stand between two beams. In a corrected sweep, a black obstacle that's nearer to the sensor than
`min_range` can be in a range that's called clear.

No index is out of range and no integer overflows, short of counting 2^56 packets or bytes.

## What's only tested
- When the example drives. hosts/c/driving_tests.c runs it as it's printed above, while ports go silent or
  stall, the sensor jams or pauses, and the control program's clock goes back.
- That the advice on `min_range` leaves nothing black outside the robot looking open
  (hosts/c/mounting_tests.c).
- The geometry: that corrected points land on the walls, and that what swallowed a beam, or what lost
  readings would have shown, is in a blind sector. hosts/c/tests.c drives 2,000 simulated robots with
  different mounts, speeds and turns, and one for an hour. With ticks of 0.05 mm, every corrected point has
  to be within 3 mm of a wall, and a black post has to be in a blind sector. No real sensor has been tried.
- The worst error from coarse encoders, on 5,000 simulated robots (hosts/c/tests.c), and what a paused
  clock does (tests/limits.tests).
- That the wait after a restart is enough to keep the two clocks apart, and that correction then
  resumes. tests/restarts.tests generates lags, silences and several restarts in a row. Some restarts
  can't be seen at all, as the limits above say.
- Which packets count for a sweep, also after the sensor restarts, that the offset comes from the least
  late of them, and that a sweep does get its offset when they confirm it. tests/offsets.tests compares each
  offset with a slow model, and hosts/c/tests.c follows a drifting clock for an hour in steady memory.
- That with a shared clock, arrival times and their settings change no answer (tests/offsets.tests).
- Where one revolution ends and the next begins.
- That a sweep waits for its wheel data, that the builder keeps that data for long enough, and so
  that a sweep with good data does get corrected (tests/coverage.tests). Also the reason that an
  uncorrected sweep gives.
- The exact counts of bad packets and skipped bytes.
- That blind sectors are in order, and that nothing is blind without cause, at any speed
  (tests/blindness.tests).
- That each setting takes effect, beyond what's proved above (tests/settings.tests).

That a computed bearing fits in an integer is checked on every call. The settings' ranges leave it
room, and a test tries the fastest turn that they allow. Running out of memory aborts the program.
