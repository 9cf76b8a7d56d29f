# Spinning Rangefinder Sweep Builder
A spinning laser sensor takes a while to go round, so walls look bent when its robot turns. This library
straightens them. Your C control program pushes in the sensor's bytes and timed wheel counts. It gets back
a sweep for each revolution, with every point moved to where it would appear from the sweep's final
position, and the blind sectors marked. You can ask a sweep how far the way is clear.

Lengths are in millimeters, times in microseconds, and angles in hundredths of a degree counterclockwise.
x is toward the sensor's zero mark, and y is to its left.

## Build it and run the demo
```sh
stet release sweeps.stet --lib c -o out
cc -O2 -iquote out hosts/c/demo.c hosts/c/robot.c out/libsweeps.a -pthread -lm -o out/demo
out/demo out/sweep.svg
```
A simulated robot drives a tight curve past a black post. Its sensor's clock takes half a second to match
with the wheels', and it loses its wheel data near the end. Each line is a sweep, and the SVG shows one
before and after correction.
```
   ? ms  clock unknown  503 points  walls off by 633 mm  ahead: 2845 mm  blind: 115.7-120.0
   ? ms  clock unknown  503 points  walls off by 652 mm  ahead: 2856 mm  blind: 105.8-109.3
   ? ms  clock unknown  502 points  walls off by 684 mm  ahead: 2698 mm  blind: 95.1-99.3
   ? ms  clock unknown  502 points  walls off by 494 mm  ahead: 2101 mm  blind: 84.4-88.7
 507 ms  corrected      502 points  walls off by   1 mm  ahead: 1702 mm  blind: 62.2-82.8
 608 ms  corrected      502 points  walls off by   1 mm  ahead: 1616 mm  blind: 50.3-69.1
 710 ms  corrected      501 points  walls off by   1 mm  ahead: 1537 mm  blind: 38.5-55.5
 811 ms  uncorrected    501 points  walls off by 515 mm  ahead: 1498 mm  blind: 38.8-43.8
 913 ms  uncorrected    501 points  walls off by 502 mm  ahead: 1567 mm  blind: 26.7-31.7
1011 ms  uncorrected    486 points  walls off by 503 mm  ahead: unknown  blind: 0.0-0.4 13.2-18.2 349.1-360.0
```

## Use it on your robot
Copy this into your program, and compile that as you did the demo. Call `start` once, pass on whatever
the two ports deliver, and call `each_loop` each time round your loop.
```c
#include <math.h>
#include <stdio.h>
#include "sweeps.h"

void drive(double room_in_mm);  // These two are yours.
void stop(void);

enum {
  MAX_AGE = 300000,  // The robot may drive on a sweep for this long after its first reading.
  MIN_ROOM = 400,    // It needs more than this much room ahead.
};

// Where the sensor is from the robot's center, and where its zero mark points.
static struct { double forward, left; int heading; } sensor_mount = {80, 0, 0};

static void print_sweep(const sweeps_Sweep *sweep) {
  if (sweep->correction.kind != sweeps_Correction_corrected) puts("may be smeared");
  if (sweep->clock_offset.is_some)
    printf("ended at %lld\n", (long long)(sweep->end_time + sweep->clock_offset.value));
  for (size_t p = 0; p < sweep->points.size; p++)
    printf("%.0f %.0f\n", sweep->points.data[p].x, sweep->points.data[p].y);
}

// This is given every sweep. To draw a map, say, put your own function here.
static void (*use_sweep)(const sweeps_Sweep *sweep) = print_sweep;

static sweeps_Settings settings;
static sweeps_Builder builder;
static double room_ahead;    // From the newest sweep, or 0 if that can't be driven on.
static int64_t sweep_began;  // On your clock.
static int64_t last_loop_time;

void start(void) {
  settings = sweeps_Settings_new(0.05, 250);  // mm per tick, mm between the wheels
  settings.sensor_forward = sensor_mount.forward;
  settings.sensor_left = sensor_mount.left;
  settings.sensor_heading = sensor_mount.heading;
  double robot_radius = 200;
  double to_nearest_edge = robot_radius - hypot(settings.sensor_forward, settings.sensor_left);
  settings.min_range = fmax(to_nearest_edge, 0.000001);  // That's the least that it can be.
  settings.sensor_has_own_clock = true;
  settings.fixed_delay = 1000;  // No packet arrives sooner than this after its last reading.
  sweeps_Builder_new(&settings, &builder);
}

// `micros` is when the bytes arrived, on the clock that stamps the wheels.
void on_sensor_bytes(int64_t micros, const uint8_t *bytes, size_t size) {
  sweeps_Bytes read = {bytes, size};
  if (sweeps_Builder_push_bytes_at(&builder, read, micros).kind != sweeps_NothingOrBadArrivalTime_ok)
    fputs("bad arrival time\n", stderr);  // The bytes were still read, so don't push them again.
}

void on_wheels(int64_t micros, int32_t left, int32_t right) {
  if (sweeps_Builder_push_wheels(&builder, micros, left, right).kind != sweeps_NothingOrBadWheelTime_ok)
    fputs("bad wheel time\n", stderr);
}

// The robot drives only while its newest sweep is corrected, recent and clear ahead.
static void look_ahead(const sweeps_Sweep *newest) {
  room_ahead = 0;
  if (newest->correction.kind != sweeps_Correction_corrected) return;
  sweep_began = newest->start_time + newest->clock_offset.value;  // A corrected sweep has an offset.

  // Look 15 degrees to either side of straight ahead.
  sweeps_Clearance ahead = sweeps_Sweep_clearance(newest, -settings.sensor_heading, 1500);
  if (ahead.kind == sweeps_Clearance_clear_to) room_ahead = ahead.clear_to;
}

static void drive_or_stop(int64_t micros) {
  if (micros < sweep_began || micros > sweep_began + MAX_AGE) room_ahead = 0;
  if (room_ahead > MIN_ROOM) drive(room_ahead);
  else stop();
}

// Once your clock has gone back, there's no telling how old anything from before is. So this
// forgets the room ahead and starts a new builder. It returns the old builder's last sweeps.
static sweeps_SweepList start_afresh(void) {
  room_ahead = 0;
  sweeps_Builder_flush(&builder);  // Otherwise the readings that it still holds would be lost.
  sweeps_SweepList last = sweeps_Builder_take_sweeps(&builder);
  sweeps_drop_Builder(&builder);
  sweeps_Builder_new(&settings, &builder);
  return last;
}

// Call this even when nothing has arrived. `micros` is the time now, on the clock that stamps the wheels.
void each_loop(int64_t micros) {
  sweeps_SweepList ready;
  if (micros < last_loop_time) {
    ready = start_afresh();
  } else {
    ready = sweeps_Builder_take_sweeps(&builder);
    if (ready.size > 0) look_ahead(&ready.data[ready.size - 1]);
  }
  last_loop_time = micros;

  drive_or_stop(micros);  // This comes first, so that slow printing can't delay a stop.
  for (size_t i = 0; i < ready.size; i++) use_sweep(&ready.data[i]);
  sweeps_drop_SweepList(&ready);
}
```
**The example drives only while its newest sweep is corrected, is clear for over 400 mm ahead, and had its
first reading within the last 300 ms.** Otherwise it stops, even if no sweep comes. Keep all three tests in
your own code. A sweep can come out long after its readings, as when the sensor dies or jams, and an
uncorrected one can overstate the room by over a meter in a hard turn.

## What every robot has to set or check
1. **Measure the wheels and the mount.** The robot needs a left and a right driven wheel, on a flat floor,
   with no slip. Its center is taken to be midway between them.
2. **Push wheel counts that are 32 bits wide.** They may wrap, but you have to widen a narrower counter.
   Its wrap can pass for a real turn, and bend a sweep that's labeled corrected.
3. **Check that the encoders are fine enough.** A count can be a tick off, even when parked, and that also
   bends sweeps that are labeled corrected.

       worst error = tick + 2 × tick × distance ÷ wheel spacing

   The distance is the wall's, plus the sensor's from the center, plus how far the faster wheel rolls in a
   sweep. At 2,000 mm, the example's wheels give 0.85 mm. With 20-slot discs (10.2 mm a tick) and wheels
   130 mm apart it's 324 mm, which can be far worse than no correction.
4. **Set `min_range` to no more than the distance from the sensor to the robot's nearest edge.** A black
   obstacle that's nearer than `min_range` can look open, so the default isn't safe for every robot. The
   example works it out for a round one. If the sensor is on the edge or past it, use 0.000001.
5. **Mount the sensor with its zero mark to one side,** and set `sensor_heading`. Turning against the
   sensor's spin leaves a gap at the mark, which is blind once it's wider than `max_angle_gap`, or sooner if
   the sensor is off center. The example's mark points forward, so ahead is unknown from a right turn of
   about 14° a second.
6. **Say which clock stamps the packets.** If the sensor has its own, set `sensor_has_own_clock` and
   `fixed_delay`, and push its bytes with their arrival times. If you read the port on a timer, set
   `clock_tolerance` to at least the time between packets, or many sweeps will be uncorrected. If the
   sensor shares the wheels' clock, you can use `sweeps_Builder_push_bytes`, which takes no time. Either
   way, your clock must never be stepped forward.
7. **Set `MAX_AGE` to three revolutions,** such as 600 ms at 5 a second. The newest sweep gets to be two
   revolutions old, plus the time to send a packet and a wheel sample, and with less than that the robot
   stops once in each revolution. Then slow down, or raise `MIN_ROOM`, until that's more than the robot
   covers in `MAX_AGE`, plus its braking distance and how far it sticks out ahead of the sensor.
8. **Take the sweeps regularly.** None is ever dropped, and one of 500 readings holds about 55 KB. The
   library has no clock, so call `sweeps_Builder_flush` to get the last readings when the sensor goes quiet.
   Use a builder from one thread at a time, and free it with `sweeps_drop_Builder`.

## What a sweep tells you
- **`sweeps_Sweep_clearance` takes a direction and a spread,** which may be any numbers. Its range is every
  direction that's at most the spread to either side, edges included. The answer is `clear_to`, with the
  distance from the sensor to the range's nearest point, or `unknown` if the range has no point or any blind
  direction. Test `kind` first, since an unknown answer holds no distance. Straight ahead is
  `-sensor_heading`. An uncorrected sweep answers from its points as they are, and an old one as if it were new.
- **`sweeps_Sweep_is_blind` says whether nothing is known in one direction,** as where an echo was missing or
  a packet was lost. Never treat such a direction as open.
- **Its times are the sensor's.** Add `clock_offset` to put them on your clock. With a shared clock that's 0.
  Otherwise it comes from the least late packets, and takes half of `clock_window` to confirm.

An uncorrected sweep's `correction.uncorrected` has one of these reasons, each named `sweeps_Uncovered_…`.

| Reason | Meaning |
|-|-|
| `clock_unknown` | Its offset isn't confirmed, or one of its packets had no arrival time. This comes before the others. |
| `wheels_start_late` | There's no wheel sample at or before its first reading. |
| `wheels_end_early` | There's no wheel sample at or after its last reading. |
| `wheel_gap` | Two samples are more than `max_wheel_gap` apart. |
| `wheel_jump` | A count changed faster than `max_wheel_speed` allows. |

`sweeps_Builder_line_counts` counts good packets, bad packets and skipped bytes. out/sweeps.h describes
every field, and NOTES.md has the finer rules.

## Settings
A time can be up to a minute. **A setting that's out of range aborts the program,** unless you call through
`sweeps_TRY` as the demo does.

| Setting | Default | Meaning |
|-|-|-|
| `sensor_forward`, `sensor_left`, `sensor_heading` | 0 | These say how the sensor is mounted. |
| `max_sweep_time` | 1 s | A sweep ends after this long, even if the sensor has stalled. |
| `max_lag` | 250 ms | Wheel data may be pushed this far behind the sensor's, or ahead of it. |
| `max_wheel_gap` | 100 ms | Samples that are further apart don't cover the time between them. |
| `max_wheel_speed` | 5000 mm/s | A count that changes faster was reset or misread. |
| `max_angle_gap` | 3° | A wider gap between beams or echoes is blind. Keep it over twice the sensor's step. |
| `min_range` | 200 mm | Blind sectors allow for obstacles from this far out. More makes them narrower. |
| `sensor_has_own_clock` | false | If this is false, arrival times and the next three are ignored. |
| `fixed_delay` | 0 | No packet arrives sooner after its last reading. It counts toward `max_lag`, so keep it well under that. |
| `clock_tolerance` | 2 ms | A packet can be this much later than the least late one, and still agree with it. |
| `clock_window` | 1 s | Packets count toward an offset for this long. Those that agree have to span half of it. |

## Speed and memory
On a server, an hour of data at 5,000 readings a second took under 7 seconds, in 2 MB. With the sensor's own
clock it takes about a sixth longer, or four times as long with a window of a minute. A clearance takes about
2 microseconds. Running out of memory aborts the program.

## The packet
A packet is 52 bytes, and its numbers are little-endian. hosts/c/robot.c writes one.

| Offset | Size | Field |
|-|-|-|
| 0 | 2 | The bytes A5 5A |
| 2 | 8 | The first reading's time. No reading's may be over 2^62 |
| 10 | 2 | The time from each reading to the next, at least 1 |
| 12 | 2 | The first reading's angle, from 0 to 35999 |
| 14 | 2 | The last reading's angle, less than half a turn further on. It may be past zero |
| 16 | 32 | 16 distances, at evenly spaced angles. 0 and FFFF mean that no echo came back |
| 48 | 4 | The CRC-32 (as in zlib) of the 48 bytes before it |

## Rarer limits
- **A time that goes back is taken as a restart of that clock,** and ends the sweep that's under way. With a
  shared clock, sweeps may then be uncorrected for `max_lag` or so. Otherwise correction resumes half a
  window after the sensor restarts, or up to `max_lag` later than that if your clock does.
- **A restart can't be seen if a stream is silent until the new clock passes its last time,** so a sweep can
  be corrected across it. If you know of one, flush, take the sweeps and start a new builder. The example
  does, but can't see a step back that's shorter than a loop.
- **With a shared clock, an offset between the two streams looks like lag.** If it's under `max_sweep_time`
  plus `max_lag`, sweeps are corrected with the wrong motion.
- **An angle that steps back across zero gives an extra short sweep** that's almost all blind. No reading is lost.

The rest only apply if the sensor has its own clock.
- **A delay beyond `fixed_delay` that every packet shares can't be detected.** Readings count as taken that
  much too late, so sweeps look newer than they are, and are still labeled corrected. A `fixed_delay` that's
  too long has the opposite effect.
- **Drift within a window can't be detected,** since a sweep's one offset may come from a packet that's a
  window old. At 100 parts in a million, that's 0.1 ms by default.
- **With enough drift, no sweep is ever corrected.** The clocks have to stay within `clock_tolerance` of each
  other for half a window. With the defaults, 0.3% is followed, and 0.5% leaves every sweep `clock_unknown`.
  Raise the tolerance or shorten the window.
- **A step forward of your clock looks like a stalled port,** so the old offset stays in use for up to half a
  window.
- **So does a sensor's clock that pauses and then goes on.** For up to half a window from the pause's start,
  sweeps are corrected with the old offset, and so with the wrong motion. They're then `clock_unknown` until
  the packets from before are a window old. At 10 revolutions a second, a pause of 300 ms can give two wrong
  sweeps and five unknown. The wrong ones never look newer than they are, but after a shorter pause the example
  can drive on them. If you know of a pause, start a new builder.

## What's proved
`stet prove` shows that these hold for all data, with either clock. It can't show that your times and counts
are true, so the limits above still apply. out/sweeps.h has the claims themselves.
- **Packets are read as the table above says,** however the bytes are split. Damage costs no good packet,
  unless the bytes before one and a part of it happen to make a valid packet, checksum and all.
- **Every reading is handed over in exactly one sweep,** unchanged and in order, or is still held. A flush
  makes them all ready. A sweep lasts at most `max_sweep_time`. The oldest finished one waits for the wheels
  only if it has an offset, and only until the sensor's stream is more than `max_lag` past its end. It can
  still be old, if the sensor went quiet.
- **A sweep is labeled corrected only if it has an offset, and your wheel samples span it** with no gap, jump
  or visible restart. After one stream's time goes back, nothing that the other sends is used for correction
  until the first has run on by more than `max_lag`.
- **An offset is 0 with a shared clock.** Otherwise it puts no reading later than its packet's arrival, less the
  fixed delay. It makes one packet exactly on time, and two agree with it that are at least half a window
  apart. Your clock didn't go back between those and the sweep.
- **Each echo has exactly one point, and a missing echo has none.** A direction is blind unless there's a point
  within `max_angle_gap` of it. In an uncorrected sweep, the points are as reported, and each missing echo's
  angle is blind. In a corrected one, the points are moved and each missing echo's beam is blind from
  `min_range` out, by the formulas in src/placement.stet and src/motion.stet. That those are the right
  geometry is only tested.
- **A clearance is the distance of the nearest point in its range.** It's unknown exactly when the range has no
  point or has a blind direction, and asking changes nothing and can't crash. Something thin can still stand
  between two beams, and something black can be nearer than `min_range`.
- **A wheel sample is refused exactly when its time is negative, over 2^62 or the same as the last.** An
  arrival time is reported exactly when it's negative or over 2^62, and the sensor has its own clock.
- **No index is out of range and no integer overflows,** short of counting 2^56 packets or bytes. That a
  computed bearing fits in an integer is checked on every call, and tested with the fastest turn that the
  settings allow.

## What's only tested
`stet test --scripts` runs the tests. No real sensor has been tried.
- The example is run as it's printed, while ports go silent or stall, the sensor jams or pauses, and your clock
  goes back. Its `min_range` is tried on 5,000 mounts.
- The geometry is tested on 2,000 simulated robots, and on one for an hour. With ticks of 0.05 mm, every
  corrected point has to be within 3 mm of a wall, and a black post has to be in a blind sector. The worst error
  from coarse encoders is checked on 5,000 more.
- Tests check that blind sectors are in order, that they hide what lost readings would have shown, and that
  nothing is blind without cause, at any speed.
- Tests check where revolutions end, that a sweep waits for good wheel data and does get corrected, and which
  reason it gives otherwise.
- Generated restarts check that the wait after one keeps the two clocks apart, and that correction resumes.
- Offsets are compared with a slow model. That checks that they come from the least late packet, that only recent
  packets from after the sensor's last restart count, and that a sweep does get an offset that they confirm.
  A drifting clock is followed for an hour in steady memory.
- Tests also cover a paused clock, the counts of bad packets and skipped bytes, that each setting takes effect,
  and that arrival times change nothing with a shared clock.

To change the library, start with AGENTS.md.
