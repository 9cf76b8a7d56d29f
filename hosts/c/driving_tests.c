// Runs the README's example as it's printed, and checks when it drives. The robot's wheels stand
// still, and it has the usual sensor, which turns once in 100 ms. Times are in microseconds.
#include <math.h>
#include <string.h>
#include <sys/wait.h>
#include <unistd.h>

#include "expect.h"
#include "robot.h"
#include "usual_sensor.h"

#include "example.c"  // test/example.sh cuts this out of README.md.

enum { LOOP = 250, PACKET = PACKET_MICROS, ARRIVAL = 4750, WHEEL_SAMPLE = 10000, SENSOR_START = 70000000 };

typedef struct { int64_t from, to; } Span;  // `to` isn't in it.

static bool is_in(Span span, int64_t time) { return span.from <= time && time < span.to; }

// These are true times. The sensor's faults go by when a packet's first reading is taken.
typedef struct {
  int64_t end;
  int heading;
  Span sensor_silent, jammed, wheels_silent;
  Span sensor_stalled, wheels_stalled;  // The port holds what it gets until the end of this.
  Span paused;                          // The sensor is silent, and its clock stands still.
  Span blocked;                         // Every reading has this distance, which may be 0 for no echo.
  uint16_t blocked_at;
  Span stepped_back;  // As this begins, the control program's clock goes back by its length.
  int64_t flush_at;   // Zero means never.
} Trial;

// How long a fault has lasted in all, once it has begun.
static int64_t length_by(Span span, int64_t time) { return time >= span.from ? span.to - span.from : 0; }

static int64_t control_clock(const Trial *trial, int64_t time) { return time - length_by(trial->stepped_back, time); }

// When the robot drove off and stopped, by turns.
typedef struct { int64_t times[64]; size_t size; } Changes;

static bool is_driving;
static double room_given;

void drive(double room_in_mm) { is_driving = true, room_given = room_in_mm; }
void stop(void) { is_driving = false; }

static struct { bool is_corrected; int64_t start_time; sweeps_Clearance ahead; } newest;

static void note_sweep(const sweeps_Sweep *sweep) {
  newest.is_corrected = sweep->correction.kind == sweeps_Correction_corrected;
  newest.start_time = sweep->start_time;
  newest.ahead = sweeps_Sweep_clearance(sweep, -sensor_mount.heading, 1500);
}

static void send_packet(const Trial *trial, int64_t n, int64_t now) {
  int64_t taken = PACKET * n;
  if (is_in(trial->sensor_silent, taken) || is_in(trial->paused, taken)) return;

  uint16_t distance = is_in(trial->blocked, taken) ? trial->blocked_at : 2000;
  PacketFields fields = usual_packet(n, SENSOR_START + taken - length_by(trial->paused, taken), distance);

  // A jammed sensor stays where its last good packet ended.
  if (is_in(trial->jammed, taken)) {
    fields.first_angle = fields.last_angle = usual_packet(trial->jammed.from / PACKET - 1, 0, 0).last_angle;
  }

  uint8_t packet[sweeps_packet_size];
  write_fields(packet, fields);
  on_sensor_bytes(control_clock(trial, now), packet, sizeof packet);
}

static void send_wheels(const Trial *trial, int64_t taken) {
  if (!is_in(trial->wheels_silent, taken)) on_wheels(control_clock(trial, taken), 0, 0);
}

// The age here is the true one, whatever the clocks and the sweep's offset say.
static void check_driving(const Trial *trial, int64_t now) {
  int64_t began = newest.start_time - SENSOR_START;
  began += length_by(trial->paused, began);

  bool is_clear = newest.ahead.kind == sweeps_Clearance_clear_to && newest.ahead.clear_to > 400;
  bool may_drive = newest.is_corrected && is_clear && now - began <= 300000;
  if (is_driving) EXPECT(may_drive && room_given == newest.ahead.clear_to);

  // Once a clock has misbehaved, the example can't know the true age, so it may stop too soon.
  bool are_clocks_true = length_by(trial->paused, now) == 0 && length_by(trial->stepped_back, now) == 0;
  if (may_drive && are_clocks_true) EXPECT(is_driving);
}

static Changes run(const Trial *trial) {
  sensor_mount.heading = trial->heading;
  use_sweep = note_sweep;
  start();

  Changes changes = {0};
  int64_t n = 0, next_sample = 0;
  for (int64_t now = 0; now <= trial->end; now += LOOP) {
    for (; next_sample <= now && !is_in(trial->wheels_stalled, now); next_sample += WHEEL_SAMPLE) send_wheels(trial, next_sample);
    while (ARRIVAL + PACKET * n <= now && !is_in(trial->sensor_stalled, now)) send_packet(trial, n++, now);
    if (trial->flush_at && now == trial->flush_at) sweeps_Builder_flush(&builder);

    bool was_driving = is_driving;
    each_loop(control_clock(trial, now));
    check_driving(trial, now);
    if (is_driving && length_by(trial->blocked, now) == 0) EXPECT(fabs(room_given - 2000) < 0.005);
    if (is_driving != was_driving) {
      EXPECT(changes.size < sizeof changes.times / sizeof *changes.times);
      changes.times[changes.size++] = now;
    }
  }
  return changes;
}

// Each trial has a process of its own, so that the example's variables start afresh.
static Changes changes_in(Trial trial) {
  int ends[2], status;
  Changes changes;
  EXPECT(pipe(ends) == 0);
  if (fork() == 0) {
    changes = run(&trial);
    _exit(write(ends[1], &changes, sizeof changes) != sizeof changes);
  }

  EXPECT(wait(&status) > 0 && status == 0);
  EXPECT(read(ends[0], &changes, sizeof changes) == sizeof changes);
  close(ends[0]);
  close(ends[1]);
  return changes;
}

static bool are(Changes changes, Changes expected) {
  if (memcmp(&changes, &expected, sizeof changes) == 0) return true;
  for (size_t i = 0; i < changes.size; i++) {
    fprintf(stderr, "It %s at %lld.\n", i % 2 ? "stopped" : "drove off", (long long)changes.times[i]);
  }
  return false;
}

static void it_drives_from_the_first_corrected_sweep(void) {
  EXPECT(are(changes_in((Trial){.end = 15000000}), (Changes){{604750}, 1}));
}

static void it_stays_stopped_after_the_sensor_has_died(void) {
  Trial trial = {.end = 5000000, .sensor_silent = {500 * PACKET, INT64_MAX}};
  EXPECT(are(changes_in(trial), (Changes){{604750, 2100250}, 2}));

  trial.flush_at = 2205000;
  EXPECT(are(changes_in(trial), (Changes){{604750, 2100250}, 2}));

  for (trial.flush_at = 1900000; trial.flush_at <= 3300000; trial.flush_at += 12500) {
    Changes changes = changes_in(trial);
    EXPECT(changes.size >= 2 && changes.size % 2 == 0 && changes.times[changes.size - 1] <= 2200000 + LOOP);
  }
}

static void it_stays_stopped_after_the_motor_has_jammed(void) {
  Trial trial = {.end = 5000000, .heading = 27000, .jammed = {488 * PACKET, INT64_MAX}};
  EXPECT(are(changes_in(trial), (Changes){{604750, 2100250}, 2}));
}

static void it_stops_while_the_wheels_are_silent(void) {
  Trial trial = {.end = 5000000, .wheels_silent = {2000001, 3000000}};
  EXPECT(are(changes_in(trial), (Changes){{604750, 2200250, 3104750}, 3}));
}

static void it_stops_while_both_ports_are_silent(void) {
  Trial trial = {.end = 15000000, .sensor_silent = {500 * PACKET, 3000 * PACKET}, .wheels_silent = {2000001, 12000000}};
  EXPECT(are(changes_in(trial), (Changes){{604750, 2100250, 12604750}, 3}));
}

// Neither stream's time goes back here, and the stalled packets are too late to lower the offset.
static void it_stays_stopped_after_a_step_back_that_the_builder_cant_see(void) {
  Trial trial = {.end = 5000000, .stepped_back = {2000000, 2100000}, .wheels_silent = {2000000, 2100000},
                 .sensor_stalled = {2000000, 2350000}, .sensor_silent = {2204000, INT64_MAX}};
  EXPECT(are(changes_in(trial), (Changes){{604750, 2000000}, 2}));
}

// Two faults in three are left out. The others begin close together, and most of them are short.
static Span draw_fault(int64_t longest) {
  if (rand() % 3) return (Span){0};
  int64_t from = PACKET * (400 + rand() % 125);
  return (Span){from, from + PACKET * (1 + (int64_t)(pow(between(0, 1), 3) * (longest / PACKET - 1)))};
}

static void it_drives_only_on_a_recent_corrected_clear_sweep_whatever_fails(void) {
  srand(1);
  for (int i = 0; i < 1000; i++) {
    Trial trial = {.end = 7000000, .heading = rand() % sweeps_full_turn};
    Span *faults[] = {&trial.sensor_silent,  &trial.jammed, &trial.wheels_silent, &trial.sensor_stalled,
                      &trial.wheels_stalled, &trial.paused, &trial.blocked};
    for (size_t f = 0; f < sizeof faults / sizeof *faults; f++) *faults[f] = draw_fault(3000000);
    trial.stepped_back = draw_fault(1600000);
    trial.blocked_at = rand() % 2 ? 399 + rand() % 3 : 0;
    if (rand() % 3 == 0) trial.flush_at = LOOP * (6400 + rand() % 4000);

    // Every fault is over well before the end, so the robot is driving by then.
    EXPECT(changes_in(trial).size % 2 == 1);
  }
}

int main(void) {
  it_drives_from_the_first_corrected_sweep();
  it_stays_stopped_after_the_sensor_has_died();
  it_stays_stopped_after_the_motor_has_jammed();
  it_stops_while_the_wheels_are_silent();
  it_stops_while_both_ports_are_silent();
  it_stays_stopped_after_a_step_back_that_the_builder_cant_see();
  it_drives_only_on_a_recent_corrected_clear_sweep_whatever_fails();
  puts("The driving tests passed.");
}
