// Runs the README's example as it's printed, and checks when it drives. The robot's wheels stand
// still, and its sensor makes a revolution of 25 packets every 100 ms. Times are in microseconds.
#include <math.h>
#include <string.h>
#include <sys/wait.h>
#include <unistd.h>

#include "expect.h"
#include "robot.h"

#include "example.c"  // test/hosts.sh cuts this out of README.md.

enum { LOOP = 250, PACKET = 4000, ARRIVAL = 4750, WHEEL_SAMPLE = 10000, SENSOR_START = 70000000 };

typedef struct { int64_t from, to; } Span;  // `to` isn't in it.

static bool is_in(Span span, int64_t time) { return span.from <= time && time < span.to; }

// The sensor's faults go by when a packet's first reading is taken.
typedef struct {
  int64_t end;
  int heading;
  Span sensor_silent, jammed, wheels_silent;
  int64_t flush_at;  // Zero means never.
} Trial;

// When the robot drove off and stopped, by turns.
typedef struct { int64_t times[64]; size_t size; } Changes;

static bool is_driving;
static double room_given;

void drive(double room_in_mm) { is_driving = true, room_given = room_in_mm; }
void stop(void) { is_driving = false; }

static void send_packet(const Trial *trial, int64_t n, int64_t now) {
  int64_t taken = PACKET * n;
  if (is_in(trial->sensor_silent, taken)) return;

  int first = 1440 * n % sweeps_full_turn, last = first + 1350;
  if (is_in(trial->jammed, taken)) first = last = (1440 * (trial->jammed.from / PACKET) - 90) % sweeps_full_turn;

  uint16_t distances[sweeps_readings_per_packet];
  for (int i = 0; i < sweeps_readings_per_packet; i++) distances[i] = 2000;
  uint8_t packet[sweeps_packet_size];
  write_packet(packet, SENSOR_START + taken, 250, first, last, distances);
  on_sensor_bytes(now, packet, sizeof packet);
}

static Changes run(const Trial *trial) {
  start();
  sweeps_drop_Builder(&builder);
  settings.sensor_heading = trial->heading;
  sweeps_Builder_new(&settings, &builder);

  Changes changes = {0};
  int64_t n = 0;
  for (int64_t now = 0; now <= trial->end; now += LOOP) {
    if (now % WHEEL_SAMPLE == 0 && !is_in(trial->wheels_silent, now)) on_wheels(now, 0, 0);
    if (now == ARRIVAL + PACKET * n) send_packet(trial, n++, now);
    if (trial->flush_at && now == trial->flush_at) sweeps_Builder_flush(&builder);

    bool was_driving = is_driving;
    each_loop();
    if (is_driving) EXPECT(fabs(room_given - 2000) < 0.005);
    if (is_driving != was_driving) {
      EXPECT(changes.size < sizeof changes.times / sizeof *changes.times);
      changes.times[changes.size++] = now;
    }
  }
  return changes;
}

// Each trial has a process of its own, so that the example's variables start afresh.
static Changes changes_in(Trial trial) {
  int ends[2], status;
  Changes changes;
  EXPECT(pipe(ends) == 0);
  if (fork() == 0) {
    EXPECT(freopen("/dev/null", "w", stdout));
    changes = run(&trial);
    _exit(write(ends[1], &changes, sizeof changes) != sizeof changes);
  }

  EXPECT(wait(&status) > 0 && status == 0);
  EXPECT(read(ends[0], &changes, sizeof changes) == sizeof changes);
  close(ends[0]);
  close(ends[1]);
  return changes;
}

static bool are(Changes changes, Changes expected) {
  if (memcmp(&changes, &expected, sizeof changes) == 0) return true;
  for (size_t i = 0; i < changes.size; i++) {
    fprintf(stderr, "It %s at %lld.\n", i % 2 ? "stopped" : "drove off", (long long)changes.times[i]);
  }
  return false;
}

static void it_drives_from_the_first_corrected_sweep(void) {
  EXPECT(are(changes_in((Trial){.end = 15000000}), (Changes){{604750}, 1}));
}

static void it_stays_stopped_after_the_sensor_has_died(void) {
  Trial trial = {.end = 5000000, .sensor_silent = {500 * PACKET, INT64_MAX}};
  EXPECT(are(changes_in(trial), (Changes){{604750, 2100250}, 2}));

  trial.flush_at = 2205000;
  EXPECT(are(changes_in(trial), (Changes){{604750, 2100250}, 2}));

  for (trial.flush_at = 1900000; trial.flush_at <= 3300000; trial.flush_at += 12500) {
    Changes changes = changes_in(trial);
    EXPECT(changes.size >= 2 && changes.size % 2 == 0 && changes.times[changes.size - 1] <= 2200000 + LOOP);
  }
}

static void it_stays_stopped_after_the_motor_has_jammed(void) {
  Trial trial = {.end = 5000000, .heading = 27000, .jammed = {488 * PACKET, INT64_MAX}};
  EXPECT(are(changes_in(trial), (Changes){{604750, 2100250}, 2}));
}

static void it_stops_while_the_wheels_are_silent(void) {
  Trial trial = {.end = 5000000, .wheels_silent = {2000001, 3000000}};
  EXPECT(are(changes_in(trial), (Changes){{604750, 2200250, 3104750}, 3}));
}

static void it_stops_while_both_ports_are_silent(void) {
  Trial trial = {.end = 15000000, .sensor_silent = {500 * PACKET, 3000 * PACKET}, .wheels_silent = {2000001, 12000000}};
  EXPECT(are(changes_in(trial), (Changes){{604750, 2100250, 12604750}, 3}));
}

int main(void) {
  it_drives_from_the_first_corrected_sweep();
  it_stays_stopped_after_the_sensor_has_died();
  it_stays_stopped_after_the_motor_has_jammed();
  it_stops_while_the_wheels_are_silent();
  it_stops_while_both_ports_are_silent();
  puts("The driving tests passed.");
}
