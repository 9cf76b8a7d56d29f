// Checks the built library against a simulated robot, whose true path is known.
#include <math.h>
#include <stdio.h>
#include <stdlib.h>
#include <string.h>

#include "expect.h"
#include "robot.h"
#include "usual_sensor.h"

// Distances are rounded to a millimeter, and a tick of 0.05 mm is up to 1.5 mm at the far corner.
static const double WALL_TOLERANCE = 3;

typedef struct {
  int lose_one_packet_in;  // Zero means that none is lost.
  int64_t wheels_silent_from, wheels_silent_to;
  int most_late;  // Each packet is late by a random time of up to this.
} Faults;

typedef struct {
  int64_t sweeps, uncorrected, readings, missing_echoes, blind_angles;
  double worst_corrected, worst_uncorrected;
} Totals;

static Robot robot;

static void build_robot(double speed, double turn_rate) {
  memset(&robot, 0, sizeof robot);
  robot.build = sweeps_Settings_new(0.05, 250);
  robot.speed = speed;
  robot.turn_rate = turn_rate;
}

static void check_sweep(const sweeps_Sweep *sweep, Totals *totals) {
  bool is_corrected = sweep->correction.kind == sweeps_Correction_corrected;
  double *worst = is_corrected ? &totals->worst_corrected : &totals->worst_uncorrected;
  *worst = fmax(*worst, robot_wall_error(&robot, sweep));
  totals->sweeps++;
  totals->uncorrected += !is_corrected;
  totals->readings += sweep->readings.size;
  totals->missing_echoes += sweep->readings.size - sweep->points.size;
  for (size_t i = 0; i < sweep->blind.size; i++) {
    totals->blind_angles += sweep->blind.data[i].last - sweep->blind.data[i].first + 1;
  }

  for (size_t i = 0; i < sweep->points.size; i++) {
    sweeps_Point point = sweep->points.data[i];
    EXPECT(fabs(remainder(atan2(point.y, point.x) * 18000 / M_PI - point.angle, sweeps_full_turn)) < 0.501);
  }

  // The post is never seen, so the way to it must never look open.
  if (robot.has_post && is_corrected) {
    Pose sensor = robot_sensor_at(&robot, sweep->end_time);
    double dx = robot.post_x - sensor.x, dy = robot.post_y - sensor.y;
    bool is_out_of_reach = hypot(dx, dy) > robot.build.min_range + POST_RADIUS;
    int64_t direction = llround((atan2(dy, dx) - sensor.heading) * 18000 / M_PI);
    if (is_out_of_reach) {
      EXPECT(sweeps_Sweep_is_blind(sweep, direction));
      EXPECT(sweeps_Sweep_clearance(sweep, direction, 1500).kind == sweeps_Clearance_unknown);
    }
  }
}

static void check_ready(sweeps_Builder *builder, Totals *totals) {
  sweeps_SweepList ready = sweeps_Builder_take_sweeps(builder);
  for (size_t i = 0; i < ready.size; i++) check_sweep(&ready.data[i], totals);
  sweeps_drop_SweepList(&ready);
}

// Drives the robot, and checks every sweep. Its turn rate changes by `swerve` each second.
static Totals drive(int seconds, double swerve, Faults faults) {
  sweeps_Builder builder;
  sweeps_Builder_new(&robot.build, &builder);
  Totals totals = {0};
  int64_t good_packets = 0;

  for (int n = 1; n <= seconds * PACKETS_PER_SECOND; n++) {
    robot.turn_rate += swerve / PACKETS_PER_SECOND;
    Traffic traffic = robot_step(&robot);
    bool is_lost = faults.lose_one_packet_in && n % faults.lose_one_packet_in == 0;
    if (is_lost) traffic.packet[n % sweeps_packet_size] ^= 0x40;
    else good_packets++;

    size_t cut = n % sweeps_packet_size;
    sweeps_Builder_push_bytes(&builder, (sweeps_Bytes){traffic.packet, cut});
    sweeps_Bytes rest = {traffic.packet + cut, sweeps_packet_size - cut};
    int64_t arrival = traffic.due_time + (faults.most_late ? rand() % (faults.most_late + 1) : 0);
    EXPECT(sweeps_Builder_push_bytes_at(&builder, rest, arrival).kind == sweeps_NothingOrBadArrivalTime_ok);

    bool is_silent = faults.wheels_silent_from <= traffic.wheel_time && traffic.wheel_time < faults.wheels_silent_to;
    if (traffic.has_wheels && !is_silent) {
      sweeps_NothingOrBadWheelTime pushed =
          sweeps_Builder_push_wheels(&builder, traffic.wheel_time, traffic.left_ticks, traffic.right_ticks);
      EXPECT(pushed.kind == sweeps_NothingOrBadWheelTime_ok);
    }
    check_ready(&builder, &totals);
  }

  // The last sweep runs past the last wheel sample, so every drive has one that's uncorrected.
  sweeps_Builder_flush(&builder);
  check_ready(&builder, &totals);
  EXPECT(sweeps_Builder_line_counts(&builder).good_packets == good_packets);
  EXPECT(totals.readings == good_packets * sweeps_readings_per_packet);
  EXPECT(totals.worst_corrected < WALL_TOLERANCE);
  sweeps_drop_Builder(&builder);
  return totals;
}

static void walls_are_straight_and_the_post_is_blind_for_any_mount_and_motion(void) {
  srand(1);
  int64_t missing_echoes = 0, blind_angles = 0, sweeps = 0;
  for (int trial = 0; trial < 1000; trial++) {
    build_robot(between(-1500, 1500), between(-4, 4));
    robot.build.sensor_forward = between(-150, 150);
    robot.build.sensor_left = between(-150, 150);
    robot.build.sensor_heading = rand() % sweeps_full_turn;
    robot.has_post = true;
    robot.post_x = between(-1500, 1500);
    robot.post_y = between(-1500, 1500);

    Totals totals = drive(1, between(-4, 4), (Faults){.lose_one_packet_in = trial % 2 * 17});
    EXPECT(totals.sweeps == 10 && totals.uncorrected == 1);
    missing_echoes += totals.missing_echoes;
    blind_angles += totals.blind_angles;
    sweeps += totals.sweeps;
  }

  // The post was hit, and wasn't hidden by calling everything blind.
  EXPECT(missing_echoes > sweeps && blind_angles < sweeps * sweeps_full_turn / 5);
}

// These robots move further than min_range in a sweep, and pass within 400 mm of the post.
static void a_post_that_was_driven_past_is_blind(void) {
  srand(2);
  int64_t missing_echoes = 0, blind_angles = 0, sweeps = 0;
  for (int trial = 0; trial < 1000; trial++) {
    build_robot(between(2000, 2500), 0);
    robot.build.min_range = between(1, 100);
    robot.build.sensor_heading = rand() % sweeps_full_turn;
    robot.has_post = true;
    robot.post_x = between(0, 2000);
    robot.post_y = between(POST_RADIUS, 400) * (trial % 2 ? 1 : -1);

    Totals totals = drive(1, 0, (Faults){0});
    EXPECT(totals.sweeps == 10 && totals.uncorrected == 1);
    missing_echoes += totals.missing_echoes;
    blind_angles += totals.blind_angles;
    sweeps += totals.sweeps;
  }
  EXPECT(missing_echoes > sweeps && blind_angles < sweeps * sweeps_full_turn / 2);
}

static void walls_are_straight_when_the_sensor_has_its_own_clock(void) {
  srand(3);
  for (int trial = 0; trial < 300; trial++) {
    build_robot(between(-1500, 1500), between(-4, 4));
    robot.build.sensor_has_own_clock = true;
    robot.build.fixed_delay = rand() % 20000;
    robot.sensor_start = rand();
    robot.has_post = true;
    robot.post_x = between(-1500, 1500);
    robot.post_y = between(-1500, 1500);

    // The first four sweeps end within half a window, and the fifth just after it.
    Totals totals = drive(1, between(-4, 4), (Faults){.lose_one_packet_in = trial % 2 * 17, .most_late = 2000});
    EXPECT(totals.sweeps == 10 && totals.uncorrected == 4 + 1);
  }
}

// Returns the largest error of a point, as a share of the worst that the README allows it.
static double share_of_worst_error(const sweeps_Sweep *sweep) {
  const sweeps_Settings *build = &robot.build;
  double faster_wheel = fabs(robot.speed) + fabs(robot.turn_rate) * build->track_width / 2;
  double rolled = faster_wheel * (sweep->end_time - sweep->start_time) / 1e6;
  Pose end = robot_sensor_at(&robot, sweep->end_time);

  double largest = 0;
  for (size_t i = 0; i < sweep->points.size; i++) {
    sweeps_Point point = sweep->points.data[i];
    sweeps_Reading reading = sweep->readings.data[point.reading];
    Pose from = robot_sensor_at(&robot, reading.time);
    double distance = reading.distance.value, beam = from.heading + reading.angle * M_PI / 18000;
    double placed = end.heading + atan2(point.y, point.x);
    double error = hypot(end.x + point.distance * cos(placed) - from.x - distance * cos(beam),
                         end.y + point.distance * sin(placed) - from.y - distance * sin(beam));

    double reach = distance + hypot(build->sensor_forward, build->sensor_left) + rolled;
    largest = fmax(largest, error / (build->millimeters_per_tick * (1 + 2 * reach / build->track_width)));
  }
  return largest;
}

// The robots start near the room's edge, so that some walls are close.
static void coarse_encoders_cost_no_more_than_the_readme_says(void) {
  srand(5);
  double largest = 0;
  for (int trial = 0; trial < 5000; trial++) {
    build_robot(between(-1500, 1500), between(-4, 4));
    robot.build = sweeps_Settings_new(between(0.05, 20), between(80, 500));
    robot.build.sensor_forward = between(-150, 150);
    robot.build.sensor_left = between(-150, 150);
    robot.build.sensor_heading = rand() % sweeps_full_turn;
    robot.pose.y = ROOM_HALF_DEPTH - 400;
    robot.left = between(0, 20);
    robot.right = between(0, 20);

    sweeps_SweepList ready = robot_first_sweep(&robot);
    EXPECT(ready.size == 1 && ready.data->correction.kind == sweeps_Correction_corrected);
    largest = fmax(largest, share_of_worst_error(ready.data));
    sweeps_drop_SweepList(&ready);
  }

  // The limit holds, and isn't loose. To reach it, both counts have to be at their worst twice in a sweep.
  EXPECT(0.75 < largest && largest <= 1);
}

static void without_wheel_data_walls_are_bent_and_labeled_so(void) {
  build_robot(500, 2);
  Totals totals = drive(2, 0, (Faults){.wheels_silent_to = INT64_MAX});
  EXPECT(totals.sweeps == 20 && totals.uncorrected == 20 && totals.worst_uncorrected > 300);
}

static void correction_resumes_after_the_wheels_fall_silent(void) {
  build_robot(500, 2);
  Totals totals = drive(2, 0, (Faults){.wheels_silent_from = 550000, .wheels_silent_to = 950000});
  EXPECT(totals.sweeps == 20 && totals.uncorrected == 5 + 1);
}

static void a_bad_setting_is_refused(void) {
  sweeps_Settings settings = sweeps_Settings_new(0.05, 250);
  settings.track_width = NAN;
  sweeps_Builder builder;
  EXPECT(sweeps_TRY(NULL, sweeps_Builder_new(&settings, &builder)) != sweeps_RETURNED);
}

static bool is_clear_to(sweeps_Clearance clearance, double distance) {
  return clearance.kind == sweeps_Clearance_clear_to && clearance.clear_to == distance;
}

static uint16_t nearer_behind(int angle) { return angle == 18000 ? 500 : 2000; }

static void any_direction_and_spread_are_answered(void) {
  sweeps_Settings settings = sweeps_Settings_new(1, 200);
  sweeps_Builder builder;
  sweeps_Builder_new(&settings, &builder);
  push_revolution(&builder, nearer_behind);
  sweeps_Builder_flush(&builder);
  sweeps_SweepList ready = sweeps_Builder_take_sweeps(&builder);
  EXPECT(ready.size == 1);

  const int64_t directions[] = {INT64_MIN, -1, 0, INT64_MAX};
  for (size_t i = 0; i < sizeof directions / sizeof *directions; i++) {
    EXPECT(is_clear_to(sweeps_Sweep_clearance(ready.data, directions[i], INT64_MAX), 500));
    EXPECT(is_clear_to(sweeps_Sweep_clearance(ready.data, directions[i], 100), 2000));
    EXPECT(sweeps_Sweep_clearance(ready.data, directions[i], INT64_MIN).kind == sweeps_Clearance_unknown);
  }

  // An answer that was never filled in means stop.
  EXPECT((sweeps_Clearance){0}.kind == sweeps_Clearance_unknown);
  sweeps_drop_SweepList(&ready);
  sweeps_drop_Builder(&builder);
}

static void an_hour_of_circling_loses_nothing(void) {
  build_robot(800, 1.5);
  Totals totals = drive(3600, 0, (Faults){0});
  EXPECT(totals.sweeps == 35444 && totals.uncorrected == 1 && totals.missing_echoes == 0);
}

#define CALL(heap, call) EXPECT(sweeps_TRY(heap, call) == sweeps_RETURNED)

// The usual sensor's clock gains this many parts in a million.
static void an_hour_of_drift_is_followed_in_steady_memory(int gain) {
  enum { PACKETS = 900000, START = 5000000 };
  sweeps_Settings settings = sweeps_Settings_new(1, 200);
  settings.sensor_has_own_clock = true;
  settings.fixed_delay = 1000;
  sweeps_Heap heap = {0};
  sweeps_Builder builder;
  CALL(&heap, sweeps_Builder_new(&settings, &builder));

  srand(4);
  static int64_t n, wheel_time, taken;  // These are static because sweeps_TRY uses setjmp.
  wheel_time = START - 10000, taken = 0;
  for (n = 0; n < PACKETS + 500; n++) {  // The wheels go on for two more seconds.
    int64_t arrival = START + 4750 + PACKET_MICROS * n + rand() % 4001;
    for (; wheel_time <= arrival; wheel_time += 10000) {
      CALL(&heap, sweeps_Builder_push_wheels(&builder, wheel_time, wheel_time / 1000, wheel_time / 1000));
    }

    uint8_t packet[sweeps_packet_size];
    int64_t time = 70000000 + PACKET_MICROS * n + PACKET_MICROS * n * gain / 1000000;
    write_fields(packet, usual_packet(n, time, 1000));
    if (n < PACKETS) CALL(&heap, sweeps_Builder_push_bytes_at(&builder, (sweeps_Bytes){packet, sizeof packet}, arrival));

    sweeps_SweepList ready;
    CALL(&heap, ready = sweeps_Builder_take_sweeps(&builder));
    for (size_t i = 0; i < ready.size; i++, taken++) {
      const sweeps_Sweep *sweep = &ready.data[i];
      int64_t true_end = START + 99750 + 100000 * taken;
      EXPECT(sweep->readings.size == PACKETS_PER_REVOLUTION * sweeps_readings_per_packet);
      if (taken < 10) continue;
      EXPECT(sweep->correction.kind == sweeps_Correction_corrected && sweep->clock_offset.is_some);
      EXPECT(llabs(sweep->end_time + sweep->clock_offset.value - true_end) <= 1000);
    }
    CALL(&heap, sweeps_drop_SweepList(&ready));

    // Keeping even a byte for each packet would go over this.
    EXPECT(heap.size < 200000);
  }

  EXPECT(taken == PACKETS / PACKETS_PER_REVOLUTION);
  CALL(&heap, sweeps_drop_Builder(&builder));
}

int main(void) {
  walls_are_straight_and_the_post_is_blind_for_any_mount_and_motion();
  a_post_that_was_driven_past_is_blind();
  walls_are_straight_when_the_sensor_has_its_own_clock();
  coarse_encoders_cost_no_more_than_the_readme_says();
  without_wheel_data_walls_are_bent_and_labeled_so();
  correction_resumes_after_the_wheels_fall_silent();
  a_bad_setting_is_refused();
  any_direction_and_spread_are_answered();
  an_hour_of_circling_loses_nothing();
  an_hour_of_drift_is_followed_in_steady_memory(100);
  an_hour_of_drift_is_followed_in_steady_memory(-100);
  puts("The C tests passed.");
}
