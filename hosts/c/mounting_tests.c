// Checks the minimum range that the README's example chooses, when its sensor is mounted elsewhere.
#include <math.h>
#include <string.h>

#include "expect.h"
#include "robot.h"
#include "usual_sensor.h"

#include "example.c"  // test/example.sh cuts this out of README.md.

void drive(double room_in_mm) { (void)room_in_mm; }
void stop(void) {}

static double advised_min_range(double forward, double left) {
  sensor_mount.forward = forward, sensor_mount.left = left;
  start();
  EXPECT(settings.sensor_forward == forward && settings.sensor_left == left);
  sweeps_drop_Builder(&builder);
  return settings.min_range;
}

static uint16_t with_black_post(int angle) { return 3420 <= angle && angle <= 4590 ? 0 : 2000; }

// The robot turns left on the spot, with its sensor 150 mm forward. A black post swallows 14 beams,
// and ends up just outside the robot, 12 degrees from ahead.
static sweeps_Clearance ahead_of_a_turn_past_a_post(double min_range) {
  sweeps_Settings build = sweeps_Settings_new(1, 200);
  build.sensor_forward = 150;
  build.min_range = min_range;
  sweeps_Builder turning;
  sweeps_Builder_new(&build, &turning);

  push_revolution(&turning, with_black_post);
  for (int n = 0; n <= 10; n++) sweeps_Builder_push_wheels(&turning, 10000 * n, -2 * n, 2 * n);
  sweeps_Builder_flush(&turning);

  sweeps_SweepList ready = sweeps_Builder_take_sweeps(&turning);
  EXPECT(ready.size == 1 && ready.data->correction.kind == sweeps_Correction_corrected);
  sweeps_Clearance ahead = sweeps_Sweep_clearance(ready.data, 0, 1500);
  sweeps_drop_SweepList(&ready);
  sweeps_drop_Builder(&turning);
  return ahead;
}

static void a_post_beside_a_sensor_thats_far_forward_isnt_hidden(void) {
  sweeps_Clearance too_far_out = ahead_of_a_turn_past_a_post(200);
  EXPECT(too_far_out.kind == sweeps_Clearance_clear_to && fabs(too_far_out.clear_to - 1990.33) < 0.005);
  EXPECT(ahead_of_a_turn_past_a_post(50).kind == sweeps_Clearance_unknown);

  EXPECT(ahead_of_a_turn_past_a_post(advised_min_range(150, 0)).kind == sweeps_Clearance_unknown);
  EXPECT(advised_min_range(150, 0) == 50);
}

enum { RADIUS_OF_ROBOT = 200 };

static Robot robot;

// Returns how many of the swallowed beams hit the post outside the robot, as it stands at the end.
static int check_swallowed_beams(const sweeps_Sweep *sweep) {
  Pose end = robot_sensor_at(&robot, sweep->end_time);
  double facing = end.heading - robot.build.sensor_heading * M_PI / 18000;
  double center_x = end.x - sensor_mount.forward * cos(facing) + sensor_mount.left * sin(facing);
  double center_y = end.y - sensor_mount.forward * sin(facing) - sensor_mount.left * cos(facing);

  int hits = 0;
  for (size_t i = 0; i < sweep->readings.size; i++) {
    sweeps_Reading reading = sweep->readings.data[i];
    if (reading.distance.is_some) continue;

    // This is the middle of the beam's way through the post.
    Pose from = robot_sensor_at(&robot, reading.time);
    double beam = from.heading + reading.angle * M_PI / 18000;
    double along = (robot.post_x - from.x) * cos(beam) + (robot.post_y - from.y) * sin(beam);
    double x = from.x + along * cos(beam), y = from.y + along * sin(beam);
    if (hypot(x - center_x, y - center_y) <= RADIUS_OF_ROBOT) continue;

    int64_t direction = llround((atan2(y - end.y, x - end.x) - end.heading) * 18000 / M_PI);
    EXPECT(sweeps_Sweep_is_blind(sweep, direction));
    hits++;
  }
  return hits;
}

// Some of these sensors are out past the robot's edge.
static void nothing_black_outside_the_robot_looks_open_for_any_mount(void) {
  srand(1);
  int hits = 0;
  for (int trial = 0; trial < 5000; trial++) {
    memset(&robot, 0, sizeof robot);
    robot.build = sweeps_Settings_new(0.001, 250);
    robot.build.sensor_forward = between(-200, 200);
    robot.build.sensor_left = between(-200, 200);
    robot.build.sensor_heading = rand() % sweeps_full_turn;
    robot.build.min_range = advised_min_range(robot.build.sensor_forward, robot.build.sensor_left);
    robot.speed = between(-1500, 1500);
    robot.turn_rate = between(-4, 4);
    robot.has_post = true;
    robot.post_x = between(-400, 400);
    robot.post_y = between(-400, 400);

    sweeps_SweepList ready = robot_first_sweep(&robot);
    EXPECT(ready.size == 1 && ready.data->correction.kind == sweeps_Correction_corrected);
    hits += check_swallowed_beams(ready.data);
    sweeps_drop_SweepList(&ready);
  }
  EXPECT(hits > 50000);
}

int main(void) {
  nothing_black_outside_the_robot_looks_open_for_any_mount();
  a_post_beside_a_sensor_thats_far_forward_isnt_hidden();
  puts("The mounting tests passed.");
}
