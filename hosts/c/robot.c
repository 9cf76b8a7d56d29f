#include "robot.h"

#include <math.h>

// The sensor turns about 9.9 times a second, so zero falls at a different place in each packet.
enum { SHOT_MICROS = 200, SHOT_ANGLE = 71, SHOTS_PER_WHEEL_SAMPLE = 50 };

static uint8_t *put(uint8_t *at, uint64_t number, int size) {
  for (int i = 0; i < size; i++) *at++ = (uint8_t)(number >> 8 * i);
  return at;
}

static uint32_t crc32(const uint8_t *bytes, size_t size) {
  uint32_t crc = 0xffffffff;
  for (size_t i = 0; i < size; i++) {
    crc ^= bytes[i];
    for (int bit = 0; bit < 8; bit++) crc = crc >> 1 ^ (crc & 1 ? 0xedb88320 : 0);
  }
  return ~crc;
}

void write_packet(uint8_t *packet, int64_t time, int interval, int first_angle, int last_angle,
                  const uint16_t *distances) {
  uint8_t *at = put(packet, 0x5aa5, 2);
  at = put(at, time, 8);
  at = put(at, interval, 2);
  at = put(at, first_angle, 2);
  at = put(at, last_angle, 2);
  for (int i = 0; i < sweeps_readings_per_packet; i++) at = put(at, distances[i], 2);
  put(at, crc32(packet, sweeps_packet_size - 4), 4);
}

static double radians(int64_t hundredths) { return hundredths * M_PI / 18000; }

static Pose offset(Pose from, double forward, double left, double turn) {
  double c = cos(from.heading), s = sin(from.heading);
  return (Pose){from.x + forward * c - left * s, from.y + forward * s + left * c, from.heading + turn};
}

// Returns the distance to the wall, or 0 if the beam hits the post.
static uint16_t fire(const Robot *robot, Pose from, double angle) {
  double dx = cos(from.heading + angle), dy = sin(from.heading + angle);
  double px = robot->post_x - from.x, py = robot->post_y - from.y;
  if (robot->has_post && px * dx + py * dy > 0 && fabs(px * dy - py * dx) < POST_RADIUS) return 0;

  double to_side = (copysign(ROOM_HALF_WIDTH, dx) - from.x) / dx;
  double to_end = (copysign(ROOM_HALF_DEPTH, dy) - from.y) / dy;
  return (uint16_t)lround(fmin(to_side, to_end));
}

static void drive_for_one_shot(Robot *robot) {
  double distance = robot->speed * SHOT_MICROS / 1e6, turn = robot->turn_rate * SHOT_MICROS / 1e6;
  robot->pose = offset(offset(robot->pose, 0, 0, turn / 2), distance, 0, turn / 2);
  robot->left += distance - turn * robot->build.track_width / 2;
  robot->right += distance + turn * robot->build.track_width / 2;
}

static int32_t ticks(const Robot *robot, double rolled) {
  return (int32_t)(uint32_t)llround(rolled / robot->build.millimeters_per_tick);
}

Traffic robot_step(Robot *robot) {
  const sweeps_Settings *build = &robot->build;
  Traffic traffic = {0};
  int64_t first = robot->shots, last = first + sweeps_readings_per_packet - 1;
  uint16_t distances[sweeps_readings_per_packet];

  for (int i = 0; i < sweeps_readings_per_packet; i++, robot->shots++) {
    Pose sensor = offset(robot->pose, build->sensor_forward, build->sensor_left, radians(build->sensor_heading));
    robot->sensor_poses[robot->shots % REMEMBERED_POSES] = sensor;
    distances[i] = fire(robot, sensor, radians(robot->shots * SHOT_ANGLE % sweeps_full_turn));

    if (robot->shots % SHOTS_PER_WHEEL_SAMPLE == 0) {
      traffic.has_wheels = true;
      traffic.wheel_time = robot->shots * SHOT_MICROS;
      traffic.left_ticks = ticks(robot, robot->left);
      traffic.right_ticks = ticks(robot, robot->right);
    }
    drive_for_one_shot(robot);
  }

  write_packet(traffic.packet, robot->sensor_start + first * SHOT_MICROS, SHOT_MICROS,
               first * SHOT_ANGLE % sweeps_full_turn, last * SHOT_ANGLE % sweeps_full_turn, distances);
  traffic.due_time = last * SHOT_MICROS + build->fixed_delay;
  return traffic;
}

sweeps_SweepList robot_first_sweep(Robot *robot) {
  sweeps_Builder builder;
  sweeps_Builder_new(&robot->build, &builder);
  for (;;) {
    Traffic traffic = robot_step(robot);
    sweeps_Builder_push_bytes_at(&builder, (sweeps_Bytes){traffic.packet, sizeof traffic.packet}, traffic.due_time);
    if (traffic.has_wheels) sweeps_Builder_push_wheels(&builder, traffic.wheel_time, traffic.left_ticks, traffic.right_ticks);

    sweeps_SweepList ready = sweeps_Builder_take_sweeps(&builder);
    if (ready.size > 0) {
      sweeps_drop_Builder(&builder);
      return ready;
    }
    sweeps_drop_SweepList(&ready);
  }
}

Pose robot_sensor_at(const Robot *robot, int64_t time) {
  return robot->sensor_poses[(time - robot->sensor_start) / SHOT_MICROS % REMEMBERED_POSES];
}

double robot_wall_error(const Robot *robot, const sweeps_Sweep *sweep) {
  Pose sensor = robot_sensor_at(robot, sweep->end_time);
  double worst = 0;
  for (size_t i = 0; i < sweep->points.size; i++) {
    Pose point = offset(sensor, sweep->points.data[i].x, sweep->points.data[i].y, 0);
    double error = fabs(fmax(fabs(point.x) - ROOM_HALF_WIDTH, fabs(point.y) - ROOM_HALF_DEPTH));
    if (isnan(error)) return INFINITY;
    worst = fmax(worst, error);
  }
  return worst;
}
