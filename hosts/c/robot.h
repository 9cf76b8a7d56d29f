// A simulated robot in a rectangular room, which stands in for the two serial ports.
// Lengths are in millimeters, and angles in radians.
#ifndef ROBOT_H
#define ROBOT_H

#include <stdbool.h>
#include "sweeps.h"

enum { ROOM_HALF_WIDTH = 3000, ROOM_HALF_DEPTH = 2000, POST_RADIUS = 40, REMEMBERED_POSES = 8192 };

typedef struct { double x, y, heading; } Pose;

typedef struct {
  sweeps_Settings build;  // Its wheels, and where its sensor is mounted.
  double speed;           // Millimeters a second.
  double turn_rate;       // Radians a second, to the left.
  bool has_post;          // A black post swallows the beams that hit it.
  double post_x, post_y;
  int64_t sensor_start;   // What the sensor's clock shows when the wheels' shows zero.

  // The rest starts at zero.
  Pose pose;
  double left, right;
  int64_t shots;
  Pose sensor_poses[REMEMBERED_POSES];
} Robot;

// What the ports deliver in the time of one packet.
typedef struct {
  uint8_t packet[sweeps_packet_size];
  int64_t due_time;  // When the packet arrives on the wheels' clock, if it isn't late.
  bool has_wheels;
  int64_t wheel_time;
  int32_t left_ticks, right_ticks;
} Traffic;

enum { PACKETS_PER_SECOND = 312 };  // Rounded down.

Traffic robot_step(Robot *robot);

// Drives, with a new builder and no faults, until a sweep is ready. The caller drops the list.
sweeps_SweepList robot_first_sweep(Robot *robot);

void write_packet(uint8_t *packet, int64_t time, int interval, int first_angle, int last_angle,
                  const uint16_t *distances);

// Where the sensor really was at a recent reading, whose time is on the sensor's clock.
Pose robot_sensor_at(const Robot *robot, int64_t time);

// How far from the nearest wall a sweep's worst point is, if it's drawn from the sensor's true final pose.
double robot_wall_error(const Robot *robot, const sweeps_Sweep *sweep);

#endif
