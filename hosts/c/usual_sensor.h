// The C tests' usual sensor, which takes a reading every 0.9 degrees and 250 microseconds.
#ifndef USUAL_SENSOR_H
#define USUAL_SENSOR_H

#include "robot.h"

enum {
  READING_MICROS = 250,
  READING_ANGLE = 90,
  PACKET_MICROS = READING_MICROS * sweeps_readings_per_packet,
  PACKET_ANGLE = READING_ANGLE * sweeps_readings_per_packet,
  PACKETS_PER_REVOLUTION = sweeps_full_turn / PACKET_ANGLE,
};

// A packet that hasn't been written yet, so a test can still change it.
typedef struct {
  int64_t time;
  int first_angle, last_angle;
  uint16_t distances[sweeps_readings_per_packet];
} PacketFields;

// The nth packet, which begins at `time`, with the same distance in every reading.
static inline PacketFields usual_packet(int64_t n, int64_t time, uint16_t distance) {
  int first_angle = PACKET_ANGLE * n % sweeps_full_turn;
  PacketFields fields = {time, first_angle, first_angle + PACKET_ANGLE - READING_ANGLE, {0}};
  for (int i = 0; i < sweeps_readings_per_packet; i++) fields.distances[i] = distance;
  return fields;
}

static inline void write_fields(uint8_t *packet, PacketFields fields) {
  write_packet(packet, fields.time, READING_MICROS, fields.first_angle, fields.last_angle, fields.distances);
}

// Pushes the first revolution, on a shared clock. `distance_at` is given each reading's angle.
static inline void push_revolution(sweeps_Builder *builder, uint16_t distance_at(int angle)) {
  for (int n = 0; n < PACKETS_PER_REVOLUTION; n++) {
    PacketFields fields = usual_packet(n, PACKET_MICROS * n, 0);
    for (int i = 0; i < sweeps_readings_per_packet; i++) {
      fields.distances[i] = distance_at(fields.first_angle + READING_ANGLE * i);
    }
    uint8_t packet[sweeps_packet_size];
    write_fields(packet, fields);
    sweeps_Builder_push_bytes(builder, (sweeps_Bytes){packet, sizeof packet});
  }
}

#endif
