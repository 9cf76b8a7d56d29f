// Checks one of the sensor's packets, and unpacks its readings. Numbers are little-endian.
//
//   offset  size  field
//        0     2  the marker, A5 5A
//        2     8  the time of the first reading, in microseconds
//       10     2  the microseconds from each reading to the next
//       12     2  the angle of the first reading, in hundredths of a degree
//       14     2  the angle of the last reading
//       16    32  16 distances in millimeters, where 0 and FFFF mean that no echo came back
//       48     4  the CRC-32 of all the bytes before it

import crc
import ./readings { Angle, Distance, Micros, Reading, full_turn, half_turn, max_time }

export const packet_size = 52
export const readings_per_packet = 16

const marker: [u8; 2] = [0xa5, 0x5a]
const distances_offset = 16
pub const checksum_offset = 48
const steps = readings_per_packet - 1

// Hundredths of a degree per second. The limit is half a turn at one reading a microsecond.
pub type SpinRate = Int where 0 <= it <= half_turn * 1_000_000 / steps

pub type Packet { pub readonly readings: List<Reading>, pub readonly spin_rate: SpinRate }
  claim @readings.size > 0 and @readings[@readings.size - 1].time > 0
  claim every reading in @readings { reading.time <= @readings[@readings.size - 1].time }

pub fn Packet.end_time(self) -> Micros { @readings[@readings.size - 1].time }

pub fn has_marker(frame: [u8]) -> Bool { frame.starts_with(marker) }

// Returns none if the frame is damaged, or says something impossible.
pub fn parse(frame: [u8]) -> Packet? {
  require frame.size == packet_size

  claim (result is not none) == is_valid(frame)
  claim if result is some(packet) { packet.readings.size == readings_per_packet }

  // A missing echo never becomes a distance, and a real one is kept as it was sent.
  claim if result is some(packet) {
    every i, reading in packet.readings {
      frame.le16(16 + 2 * i) is some(sent)
        and if reading.distance is some(mm) { mm == sent } else { sent == 0 or sent == 0xffff }
    }
  }

  claim if result is some(packet) {
    every i, reading in packet.readings { is_evenly_spaced(reading, i, frame) }
  }

  if not has_marker(frame) { return none }
  if frame.le32(checksum_offset) != crc.crc32(0, frame[..checksum_offset]) { return none }

  first_time = try Micros.of(try frame.le64(2))
  interval = Int(try frame.le16(10))
  first_angle = try Angle.of(try frame.le16(12))
  last_angle = try Angle.of(try frame.le16(14))
  if interval == 0 or first_time > max_time - steps * interval { return none }

  // Half a turn forward can't be told from a step backward, which would scatter the readings
  // around the whole circle.
  span = (last_angle - first_angle).floor_mod(full_turn)
  if span >= half_turn { return none }

  readings = List.filled_by(readings_per_packet, i => Reading {
    time: first_time + i * interval,
    angle: (first_angle + span * i / steps) % full_turn,
    distance: Distance.of(frame.le16(distances_offset + 2 * i) else panic("the frame is whole")),
  })

  Packet { readings, spin_rate: span * 1_000_000 / (steps * interval) }
}

spec fn is_valid(frame: [u8]) -> Bool {
  frame.size == 52
    and frame[0] == 0xa5
    and frame[1] == 0x5a
    and frame.le32(48) == crc.crc32(0, frame[..48])
    and frame.le64(2) is some(time)
    and frame.le16(10) is some(interval)
    and interval > 0
    and time <= max_time - 15 * Int(interval)
    and frame.le16(12) is some(first)
    and frame.le16(14) is some(last)
    and first < 36_000
    and last < 36_000
    and (Int(last) - Int(first)).floor_mod(36_000) < 18_000
}

// Reading `i` is `i` intervals after the first, and `i` fifteenths of the way round to the last
// angle, rounded down.
spec fn is_evenly_spaced(reading: Reading, i: Int, frame: [u8]) -> Bool {
  frame.le64(2) is some(time)
    and frame.le16(10) is some(interval)
    and frame.le16(12) is some(first)
    and frame.le16(14) is some(last)
    and reading.time == time + i * Int(interval)
    and (reading.angle - Int(first)).floor_mod(36_000)
      == i * (Int(last) - Int(first)).floor_mod(36_000) / 15
}
