// Finds the packets in the sensor's bytes, which may be split anywhere and have noise among them.
//
// If a packet's last bytes are lost, the next packet's first may happen to be the same, as one byte
// is once in 256 times. So the search goes on from a good packet's checksum, and not from its end.

import ./packets { Packet, checksum_offset, packet_size }

const checksum_size = packet_size - checksum_offset

// How healthy the serial line has been.
pub data LineCounts {
  good_packets: Size = 0,
  // The times that a packet's marker was found, and what followed it was damaged or impossible.
  bad_packets: Size = 0,
  // The bytes that were part of no good packet.
  skipped_bytes: Size = 0,
}

pub type Decoder {
  pub readonly unread: List<u8> = [],
  pub readonly counts: LineCounts = LineCounts {},
  // How many of the first unread bytes are the end of a packet that's been found.
  used: Size = 0,
}
  claim @used <= checksum_size and @used <= @unread.size < packet_size

pub fn Decoder.new() -> Decoder { Decoder {} }

// Returns the packets that these bytes complete.
pub fn Decoder.push(edit self, bytes: [u8]) -> List<Packet> {
  claim result == packets_in(old @unread + bytes)
  claim @unread == leftover(old @unread + bytes)

  // Every byte is accounted for, and packets share no more than a checksum.
  claim result.size * checksum_offset
    <= bytes.size - (@bytes_in_no_packet() - (old self).bytes_in_no_packet())
    <= result.size * packet_size

  claim @counts.good_packets == old @counts.good_packets + result.size

  @unread.extend(bytes)
  var found = List<Packet>(), at = 0
  while at <= @unread.size - packet_size {
    invariant found + packets_in(@unread[at..]) == packets_in(@unread)
    invariant leftover(@unread[at..]) == leftover(@unread)

    frame = @unread[at..at + packet_size]
    if packets.parse(frame) is some(packet) {
      found.push(packet)
      @counts.good_packets += 1
      @used = checksum_size
      at += checksum_offset
    } else if @used > 0 {
      @used -= 1
      at += 1
    } else {
      // Only one byte is skipped, since a good packet may begin inside one that was cut short.
      if packets.has_marker(frame) { @counts.bad_packets += 1 }
      @counts.skipped_bytes += 1
      at += 1
    }
  }

  @unread.remove_range(0, at)
  found
}

// The bytes that have been skipped, or are still to be judged.
spec fn Decoder.bytes_in_no_packet(self) -> Int { @counts.skipped_bytes + @unread.size - @used }

// The packets that are found by reading all of these bytes at once.
pub spec fn packets_in(bytes: [u8]) -> [Packet] {
  if bytes.size < packet_size { return [] }
  packet = packets.parse(bytes[..packet_size]) else return packets_in(bytes[1..])
  [packet] + packets_in(bytes[48..])
}

// The bytes at the end that are too few to judge yet.
pub spec fn leftover(bytes: [u8]) -> [u8] {
  if bytes.size < packet_size { return bytes }
  if packets.parse(bytes[..packet_size]) is none { return leftover(bytes[1..]) }
  leftover(bytes[48..])
}

// Two pushes do just what one push of all their bytes would.
pub proof fn splitting_changes_nothing(first: [u8], second: [u8]) {
  claim packets_in(first + second) == packets_in(first) + packets_in(leftover(first) + second)
  claim leftover(first + second) == leftover(leftover(first) + second)

  if first.size >= packet_size {
    splitting_changes_nothing(first[1..], second)
    splitting_changes_nothing(first[48..], second)
  }
}

// The good packet at `at` is found whatever damage is around it, unless it begins among the first
// 48 bytes of something that passes for a packet. Four of its bytes would have to be that checksum.
pub proof fn damage_costs_no_good_packet(bytes: [u8], at: Int, packet: Packet) {
  require 0 <= at <= bytes.size - packet_size and no_data_runs_over(bytes, at)
  require packets.parse(bytes[at..at + packet_size]) == packet
  claim packets_in(bytes) == packets_in(bytes[..at + 4]) + [packet] + packets_in(bytes[at + 48..])

  search_stops_at(bytes, 0, at)
}

pub spec fn no_data_runs_over(bytes: [u8], at: Int) -> Bool {
  every start in 0..=bytes.size - packet_size {
    if start < at < start + 48 { packets.parse(bytes[start..start + packet_size]) is none }
  }
}

proof fn search_stops_at(bytes: [u8], from: Int, at: Int) {
  require 0 <= from <= at <= bytes.size - packet_size and no_data_runs_over(bytes, at)
  claim packets_in(bytes[from..]) == packets_in(bytes[from..at + 4]) + packets_in(bytes[at..])
  decreases at - from

  if from < at { search_stops_at(bytes, from + 1, at) }
  if from + 48 <= at { search_stops_at(bytes, from + 48, at) }
}
