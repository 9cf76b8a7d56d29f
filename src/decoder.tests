import crc
import ./wire { Fields }

type ByteIndex = Int where 0 <= it < packet_size
type ChunkSize = Int where 1 <= it <= 200
type Likeness = Int where 1 <= it <= 4
type Loss = Int where 0 <= it <= 4

type Piece =
  | good
  | cut_short(ByteIndex)
  | damaged(ByteIndex)
  | noise(List<u8>)
  | stray_marker
  // A packet whose last bytes are those that the next packet would begin with, less some of them.
  | lookalike(Likeness, Loss)

fn start_times(found: [Packet]) -> List<Int> { found.map(packet => packet.readings[0].time) }
fn packet_at(time: Int) -> List<u8> { Fields { time: u64(time) }.bytes() }

// Returns a good packet that ends with these bytes. Its last two distances are chosen to suit, by
// running the CRC backward.
fn packet_ending_in(ending: [u8], time: Int) -> List<u8> {
  checksum = concat([List.filled(4 - ending.size, u8(0)), ending])
  var state = ~(checksum.le32(0) else panic("there are four bytes"))
  for _ in 0..32 {
    state = if state >> 31 == 1 { ((state ^ 0xedb8_8320) <<% 1) | 1 } else { state << 1 }
  }

  var packet = copy packet_at(time)[..44]
  packet.put_le32(state ^ ~crc.crc32(0, packet))
  packet + checksum
}

test "exactly the good packets are found, however the bytes are split" (
  pieces: List<Piece>,
  chunk_size: ChunkSize,
) {
  // It ends with a good packet, so that no byte is left to be judged.
  var bytes = List<u8>(), sent = List<(Int, List<u8>)>()
  for time, piece in pieces + [:good] {
    var packet = match piece {
      :lookalike(size, _) => packet_ending_in(packet_at(time + 1)[..size], time)
      else => packet_at(time)
    }

    sent.push((bytes.size, packet))
    match piece {
      :good => bytes.extend(packet)
      :cut_short(size) => bytes.extend(packet[..size])
      :lookalike(_, lost) => bytes.extend(packet[..packet_size - lost])
      :damaged(index) => {
        packet[index] ^= 0x10
        bytes.extend(packet)
      }
      :noise(noise) => bytes.extend(noise)
      :stray_marker => bytes.extend([0xa5, 0x5a])
    }
  }

  // A packet is good if all of its bytes are where it was sent, whichever piece they came from.
  var expected = List<Int>(), is_skipped = List.filled(bytes.size, true)
  for time, (at, packet) in sent {
    if bytes[at..].starts_with(packet) {
      expected.push(time)
      for i in at..at + packet_size { is_skipped[i] = false }
    }
  }

  var decoder = Decoder.new(), found = List<Packet>()
  for chunk in bytes.chunks(chunk_size) { found.append(decoder.push(chunk)) }
  expect start_times(found) == expected

  skipped = List.filled_by(bytes.size, at => at).filter(at => is_skipped[at])
  expect decoder.counts == LineCounts {
    good_packets: expected.size,
    bad_packets: skipped.count(at => bytes[at..].starts_with([0xa5, 0x5a])),
    skipped_bytes: skipped.size,
  }
}

test "a packet that follows a broken one comes out with its own last byte" {
  bytes = Fields { time: 1 }.bytes()[..20] + Fields { time: 2 }.bytes()
  var decoder = Decoder.new()
  expect decoder.push(bytes[..71]).is_empty()
  expect start_times(decoder.push(bytes[71..])) == [2]
  expect decoder.counts == LineCounts { good_packets: 1, bad_packets: 1, skipped_bytes: 20 }
}

test "a marker among the distances doesn't split a packet" {
  var decoder = Decoder.new()
  expect decoder.push(Fields { distances: [0x5aa5; 16] }.bytes()).size == 1
  expect decoder.counts == LineCounts { good_packets: 1 }
}

test "a packet that lost its last byte doesn't cost the next one, which begins with that byte" {
  cut = Fields { time: 43 }.bytes()
  expect cut[51] == 0xa5

  var decoder = Decoder.new()
  expect start_times(decoder.push(cut[..51] + Fields { time: 9000 }.bytes())) == [43, 9000]
  expect decoder.counts == LineCounts { good_packets: 2 }
}
