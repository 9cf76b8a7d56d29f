import ./wire { Fields }

type Offset = Int where 0 <= it < packet_size
type ChunkSize = Int where 1 <= it <= 200
type Piece = good | cut_short(Offset) | damaged(Offset) | noise(List<u8>) | stray_marker

fn start_times(found: [Packet]) -> List<Int> { found.map(packet => packet.readings[0].time) }

test "exactly the good packets are found, however the bytes are split" (
  pieces: List<Piece>,
  chunk_size: ChunkSize,
) {
  var bytes = List<u8>(), expected = List<Int>()
  for time, piece in pieces {
    var packet = Fields { time: u64(time) }.bytes()
    match piece {
      :good => {
        bytes.extend(packet)
        expected.push(time)
      }
      // The whole checksum is cut off, so that the next piece can't happen to complete it.
      :cut_short(size) => bytes.extend(packet[..min(size, packet_size - 4)])
      :damaged(offset) => {
        packet[offset] ^= 0x10
        bytes.extend(packet)
      }
      :noise(noise) => bytes.extend(noise)
      :stray_marker => bytes.extend([0xa5, 0x5a])
    }
  }

  var decoder = Decoder.new(), found = List<Packet>()
  for chunk in bytes.chunks(chunk_size) { found.append(decoder.push(chunk)) }
  expect start_times(found) == expected
}

test "a packet that follows a broken one comes out with its own last byte" {
  bytes = Fields { time: 1 }.bytes()[..20] + Fields { time: 2 }.bytes()
  var decoder = Decoder.new()
  expect decoder.push(bytes[..71]).is_empty()
  expect start_times(decoder.push(bytes[71..])) == [2]
  expect decoder.counts == LineCounts { good_packets: 1, bad_packets: 1, skipped_bytes: 20 }
}

test "a marker among the distances doesn't split a packet" {
  var decoder = Decoder.new()
  expect decoder.push(Fields { distances: [0x5aa5; 16] }.bytes()).size == 1
  expect decoder.counts == LineCounts { good_packets: 1 }
}

test "a packet that lost its last byte doesn't cost the next one, which begins with that byte" {
  cut = Fields { time: 43 }.bytes()
  expect cut[51] == 0xa5

  var decoder = Decoder.new()
  expect start_times(decoder.push(cut[..51] + Fields { time: 9000 }.bytes())) == [43, 9000]
  expect decoder.counts == LineCounts { good_packets: 2 }
}
