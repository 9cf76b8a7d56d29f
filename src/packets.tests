import codec
import ./wire { Fields }

fn parsed(fields: Fields) -> Packet { parse(fields.bytes()) else panic("the packet is good") }

test "a packet that another program wrote is read" {
  hex = "a55a404b4c0000000000c800ac8ae803b0040000ffffb304b404"
    + "b504b604b704b804b904ba04bb04bc04bd04be04bf047b5bbf2a"

  packet = parse(codec.from_hex(hex) else panic("it's hex")) else panic("the packet is good")
  expect packet.readings[0] == Reading { time: 5_000_000, angle: 35_500, distance: 1200 }
  expect packet.readings[1].distance is none and packet.readings[2].distance is none
  expect packet.readings[15] == Reading { time: 5_003_000, angle: 1000, distance: 1215 }
  expect packet.spin_rate == 500_000
}

test "angles are spread evenly across zero" {
  readings = parsed(Fields { first_angle: 35_800, last_angle: 1300 }).readings
  expect readings[..4].map(reading => reading.angle) == [35_800, 35_900, 0, 100]
}

test "any one flipped bit is noticed" {
  for bit in 0..8 * packet_size {
    var frame = Fields {}.bytes()
    frame[bit / 8] ^= u8(1) << (bit % 8)
    expect parse(frame) is none
  }
}

test "impossible fields are refused, even with a good checksum" {
  fields = each(
    Fields { interval: 0 },
    Fields { first_angle: 36_000 },
    Fields { first_angle: 35_000, last_angle: 36_000 },
    Fields { first_angle: 0, last_angle: 18_000 },
    Fields { first_angle: 101, last_angle: 100 },
    Fields { time: max_time - 2999 },
    Fields { time: 0xffff_ffff_ffff_ffff },
  )

  expect parse(fields.bytes()) is none
}

test "the most extreme legal fields are accepted" {
  expect parsed(Fields { time: max_time - 3000 }).readings[15].time == max_time
  expect parsed(Fields { interval: 1, last_angle: 17_999 }).readings[15].angle == 17_999
  expect parsed(Fields { first_angle: 35_999, last_angle: 35_999 }).spin_rate == 0
  expect parsed(Fields { distances: [0xfffe; 16] }).readings[0].distance == 0xfffe
}
