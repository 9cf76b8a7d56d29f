// Writes packets for the tests, as a sensor would.

import crc

pub data Fields {
  time: u64 = 0,
  interval: u16 = 200,
  first_angle: u16 = 0,
  last_angle: u16 = 1500,
  distances: [u16; 16] = [1000; 16],
}

pub fn Fields.bytes(self) -> List<u8> {
  var bytes: List<u8> = [0xa5, 0x5a]
  bytes.put_le64(@time)
  for number in [@interval, @first_angle, @last_angle] { bytes.put_le16(number) }
  for distance in @distances { bytes.put_le16(distance) }
  bytes.put_le32(crc.crc32(0, bytes))
  bytes
}
