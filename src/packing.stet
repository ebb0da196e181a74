// Packs twelve-bit readings two to every three bytes, highest bits first.
must not panic

pub type Reading = Int where 0 <= it <= 4095

pub fn packed_size(count: Size) -> Int { (count * 3 + 1) / 2 }

// After an odd number of readings, the last four bits are zeros.
pub fn pack(readings: [Reading]) -> List<u8> {
  claim result.size == packed_size(readings.size)
  claim every index in 0..readings.size { reading_at(result, index) == readings[index] }

  List.filled_by(packed_size(readings.size), at => packed_byte(readings, at))
}

fn packed_byte(readings: [Reading], at: Size) -> u8 {
  require at < packed_size(readings.size)

  index = at / 3 * 2
  first = readings[index]
  second = if index + 1 < readings.size { readings[index + 1] } else { 0 }
  match at % 3 {
    0 => u8(first / 16)
    1 => u8(first % 16 * 16 + second / 256)
    else => u8(second % 256)
  }
}

pub fn reading_at(packed: [u8], index: Size) -> Reading {
  require index * 3 / 2 + 1 < packed.size

  at = index * 3 / 2
  high = Int(packed[at])
  low = Int(packed[at + 1])
  if index % 2 == 0 { high * 16 + low / 16 } else { high % 16 * 256 + low }
}

expect pack([0xabc, 0xdef, 0x123]) == [0xab, 0xcd, 0xef, 0x12, 0x30]
expect pack([]) == []
expect reading_at([0xab, 0xcd, 0xef], 1) == 0xdef
