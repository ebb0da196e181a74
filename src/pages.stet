// Reads and writes the pages of a logger's file, which FORMAT.md describes.
must not panic

import crc
import ./calibration { Calibration, CalibrationNumber, Gain }
import ./layout
import ./packing { Reading }

pub const page_size = 128
pub const max_probes = 8
pub const max_block_readings = 60

const magic = "FL1"
const body_offset = 10
const checksum_offset = 124
const body_size = checksum_offset - body_offset
const label_size = 32

pub type Probe = Int where 1 <= it <= max_probes
pub type ProbeCount = Int where 1 <= it <= max_probes
pub type IntervalSeconds = u16 where it >= 1
pub type Label = Text where it.size <= label_size, it.bytes.all(byte => byte is ' '..='~')

pub data Header { container: Label, cargo: Label }

pub data Block {
  interval_seconds: IntervalSeconds,
  probe_count: ProbeCount,
  calibration_numbers: [u16; max_probes],
  readings: List<Reading>,
} where 1 <= readings.size <= max_block_readings, readings.size % probe_count == 0

pub fn Block.row_count(self) -> Size { @readings.size / @probe_count }
pub fn Block.interval(self) -> Duration { Duration.from_seconds(@interval_seconds) }

pub fn Block.reading(self, row: Size, column: Size) -> Reading {
  require row < @row_count(), column < @probe_count

  @readings[row * @probe_count + column]
}

pub type Body =
  | header(Header)
  | calibration(Probe, Calibration)
  | block(Block)
  | power_cut
  | power_restored
  | probe_replaced(Probe)

pub data Record { trip: u16, unix_seconds: u32, body: Body }

pub fn Record.time(self) -> Moment { Moment.from_seconds(@unix_seconds) }

pub table Damage | description: Str {
  cut_short      | "it's cut short"
  bad_checksum   | "its checksum is wrong"
  bad_field      | "it has an impossible field"
}

pub type Page = intact(Record) | damaged(Damage)

pub fn decode_file(file: [u8]) -> List<Page> {
  claim layout.are_pages_of(result, file)

  // A page depends on its own bytes alone, so damage doesn't spread.
  claim every at, page in result { page == decode(layout.page_at(file, at)) }

  file.chunks(page_size).map(page => decode(page))
}

pub fn decode(page: [u8]) -> Page {
  claim if result is :intact(_) { layout.checksum_matches(page) }
  claim (result is :intact(_)) == layout.is_intact(page)
  claim if result is :intact(record) { layout.holds_record(page, record) }

  if page.size != page_size { return :damaged(:cut_short) }
  if page.load_be32(checksum_offset) != crc.crc32(0, page[..checksum_offset]) {
    return :damaged(:bad_checksum)
  }

  if not page.starts_with(magic) { return :damaged(:bad_field) }
  body = decode_body(page[3], page[body_offset..checksum_offset]) else return :damaged(:bad_field)
  :intact(Record { trip: page.load_be16(4), unix_seconds: page.load_be32(6), body })
}

pub proof fn a_changed_byte_is_damage(page: [u8], at: Size, byte: u8) {
  require at < page.size, page[at] != byte, decode(page) is :intact(_)
  claim decode(page.with_item_at(at, byte)) is :damaged(_)

  if at < checksum_offset { crc.crc32_shows_change(0, page[..checksum_offset], at, byte) }
}

fn decode_body(kind: u8, body: [u8]) -> Body? {
  require body.size == body_size

  match kind {
    'H' => :header(try decode_header(body))
    'C' => :calibration(try Probe.of(body[0]), try decode_calibration(body))
    'B' => :block(try decode_block(body))
    'P' => :power_cut
    'O' => :power_restored
    'R' => :probe_replaced(try Probe.of(body[0]))
    else => none
  }
}

fn decode_header(body: [u8]) -> Header? {
  require body.size == body_size

  Header {
    container: try decode_label(body[..label_size]),
    cargo: try decode_label(body[label_size..2 * label_size]),
  }
}

fn decode_label(field: [u8]) -> Label? { Label.of(try field[..field.find_or_end(0)].utf8()) }

fn decode_calibration(body: [u8]) -> Calibration? {
  require body.size == body_size

  Calibration {
    number: try CalibrationNumber.of(body.load_be16(1)),
    gain: try Gain.of(body.load_be16(3)),
    offset_hundredths: i16.wrap(body.load_be16(5)),
  }
}

fn decode_block(body: [u8]) -> Block? {
  require body.size == body_size

  probe_count = try ProbeCount.of(body[2])
  reading_count = Int(body[3])
  if not (1 <= reading_count <= max_block_readings) { return none }
  if reading_count % probe_count != 0 { return none }

  packed = body[4 + 2 * max_probes..]
  Block {
    interval_seconds: try IntervalSeconds.of(body.load_be16(0)),
    probe_count,
    calibration_numbers: decode_calibration_numbers(body[4..]),
    readings: List.filled_by(reading_count, index => packing.reading_at(packed, index)),
  }
}

fn decode_calibration_numbers(field: [u8]) -> [u16; max_probes] {
  require field.size >= 2 * max_probes

  var numbers = [u16(0); max_probes]
  for index in 0..max_probes { numbers[index] = field.load_be16(2 * index) }
  numbers
}

pub fn encode(record: Record) -> List<u8> {
  claim result.size == page_size

  var page = copy magic.bytes
  page.push(kind_letter(record.body))
  page.put_be16(record.trip)
  page.put_be32(record.unix_seconds)
  page.extend(encode_body(record.body))
  page.grow_to(checksum_offset, 0)
  page.put_be32(crc.crc32(0, page))
  page
}

table kind_letter(body: Body) -> u8 {
  :header(_)         => 'H'
  :calibration(_, _) => 'C'
  :block(_)          => 'B'
  :power_cut         => 'P'
  :power_restored    => 'O'
  :probe_replaced(_) => 'R'
}

fn encode_body(body: Body) -> List<u8> {
  claim result.size <= body_size

  var bytes = List<u8>()
  match body {
    :header(header) => {
      bytes.extend(header.container)
      bytes.grow_to(label_size, 0)
      bytes.extend(header.cargo)
    }
    :calibration(probe, correction) => {
      bytes.push(u8(probe))
      bytes.put_be16(correction.number)
      bytes.put_be16(u16(correction.gain))
      bytes.put_be16(u16.wrap(correction.offset_hundredths))
    }
    :block(block) => {
      bytes.put_be16(block.interval_seconds)
      bytes.extend([u8(block.probe_count), u8(block.readings.size)])
      for number in block.calibration_numbers { bytes.put_be16(number) }
      bytes.extend(packing.pack(block.readings))
    }
    :power_cut | :power_restored => {}
    :probe_replaced(probe) => bytes.push(u8(probe))
  }

  bytes
}
