// FORMAT.md's pages, restated for claims. It shares no offset or helper with the code.
import crc
import ./pages { Block, Page, Record }

// Whether these are the file's pages, each read from its own 128 bytes.
pub spec fn are_pages_of(decoded: [Page], file: [u8]) -> Bool {
  decoded.size == (file.size + 127) / 128
    and every at in 0..decoded.size { is_read_from(decoded[at], page_at(file, at)) }
}

// The last page may be cut short.
pub spec fn page_at(file: [u8], at: Int) -> [u8] {
  if 0 <= at * 128 < file.size { file[at * 128..min(at * 128 + 128, file.size)] } else { [] }
}

pub spec fn is_read_from(page: Page, bytes: [u8]) -> Bool {
  match page {
    :intact(record) => is_intact(bytes) and holds_record(bytes, record)
    :damaged(_) => not is_intact(bytes)
  }
}

pub spec fn is_intact(page: [u8]) -> Bool {
  checksum_matches(page)
    and page[0] == 'F'
    and page[1] == 'L'
    and page[2] == '1'
    and match page[3] {
      'H' => is_printable(label_at(page, 10)) and is_printable(label_at(page, 42))
      'C' => 1 <= page[10] <= 8 and u16_at(page, 11) >= 1 and 5_000 <= u16_at(page, 13) <= 20_000
      'B' => u16_at(page, 10) >= 1
        and 1 <= page[12] <= 8
        and 1 <= page[13] <= 60
        and page[13] % page[12] == 0
      'P' | 'O' => true
      'R' => 1 <= page[10] <= 8
      else => false
    }
}

pub spec fn checksum_matches(page: [u8]) -> Bool {
  page.size == 128 and page.load_be32(124) == crc.crc32_of(0, page[..124])
}

pub spec fn holds_record(page: [u8], record: Record) -> Bool {
  page.size == 128
    and record.trip == u16_at(page, 4)
    and record.unix_seconds == u16_at(page, 6) * 65_536 + u16_at(page, 8)
    and match record.body {
      :header(header) => page[3] == 'H'
        and header.container.bytes == label_at(page, 10)
        and header.cargo.bytes == label_at(page, 42)
      :calibration(probe, correction) => page[3] == 'C'
        and probe == page[10]
        and correction.number == u16_at(page, 11)
        and correction.gain == u16_at(page, 13)
        and correction.offset_hundredths == i16_at(page, 15)
      :block(block) => page[3] == 'B' and holds_block(page, block)
      :power_cut => page[3] == 'P'
      :power_restored => page[3] == 'O'
      :probe_replaced(probe) => page[3] == 'R' and probe == page[10]
    }
}

spec fn holds_block(page: [u8], block: Block) -> Bool {
  require page.size == 128

  block.interval_seconds == u16_at(page, 10)
    and block.probe_count == page[12]
    and block.readings.size == page[13]
    and (every column in 0..8 {
      block.calibration_numbers[column] == u16_at(page, 14 + 2 * column)
    })
    and every index in 0..block.readings.size { block.readings[index] == reading_at(page, index) }
}

// Two readings make one number of three bytes.
pub spec fn reading_at(page: [u8], index: Int) -> Int {
  require page.size == 128, 0 <= index < 60

  at = 30 + index / 2 * 3
  pair = u16_at(page, at) * 256 + page[at + 2]
  if index % 2 == 0 { pair / 4096 } else { pair % 4096 }
}

pub spec fn u16_at(page: [u8], at: Int) -> Int {
  require 0 <= at, at + 2 <= page.size

  Int(page[at]) * 256 + page[at + 1]
}

pub spec fn i16_at(page: [u8], at: Int) -> Int {
  require 0 <= at, at + 2 <= page.size

  u16_at(page, at) - if page[at] < 128 { 0 } else { 65_536 }
}

pub spec fn label_at(page: [u8], at: Int) -> [u8] {
  require 0 <= at, at + 32 <= page.size

  field = page[at..at + 32]
  field[..field.find_where(byte => byte == 0) else 32]
}

spec fn is_printable(label: [u8]) -> Bool {
  every byte in label { 32 <= byte <= 126 }
}
