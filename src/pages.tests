import codec

// Pads a page's contents, and adds a correct checksum.
fn sealed(contents: [u8]) -> List<u8> {
  var page = copy contents
  page.grow_to(124, 0)
  page.put_be32(crc.crc32(0, page))
  page
}

// A page of trip 7 at second 256, laid out by hand from FORMAT.md.
fn page_of(kind: u8, body_hex: Str) -> List<u8> {
  body = codec.from_hex(body_hex.replace(" ", "")) else panic("the test's hex is wrong")
  sealed(concat(["FL1", [kind, 0, 7, 0, 0, 1, 0], body]))
}

fn expect_layout(body: Body, kind: u8, body_hex: Str) {
  record = Record { trip: 7, unix_seconds: 256, body }
  expect encode(record) == page_of(kind, body_hex)
  expect decode(page_of(kind, body_hex)) == :intact(record)
}

test "each kind of page is laid out as FORMAT.md says" {
  expect_layout(:header(Header { container: "A", cargo: "b" }), 'H', "41 {"00".repeat(31)} 62")
  correction = Calibration { number: 3, gain: 10_000, offset_hundredths: -2 }
  expect_layout(:calibration(8, correction), 'C', "08 0003 2710 fffe")
  block = Block {
    interval_seconds: 900,
    probe_count: 3,
    calibration_numbers: [1, 2, 0, 0, 0, 0, 0, 9],
    readings: [0xabc, 0xdef, 0x123],
  }

  expect_layout(:block(block), 'B', "0384 03 03 0001 0002 {"0000".repeat(5)} 0009 abcdef1230")
  expect_layout(:power_cut, 'P', "")
  expect_layout(:power_restored, 'O', "")
  expect_layout(:probe_replaced(2), 'R', "02")
}

test "decoding undoes encoding" (record: Record) {
  expect decode(encode(record)) == :intact(record)
}

test "the fullest block and the longest labels fit in a page" {
  block = Block {
    interval_seconds: 65_535,
    probe_count: 1,
    calibration_numbers: [65_535; 8],
    readings: List.filled(60, 4095),
  }

  header = Header { container: "~".repeat(32), cargo: " ".repeat(32) }
  for body in [Body.block(block), Body.header(header)] {
    record = Record { trip: 65_535, unix_seconds: 0xffff_ffff, body }
    expect decode(encode(record)) == :intact(record)
  }
}

test "an impossible field is damage, even under a correct checksum" {
  pages = [
    page_of('X', ""),
    page_of('H', "1b"),  // An escape character in a label.
    page_of('R', "00"),
    page_of('R', "09"),
    page_of('C', "01 0000 2710"),  // Calibration number 0.
    page_of('C', "01 0001 0000"),  // A gain of 0 would make everything cold.
    page_of('B', "0000 01 01"),    // No interval.
    page_of('B', "0001 00 01"),    // No probes.
    page_of('B', "0001 01 00"),    // No readings.
    page_of('B', "0001 01 3d"),    // 61 readings.
    page_of('B', "0001 02 03"),    // Half a row.
    sealed("FL2P"),
  ]
  for page in pages { expect decode(page) == :damaged(:bad_field) }
}

test "blank and erased pages are damaged" {
  expect decode([u8(each(0, 255)); 128]) == :damaged(:bad_checksum)
}

test "damage stays within its page" (record: Record) {
  page = encode(record)
  var file = page + page + page[..127]
  file[50] ^= 1
  expect decode_file(file) == [:damaged(:bad_checksum), :intact(record), :damaged(:cut_short)]
}
