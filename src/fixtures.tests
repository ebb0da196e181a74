// Builds small logger files for tests.
import ./calibration { Calibration, CalibrationNumber }
import ./packing { Reading }
import ./pages { Block, Body, Header, Label, Probe }

pub const cold = 1040
pub const warm = 1296
pub const damaged_page: List<u8> = List.filled(128, u8('x'))

// A trip's pages, each at so many hours into 2027-01-02.
pub fn trip_bytes(trip: u16, bodies: [(Int, Body)]) -> List<u8> {
  bodies.flat_map(((hour, body)) => {
    pages.encode(pages.Record { trip, unix_seconds: u32(1_798_848_000 + hour * 3600), body })
  })
}

pub fn calibrated(probe: Probe, number: CalibrationNumber) -> Body {
  :calibration(probe, Calibration { number, gain: 10_000, offset_hundredths: 0 })
}

// A block that has a probe for each calibration number.
pub fn hourly(numbers: [u16], readings: List<Reading>) -> Body {
  var calibration_numbers = [u16(0); 8]
  for column, number in numbers { calibration_numbers[column] = number }
  :block(Block { interval_seconds: 3600, probe_count: numbers.size, calibration_numbers, readings })
}

// A trip with one probe, which is read each hour from this one.
pub fn voyage(trip: u16, container: Label, hour: Int, readings: List<Reading>) -> List<u8> {
  trip_bytes(trip, [
    (hour, :header(Header { container, cargo: "lemons" })),
    (hour, calibrated(1, 1)),
    (hour, hourly([1], readings)),
  ])
}
