// Builds pages and small logger files for tests. Their times count from the start of 2027-01-02.
import ./calibration { Calibration, CalibrationNumber, Gain }
import ./packing { Reading }
import ./pages { Block, Body, Header, IntervalSeconds, Label, Page, Probe, Record }
import ./periods { Limits }

pub const cold = 1040
pub const warm = 1296
pub const quick = Limits { probes: [1], max_temperature: 1.11, duration: 3h, max_gap: 1h }

pub fn time_at(hour: Int) -> Moment { Moment.from_seconds(1_798_848_000) + 1h * hour }

// What a page holds.

pub fn header(name: Label) -> Body { :header(Header { container: name, cargo: "lemons" }) }

pub fn calibrated(
  probe: Probe,
  number: CalibrationNumber,
  offset: i16 = 0,
  gain: Gain = 10_000,
) -> Body {
  :calibration(probe, Calibration { number, gain, offset_hundredths: offset })
}

// A block that has a probe for each calibration number.
pub fn block(numbers: [u16], readings: List<Reading>, interval_seconds: IntervalSeconds) -> Body {
  var calibration_numbers = [u16(0); 8]
  for column, number in numbers { calibration_numbers[column] = number }
  :block(Block { interval_seconds, probe_count: numbers.size, calibration_numbers, readings })
}

pub fn hourly(numbers: [u16], readings: List<Reading>) -> Body { block(numbers, readings, 3600) }

// Pages, as they are once they're decoded.

pub const damaged = Page.damaged(:bad_checksum)

pub fn page(body: Body, at: Duration = 0s, trip: u16 = 1) -> Page {
  :intact(record(body, at, trip))
}

fn record(body: Body, at: Duration, trip: u16) -> Record {
  Record { trip, unix_seconds: u32((time_at(0) + at).seconds()), body }
}

// Pages, as they are in a file.

pub const damaged_bytes: List<u8> = List.filled(128, u8('x'))

pub fn page_bytes(body: Body, at: Duration = 0s, trip: u16 = 1) -> List<u8> {
  pages.encode(record(body, at, trip))
}

// A trip's pages, each with its hour.
pub fn trip_bytes(trip: u16, bodies: [(Int, Body)]) -> List<u8> {
  bodies.flat_map(((hour, body)) => page_bytes(body, 1h * hour, trip))
}

// A trip with one probe, which is read each hour from this one.
pub fn voyage(trip: u16, name: Label, hour: Int, readings: List<Reading>) -> List<u8> {
  trip_bytes(trip, [(hour, header(name)), (hour, calibrated(1, 1)), (hour, hourly([1], readings))])
}

// A trip 1 that's cold from hour 0 to hour 4, which is an hour more than `quick` needs.
pub fn passing(name: Label = "A") -> List<u8> { voyage(1, name, 0, List.filled(5, cold)) }
