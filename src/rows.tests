import ./packing { Reading }

const damaged = Page.damaged(:bad_checksum)

fn page(body: pages.Body) -> Page { :intact(pages.Record { trip: 1, unix_seconds: 600, body }) }

fn calibrated(probe: Probe, number: calibration.CalibrationNumber, offset: i16) -> Page {
  page(:calibration(probe, Calibration { number, gain: 10_000, offset_hundredths: offset }))
}

// A block for two probes, which names the same calibration number for both.
fn block(number: u16, readings: List<Reading> = [1000, 1000]) -> Page {
  calibration_numbers = [number; 8]
  page(:block(Block { interval_seconds: 60, probe_count: 2, calibration_numbers, readings }))
}

fn first_value(trip: [Page]) -> Value { calibrate(trip)[0].value(1) }

test "each probe has its own calibration, and each row its own time" {
  trip = [calibrated(1, 1, 5), calibrated(2, 1, -5), block(1, [1000, 1100, 1200, 0])]
  expect calibrate(trip) == [
    Row { page: 2, time: Moment.from_seconds(600), values: [:celsius(0.05), :celsius(0.95)] },
    Row { page: 2, time: Moment.from_seconds(660), values: [:celsius(2.05), :no_signal] },
  ]
  expect calibrate(trip)[0].value(3) == :not_fitted
}

test "a calibration doesn't reach back to earlier readings" {
  expect first_value([block(1), calibrated(1, 1, 0)]) == :uncalibrated
}

test "a replaced probe has no temperature until it's calibrated" {
  before = [calibrated(1, 1, -50), page(:probe_replaced(1))]
  expect first_value(before + [block(1)]) == :uncalibrated
  expect first_value(before + [calibrated(1, 2, 30), block(2)]) == :celsius(0.30)
}

test "an old calibration isn't used when the new one's page is damaged" {
  expect first_value([calibrated(1, 1, -50), damaged, block(2)]) == :uncalibrated
}

test "a calibration outlasts damage that didn't hide a new one" {
  expect first_value([calibrated(1, 1, -50), damaged, block(1)]) == :celsius(-0.50)
}

test "probes may share a calibration number, but none may have one twice" {
  trip = [calibrated(1, 2, 0), calibrated(2, 2, 0), page(:probe_replaced(1)), calibrated(1, 1, 0)]
  check_calibration_numbers(trip)
  expect check_calibration_numbers(trip + [damaged, calibrated(1, 2, 30)]) fails ReusedNumber {
    page: 5,
    probe: 1,
  }
}
