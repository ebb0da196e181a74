import ./fixtures { block, calibrated, damaged, hourly, page, time_at }

// Probe 1's value at the freezing point after these pages, in a block that names this calibration.
fn value_after(earlier: [Page], number: u16) -> Value {
  calibrate(earlier + [page(hourly([number, number], [1000, 1000]))])[0].value(1)
}

test "each probe has its own calibration, and each row its own time" {
  trip = [
    page(calibrated(1, 1, offset: 5)),
    page(calibrated(2, 1, offset: -5)),
    page(block([1, 1], [1000, 1100, 1200, 0], interval_seconds: 60)),
  ]
  expect calibrate(trip) == [
    Row { page: 2, time: time_at(0), values: [:celsius(0.05), :celsius(0.95)] },
    Row { page: 2, time: time_at(0) + 1m, values: [:celsius(2.05), :no_signal] },
  ]
  expect calibrate(trip)[0].value(3) == :not_fitted
}

test "a calibration doesn't reach back to earlier readings" {
  trip = [page(hourly([1, 1], [1000, 1000])), page(calibrated(1, 1))]
  expect calibrate(trip)[0].value(1) == :uncalibrated
}

test "a replaced probe has no temperature until it's calibrated" {
  before = [page(calibrated(1, 1, offset: -50)), page(:probe_replaced(1))]
  expect value_after(before, 1) == :uncalibrated
  expect value_after(before + [page(calibrated(1, 2, offset: 30))], 2) == :celsius(0.30)
}

test "an old calibration isn't used when the new one's page is damaged" {
  expect value_after([page(calibrated(1, 1, offset: -50)), damaged], 2) == :uncalibrated
}

test "a calibration outlasts damage that didn't hide a new one" {
  expect value_after([page(calibrated(1, 1, offset: -50)), damaged], 1) == :celsius(-0.50)
}

test "probes may share a calibration number, but none may have one twice" {
  bodies = [calibrated(1, 2), calibrated(2, 2), :probe_replaced(1), calibrated(1, 1)]
  trip = bodies.map(body => page(body))
  check_calibration_numbers(trip)
  joined = trip + [damaged, page(calibrated(1, 2, offset: 30))]
  expect check_calibration_numbers(joined) fails ReusedNumber { page: 5, probe: 1 }
}
