import ./packing { Reading }

const limits = Limits { probes: [1, 2], max_temperature: 1, duration: 3h, max_gap: 2h }
const damaged = Page.damaged(:bad_checksum)

fn at(hour: Int) -> Moment { Moment.epoch() + 1h * hour }

fn page(hour: Int, body: pages.Body) -> Page {
  :intact(pages.Record { trip: 1, unix_seconds: u32(hour * 3600), body })
}

fn block(hour: Int, readings: List<Reading> = [1000, 1000], second_number: u16 = 1) -> Page {
  var calibration_numbers = [u16(1); 8]
  calibration_numbers[1] = second_number
  probe_count = readings.size
  page(hour, :block(pages.Block {
    interval_seconds: 1,
    probe_count,
    calibration_numbers,
    readings,
  }))
}

// The reasons before, between and after the periods of a trip that begins with two calibrations.
fn explain(rest: [Page]) -> List<List<Reason>> {
  exact = calibration.Calibration { number: 1, gain: 10_000, offset_hundredths: 0 }
  trip = [page(0, :calibration(1, exact)), page(0, :calibration(2, exact))] + rest
  trip_rows = rows.calibrate(trip)
  found = periods.assess(trip_rows, limits).periods
  evidence = Evidence { pages: trip, rows: trip_rows, limits }
  List.filled_by(
    found.size + 1,
    next => evidence.reasons_between(found.get(next - 1), found.get(next)),
  )
}

fn once(probe: Probe, hour: Int) -> Readings {
  Readings { probe, count: 1, from: at(hour), to: at(hour) }
}

test "every warm probe is named, with its peak" {
  expect explain([block(0), block(1, [1300, 1100]), block(2, [1200, 1101]), block(3)])[1] == [
    :too_warm(Readings { probe: 1, count: 2, from: at(1), to: at(2) }, 3.00),
    :too_warm(once(2, 2), 1.01),
  ]
}

test "a long gap is given with the damage and the events in it" {
  expect explain([block(0), damaged, damaged, page(2, :power_cut), damaged, block(3)])[1]
    == [:long_gap(at(0), at(3)), :damaged_pages(3, 4), :power_cut(at(2)), :damaged_pages(6, 6)]
}

test "each way of having no temperature is named" {
  trip = [block(0), block(1, [0]), page(2, :probe_replaced(2)), block(2, [4095, 1000])]
  expect explain(trip)[1] == [
    :above_scale(once(1, 2)),
    :no_signal(once(1, 1)),
    :uncalibrated(once(2, 2)),
    :not_fitted(once(2, 1)),
    :probe_replaced(2, at(2)),
  ]
}

test "a gap spans uncalibrated rows, and is given only if it's over the limit" {
  renewed = calibration.Calibration { number: 2, gain: 10_000, offset_hundredths: 0 }
  start: List<Page> = [block(0), page(1, :calibration(2, renewed)), block(1)]
  outdated = Reason.uncalibrated(once(2, 1))
  expect explain(start + [block(2, second_number: 2)]) == [[], [outdated], []]
  expect explain(start + [block(3, second_number: 2)])
    == [[], [:long_gap(at(0), at(3)), outdated], []]
}

test "a power cut is blamed for later warming, unless the power came back first" {
  start: List<Page> = [block(0), page(1, :power_cut), block(1)]
  end = [block(2), block(3, [1200, 1000])]
  warming = Reason.too_warm(once(1, 3), 2.00)
  expect explain(start + end)[1] == [warming, :power_cut(at(1))]
  expect explain(start + [page(2, :power_restored)] + end)[1] == [warming]
}

test "a probe that isn't required is never a reason" {
  expect explain([page(0, :probe_replaced(3)), block(0, [1000, 1000, 4095])]) == [[], []]
}

test "damage is reported in a trip with no rows" {
  expect explain([damaged]) == [[:damaged_pages(2, 2)]]
}
