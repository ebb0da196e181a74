import ./fixtures { calibrated, damaged, hourly, page, time_at }
import ./packing { Reading }

const limits = Limits { probes: [1, 2], max_temperature: 1, duration: 3h, max_gap: 2h }

// A page with one row. Probe 2 names this calibration, and any others name their first.
fn row(hour: Int, readings: List<Reading> = [1000, 1000], second_number: u16 = 1) -> Page {
  numbers: List<u16> = [1, second_number, 1]
  page(hourly(numbers[..readings.size], readings), at: 1h * hour)
}

// The reasons before, between and after the periods of a trip that begins with two calibrations.
fn explain(rest: [Page]) -> List<List<Reason>> {
  trip = [page(calibrated(1, 1)), page(calibrated(2, 1))] + rest
  trip_rows = rows.calibrate(trip)
  found = periods.assess(trip_rows, limits).periods
  evidence = Evidence { pages: trip, rows: trip_rows, limits }
  List.filled_by(
    found.size + 1,
    next => evidence.reasons_between(found.get(next - 1), found.get(next)),
  )
}

fn once(probe: Probe, hour: Int) -> Readings {
  Readings { probe, count: 1, from: time_at(hour), to: time_at(hour) }
}

test "every warm probe is named, with its peak" {
  expect explain([row(0), row(1, [1300, 1100]), row(2, [1200, 1101]), row(3)])[1] == [
    :too_warm(Readings { probe: 1, count: 2, from: time_at(1), to: time_at(2) }, 3.00),
    :too_warm(once(2, 2), 1.01),
  ]
}

test "a long gap is given with the damage and the events in it" {
  expect explain([row(0), damaged, damaged, page(:power_cut, at: 2h), damaged, row(3)])[1] == [
    :long_gap(time_at(0), time_at(3)),
    :damaged_pages(3, 4),
    :power_cut(time_at(2)),
    :damaged_pages(6, 6),
  ]
}

test "each way of having no temperature is named" {
  trip = [row(0), row(1, [0]), page(:probe_replaced(2), at: 2h), row(2, [4095, 1000])]
  expect explain(trip)[1] == [
    :above_scale(once(1, 2)),
    :no_signal(once(1, 1)),
    :uncalibrated(once(2, 2)),
    :not_fitted(once(2, 1)),
    :probe_replaced(2, time_at(2)),
  ]
}

test "a gap spans uncalibrated rows, and is given only if it's over the limit" {
  start: List<Page> = [row(0), page(calibrated(2, 2), at: 1h), row(1)]
  outdated = Reason.uncalibrated(once(2, 1))
  expect explain(start + [row(2, second_number: 2)]) == [[], [outdated], []]
  expect explain(start + [row(3, second_number: 2)])
    == [[], [:long_gap(time_at(0), time_at(3)), outdated], []]
}

test "a power cut is blamed for later warming, unless the power came back first" {
  start: List<Page> = [row(0), page(:power_cut, at: 1h), row(1)]
  end = [row(2), row(3, [1200, 1000])]
  warming = Reason.too_warm(once(1, 3), 2.00)
  expect explain(start + end)[1] == [warming, :power_cut(time_at(1))]
  expect explain(start + [page(:power_restored, at: 2h)] + end)[1] == [warming]
}

test "a probe that isn't required is never a reason" {
  expect explain([page(:probe_replaced(3), at: 0h), row(0, [1000, 1000, 4095])]) == [[], []]
}

test "damage is reported in a trip with no rows" {
  expect explain([damaged]) == [[:damaged_pages(2, 2)]]
}
