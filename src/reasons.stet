// Explains the stretches of a trip that lie outside its cold periods.
must not panic

import ./calibration { Celsius, Value }
import ./pages { Body, Page, Probe }
import ./periods { Limits, Period, is_cold, is_warm, restarts_between }
import ./rows { Row, follow_their_pages }

// Some of one probe's readings.
pub data Readings { probe: Probe, count: Size, from: Moment, to: Moment }

pub type Reason =
  | too_warm(Readings, peak: Celsius)
  | above_scale(Readings)
  | no_signal(Readings)
  | uncalibrated(Readings)
  | not_fitted(Readings)
  | long_gap(from: Moment, to: Moment)
  | power_cut(Moment)
  | probe_replaced(Probe, Moment)
  | damaged_pages(first: Size, last: Size)

pub data Evidence { pages: [Page], rows: [Row], limits: Limits }

// Everything that went wrong between two neighboring periods. A missing period stands for the
// trip's start or its end.
pub fn Evidence.reasons_between(self, before: Period?, after: Period?) -> List<Reason> {
  proved require follow_their_pages(@rows, @pages), @has_in_order(before, after)
  spec rows_between = @rows_between(before, after)
  spec from_page = @page_of(before?.last) else 0
  spec to_page = @page_of(after?.first) else @pages.size

  // Nothing is left out.
  claim has_every_long_gap(result, rows_between, @limits)
  claim every probe in @limits.probes { has_every_fault(result, rows_between, probe, @limits) }
  claim every position in from_page..to_page { has_event_at(result, @pages, position, @limits) }

  // Nothing is made up. An event may date from the period that it ended.
  claim every reason in result {
    shows_in_rows(reason, rows_between, @limits)
      or shows_in_pages(reason, @pages, @page_of(before?.first) else 0, from_page, @limits)
      or shows_in_pages(reason, @pages, from_page, to_page, @limits)
  }

  // A restart is never put down to an event alone, or to nothing.
  claim if before is some(ended)
      and after is some(begun)
      and restarts_between(@rows, ended.last, begun.first, @limits) {
    any reason in result { is_cause(reason) }
  }

  first_row = if before is some(period) { period.last } else { 0 }
  end_row = if after is some(period) { period.first + 1 } else { @rows.size }
  first_page = if before is some(period) { @rows[period.last].page } else { 0 }
  end_page = if after is some(period) { @rows[period.first].page } else { @pages.size }

  // This includes the cold row at each end, which a gap is measured from or to.
  stretch = @rows[first_row..end_row]
  var reasons = long_gaps(stretch, @limits)
  for probe in @limits.probes { reasons.append(probe_faults(stretch, probe, @limits)) }
  if before is some(period) and @unrestored_power_cut(period) is some(time) {
    reasons.push(:power_cut(time))
  }

  reasons + @events(first_page, end_page)
}

// What happened during a period without breaking it.
pub fn Evidence.events_during(self, period: Period) -> List<Reason> {
  proved require follow_their_pages(@rows, @pages), period.last < @rows.size
  spec from_page = @rows[period.first].page
  spec to_page = @rows[period.last].page
  claim every position in from_page..to_page { has_event_at(result, @pages, position, @limits) }
  claim every event in result { shows_in_pages(event, @pages, from_page, to_page, @limits) }

  @events(@rows[period.first].page, @rows[period.last].page)
}

fn long_gaps(stretch: [Row], limits: Limits) -> List<Reason> {
  claim has_every_long_gap(result, stretch, limits)
  claim every gap in result { shows_in_rows(gap, stretch, limits) }

  var gaps = List<Reason>(), last_known: Moment? = none
  spec var known_at = 0
  for at, row in stretch {
    // `last_known` is the time of the latest row that was cold or warm.
    invariant if last_known is some(time) {
      0 <= known_at < at
        and stretch[known_at].time == time
        and is_known(stretch[known_at], limits)
        and every since in known_at + 1..at { not is_known(stretch[since], limits) }
    } else {
      every done in 0..at { not is_known(stretch[done], limits) }
    }

    if limits.judge_row(row) is :uncalibrated | :unknown { continue }
    if last_known is some(time) and row.time - time > limits.max_gap {
      gaps.push(:long_gap(time, row.time))
    }

    last_known = row.time
    spec known_at = at
  }

  gaps
}

fn probe_faults(stretch: [Row], probe: Probe, limits: Limits) -> List<Reason> {
  proved require limits.probes.has(probe)
  claim has_every_fault(result, stretch, probe, limits)
  claim every fault in result { shows_in_rows(fault, stretch, limits) }

  var faults = List<Reason>()
  warm = readings_where(
    stretch,
    probe,
    value => value is :celsius(_) and limits.judge_value(value) == :warm,
  )
  if warm is some(found) { faults.push(:too_warm(found, peak(stretch, probe))) }
  prove every fault in faults { shows_in_rows(fault, stretch, limits) }
  add_if_read(edit faults, stretch, probe, :above_scale, found => :above_scale(found))
  add_if_read(edit faults, stretch, probe, :no_signal, found => :no_signal(found))
  add_if_read(edit faults, stretch, probe, :uncalibrated, found => :uncalibrated(found))
  add_if_read(edit faults, stretch, probe, :not_fitted, found => :not_fitted(found))
  faults
}

// Adds one fault for all the rows in which the probe had this value, if there are any. It's inline
// because comparing with a constant is faster, which shows on a trip with many restarts.
inline fn add_if_read(
  edit faults: List<Reason>,
  stretch: [Row],
  probe: Probe,
  faulty: Value,
  as_fault: fn(Readings) -> Reason,
) {
  found = readings_where(stretch, probe, value => value == faulty) else return
  faults.push(as_fault(found))
}

fn readings_where(stretch: [Row], probe: Probe, matches: fn(Value) -> Bool) -> Readings? {
  first = try stretch.first_where(row => matches(row.value(probe)))
  last = try stretch.last_where(row => matches(row.value(probe)))
  count = stretch.count(row => matches(row.value(probe)))
  Readings { probe, count, from: first.time, to: last.time }
}

fn peak(stretch: [Row], probe: Probe) -> Celsius {
  proved require any row in stretch { row.value(probe) is :celsius(_) }
  claim any row in stretch { row.value(probe) == :celsius(result) }
  claim every row in stretch {
    if row.value(probe) is :celsius(temperature) { temperature <= result }
  }

  temperatures = stretch.filter_map(row => row.value(probe).temperature())
  temperatures.max() else panic("a probe that was too warm has a temperature")
}

// A logger on its battery may record cold rows for hours after the cut that ends their period.
fn Evidence.unrestored_power_cut(self, period: Period) -> Moment? {
  proved require follow_their_pages(@rows, @pages), period.last < @rows.size
  claim if result is some(time) {
    is_recorded(:power_cut, time, @pages, @rows[period.first].page, @rows[period.last].page)
  }

  for page in reverse @pages[@rows[period.first].page..@rows[period.last].page] {
    :intact(record) = page else continue
    if record.body is :power_restored { return none }
    if record.body is :power_cut { return record.time() }
  }

  none
}

fn Evidence.events(self, first_page: Size, end_page: Size) -> List<Reason> {
  proved require end_page <= @pages.size
  claim every position in first_page..end_page { has_event_at(result, @pages, position, @limits) }
  claim every event in result { shows_in_pages(event, @pages, first_page, end_page, @limits) }

  var events = List<Reason>()
  for position in first_page..end_page {
    invariant every event in events { shows_in_pages(event, @pages, first_page, end_page, @limits) }

    match @pages[position] {
      :intact(record) => match record.body {
        :power_cut => events.push(:power_cut(record.time()))
        :probe_replaced(probe) => if @limits.probes.has(probe) {
          events.push(:probe_replaced(probe, record.time()))
        }
        :header(_) | :calibration(_, _) | :block(_) | :power_restored => {}
      }
      :damaged(_) => if edit events.last() is some(:damaged_pages(_, last))
          and last + 1 == position {
        last = position
      } else {
        events.push(:damaged_pages(position, position))
      }
    }
  }

  events
}

// What has to be reported, which is written apart from the code that finds it.

pub spec fn Evidence.has_in_order(self, before: Period?, after: Period?) -> Bool {
  (if before is some(period) { period.last < @rows.size })
    and if after is some(period) { (before?.last else 0) <= period.first < @rows.size }
}

// The rows from the last of one period to the first of the next.
spec fn Evidence.rows_between(self, before: Period?, after: Period?) -> [Row] {
  first = before?.last else 0
  last = after?.first else (@rows.size - 1)
  if first <= last < @rows.size { @rows[first..last + 1] } else { [] }
}

spec fn Evidence.page_of(self, row: Size?) -> Size? { @rows.get(try row)?.page }

spec fn has_every_long_gap(reasons: [Reason], stretch: [Row], limits: Limits) -> Bool {
  every last in 0..stretch.size { has_gap_ending_at(reasons, stretch, last, limits) }
}

spec fn has_gap_ending_at(reasons: [Reason], stretch: [Row], last: Int, limits: Limits) -> Bool {
  every first in 0..last {
    if is_long_gap(stretch, first, last, limits) {
      reasons.has(:long_gap(stretch[first].time, stretch[last].time))
    }
  }
}

spec fn is_long_gap(stretch: [Row], first: Int, last: Int, limits: Limits) -> Bool {
  0 <= first < last < stretch.size
    and is_known(stretch[first], limits)
    and is_known(stretch[last], limits)
    and stretch[last].time - stretch[first].time > limits.max_gap
    and every at in first + 1..last { not is_known(stretch[at], limits) }
}

spec fn is_known(row: Row, limits: Limits) -> Bool { is_cold(row, limits) or is_warm(row, limits) }

spec fn has_every_fault(reasons: [Reason], stretch: [Row], probe: Probe, limits: Limits) -> Bool {
  every row in stretch {
    (row.value(probe) is :celsius(temperature) and temperature <= limits.max_temperature)
      or any reason in reasons { names_fault(reason, probe, row.value(probe), limits) }
  }
}

spec fn names_fault(reason: Reason, probe: Probe, value: Value, limits: Limits) -> Bool {
  match reason {
    :too_warm(found, peak) => found.probe == probe
      and value is :celsius(temperature)
      and limits.max_temperature < temperature <= peak
    :above_scale(found) => found.probe == probe and value is :above_scale
    :no_signal(found) => found.probe == probe and value is :no_signal
    :uncalibrated(found) => found.probe == probe and value is :uncalibrated
    :not_fitted(found) => found.probe == probe and value is :not_fitted
    :long_gap(_, _) | :power_cut(_) | :probe_replaced(_, _) | :damaged_pages(_, _) => false
  }
}

spec fn has_event_at(reasons: [Reason], trip: [Page], position: Int, limits: Limits) -> Bool {
  page = trip.get(position) else return false
  :intact(record) = page else return any reason in reasons {
    reason is :damaged_pages(first, last) and first <= position <= last
  }

  match record.body {
    :power_cut => reasons.has(:power_cut(record.time()))
    :probe_replaced(probe) =>
      not limits.probes.has(probe) or reasons.has(:probe_replaced(probe, record.time()))
    :header(_) | :calibration(_, _) | :block(_) | :power_restored => true
  }
}

// What may be reported.

spec fn shows_in_rows(reason: Reason, stretch: [Row], limits: Limits) -> Bool {
  match reason {
    :too_warm(found, peak) => sums_up(found, reason, stretch, limits)
      and any row in stretch { row.value(found.probe) == :celsius(peak) }
    :above_scale(found) | :no_signal(found) | :uncalibrated(found) | :not_fitted(found) =>
      sums_up(found, reason, stretch, limits)
    :long_gap(from, to) => any last in 0..stretch.size {
      any first in 0..last {
        is_long_gap(stretch, first, last, limits)
          and from == stretch[first].time
          and to == stretch[last].time
      }
    }
    :power_cut(_) | :probe_replaced(_, _) | :damaged_pages(_, _) => false
  }
}

// Whether a required probe has this fault in just so many rows, with these first and last times.
spec fn sums_up(found: Readings, fault: Reason, stretch: [Row], limits: Limits) -> Bool {
  probe = found.probe
  limits.probes.has(probe)
    and found.count == stretch.count(row => names_fault(fault, probe, row.value(probe), limits))
    and stretch.first_where(row => names_fault(fault, probe, row.value(probe), limits))?.time
      == found.from
    and stretch.last_where(row => names_fault(fault, probe, row.value(probe), limits))?.time
      == found.to
}

spec fn shows_in_pages(reason: Reason, trip: [Page], from: Int, to: Int, limits: Limits) -> Bool {
  match reason {
    :power_cut(time) => is_recorded(:power_cut, time, trip, from, to)
    :probe_replaced(probe, time) =>
      limits.probes.has(probe) and is_recorded(:probe_replaced(probe), time, trip, from, to)
    :damaged_pages(first, last) => from <= first <= last < to
      and every position in first..=last { trip.get(position) is some(:damaged(_)) }
    else => false
  }
}

spec fn is_recorded(event: Body, time: Moment, trip: [Page], from: Int, to: Int) -> Bool {
  any position in from..to {
    trip.get(position) is some(:intact(record)) and record.body == event and record.time() == time
  }
}

// Whether this is enough by itself to restart the count.
spec fn is_cause(reason: Reason) -> Bool {
  reason is :too_warm(_, _) | :above_scale(_) | :uncalibrated(_) | :long_gap(_, _)
}
