// Explains the stretches of a trip that lie outside its cold periods.
import ./calibration { Celsius, Value }
import ./pages { Page, Probe }
import ./periods { Limits, Period }
import ./rows { Row }

// Some of one probe's readings.
pub data Readings { probe: Probe, count: Size, from: Moment, to: Moment }

pub type Reason =
  | too_warm(Readings, peak: Celsius)
  | above_scale(Readings)
  | no_signal(Readings)
  | uncalibrated(Readings)
  | not_fitted(Readings)
  | long_gap(from: Moment, to: Moment)
  | power_cut(Moment)
  | probe_replaced(Probe, Moment)
  | damaged_pages(first: Size, last: Size)

pub data Evidence { pages: [Page], rows: [Row], limits: Limits }

// Everything that went wrong between two neighboring periods. A missing period stands for the
// trip's start or its end.
pub fn Evidence.reasons_between(self, before: Period?, after: Period?) -> List<Reason> {
  first_row = if before is some(period) { period.last } else { 0 }
  end_row = if after is some(period) { period.first + 1 } else { @rows.size }
  first_page = if before is some(period) { @rows[period.last].page } else { 0 }
  end_page = if after is some(period) { @rows[period.first].page } else { @pages.size }

  // This includes the cold row at each end, which a gap is measured from or to.
  stretch = @rows[first_row..end_row]
  var reasons = long_gaps(stretch, @limits)
  for probe in @limits.probes { reasons.append(probe_faults(stretch, probe, @limits)) }
  if before is some(period) and @unrestored_power_cut(period) is some(time) {
    reasons.push(:power_cut(time))
  }

  reasons + @events(first_page, end_page)
}

// What happened during a period without breaking it.
pub fn Evidence.events_during(self, period: Period) -> List<Reason> {
  @events(@rows[period.first].page, @rows[period.last].page)
}

fn long_gaps(stretch: [Row], limits: Limits) -> List<Reason> {
  var gaps = List<Reason>(), last_known: Moment? = none
  for row in stretch {
    if limits.judge_row(row) == :unknown { continue }
    if last_known is some(time) and row.time - time > limits.max_gap {
      gaps.push(:long_gap(time, row.time))
    }

    last_known = row.time
  }

  gaps
}

fn probe_faults(stretch: [Row], probe: Probe, limits: Limits) -> List<Reason> {
  var faults = List<Reason>()
  warm = readings_where(
    stretch,
    probe,
    value => value is :celsius(_) and limits.judge_value(value) == :warm,
  )
  if warm is some(found) { faults.push(:too_warm(found, peak(stretch, probe))) }
  if readings_where(stretch, probe, value => value is :above_scale) is some(found) {
    faults.push(:above_scale(found))
  }

  if readings_where(stretch, probe, value => value is :no_signal) is some(found) {
    faults.push(:no_signal(found))
  }

  if readings_where(stretch, probe, value => value is :uncalibrated) is some(found) {
    faults.push(:uncalibrated(found))
  }

  if readings_where(stretch, probe, value => value is :not_fitted) is some(found) {
    faults.push(:not_fitted(found))
  }

  faults
}

fn readings_where(stretch: [Row], probe: Probe, matches: fn(Value) -> Bool) -> Readings? {
  first = try stretch.first_where(row => matches(row.value(probe)))
  last = try stretch.last_where(row => matches(row.value(probe)))
  count = stretch.count(row => matches(row.value(probe)))
  Readings { probe, count, from: first.time, to: last.time }
}

fn peak(stretch: [Row], probe: Probe) -> Celsius {
  temperatures = stretch.filter_map(row => row.value(probe).temperature())
  temperatures.max() else panic("a probe that was too warm has a temperature")
}

// A logger on its battery may record cold rows for hours after the cut that ends their period.
fn Evidence.unrestored_power_cut(self, period: Period) -> Moment? {
  for page in reverse @pages[@rows[period.first].page..@rows[period.last].page] {
    :intact(record) = page else continue
    if record.body is :power_restored { return none }
    if record.body is :power_cut { return record.time() }
  }

  none
}

fn Evidence.events(self, first_page: Size, end_page: Size) -> List<Reason> {
  var events = List<Reason>()
  for position in first_page..end_page {
    match @pages[position] {
      :intact(record) => match record.body {
        :power_cut => events.push(:power_cut(record.time()))
        :probe_replaced(probe) => if @limits.probes.has(probe) {
          events.push(:probe_replaced(probe, record.time()))
        }
        :header(_) | :calibration(_, _) | :block(_) | :power_restored => {}
      }
      :damaged(_) => if edit events.last() is some(:damaged_pages(_, last))
          and last + 1 == position {
        last = position
      } else {
        events.push(:damaged_pages(position, position))
      }
    }
  }

  events
}
