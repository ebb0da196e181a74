// Writes the report of a check: the requirement, the trip's story in order, and then the verdict.
must not panic

import ./periods { Assessment, Limits, Period, are_periods_of, is_in_order }
import ./reasons { Evidence, Readings, Reason }
import ./rows { follow_their_pages }
import ./trips { Trip }
import ./wording { span, timestamp, trip_title }

pub fn lines(trip: Trip, evidence: Evidence, assessment: Assessment) -> List<Text> {
  proved require are_periods_of(assessment.periods, evidence.rows, evidence.limits)
  proved require is_orderly(evidence), has_fair_verdict(evidence, assessment)
  spec found = assessment.periods

  // Each restart has its heading, and then a line for each of its reasons.
  claim every next in 1..found.size {
    has_restart(result, interruption(evidence, found[next - 1], found[next]))
  }

  claim result.first() == trip_title(trip)
  claim result.last() == verdict(evidence, assessment)

  var report: List<Text> = [trip_title(trip), requirement(evidence.limits), ""]
  var before: Period? = none
  for index, period in assessment.periods {
    invariant report.first() == trip_title(trip)
    invariant before == found.get(index - 1)
    invariant every next in 1..index {
      has_restart(report, interruption(evidence, found[next - 1], found[next]))
    }

    // The count restarted before this period, so its section has a cause, and isn't left out.
    proof if index > 0 {
      periods.neighbors_have_a_restart(found, index, evidence.rows, evidence.limits)
    }

    section = interruption(evidence, before, period)
    proof if index > 0 { appending_adds_a_restart(report, section) }
    report.append(section)
    report.append(cold_period(evidence, period))
    before = period
  }

  report.append(interruption(evidence, before, none))
  report + ["", verdict(evidence, assessment)]
}

spec fn is_orderly(evidence: Evidence) -> Bool {
  is_in_order(evidence.rows) and follow_their_pages(evidence.rows, evidence.pages)
}

spec fn has_restart(report: [Text], section: [Text]) -> Bool {
  opaque

  section.first() == "count restarted:"
    and any at in 0..=report.size - section.size { report[at..at + section.size] == section }
}

proof fn appending_adds_a_restart(report: [Text], section: [Text]) {
  require section.first() == "count restarted:"
  claim has_restart(report + section, section)
}

proof fn appending_keeps_a_restart(report: [Text], more: [Text], section: [Text]) {
  about has_restart(report + more, section)
  claim if has_restart(report, section) { has_restart(report + more, section) }
}

fn requirement(limits: Limits) -> Text {
  noun = if limits.probes.size == 1 { "probe" } else { "probes" }
  numbers = limits.probes.map(probe => "{probe}").join(", ")
  "required: {noun} {numbers} at or below {limits.max_temperature} C for {span(limits.duration)},"
    + " with no gap over {span(limits.max_gap)}"
}

fn interruption(evidence: Evidence, before: Period?, after: Period?) -> List<Text> {
  proved require is_orderly(evidence), evidence.has_in_order(before, after)
  spec given = evidence.reasons_between(before, after)
  claim if not given.is_empty() {
    result.size == given.size + 1
      and result[0] == heading(before is not none, after is not none)
      and every index, reason in given { result[index + 1] == "  {describe(reason)}" }
  }

  found = evidence.reasons_between(before, after)
  if found.is_empty() { return [] }
  var section: List<Text> = [heading(before is not none, after is not none)]
  for reason in found { section.push("  {describe(reason)}") }
  section
}

table heading(was_counting: Bool, counts_afterward: Bool) -> Str {
  false | true  => "before the count began:"
  true  | true  => "count restarted:"
  true  | false => "count stopped:"
  false | false => "count never began:"
}

fn cold_period(evidence: Evidence, period: Period) -> List<Text> {
  proved require is_orderly(evidence), period.last < evidence.rows.size

  var section: List<Text> = [extent(evidence, period)]
  if period.first < period.last {
    section.push("  longest gap between cold readings: {span(longest_gap(evidence, period))}")
  }

  for event in evidence.events_during(period) { section.push("  meanwhile, {describe(event)}") }
  section
}

fn longest_gap(evidence: Evidence, period: Period) -> Duration {
  proved require period.last < evidence.rows.size

  var longest = 0s, previous = evidence.rows[period.first].time
  for row in evidence.rows[period.first..period.last + 1] {
    if evidence.limits.judge_row(row) != :cold { continue }
    longest = max(longest, row.time - previous)
    previous = row.time
  }

  longest
}

fn extent(evidence: Evidence, period: Period) -> Text {
  proved require is_orderly(evidence), period.last < evidence.rows.size

  from = timestamp(evidence.rows[period.first].time)
  to = timestamp(evidence.rows[period.last].time)
  "cold from {from} to {to} ({span(period.length(evidence.rows))})"
}

fn verdict(evidence: Evidence, assessment: Assessment) -> Text {
  proved require every period in assessment.periods { period.last < evidence.rows.size }
  proved require is_orderly(evidence), has_fair_verdict(evidence, assessment)
  claim if assessment.qualifying is some(period) {
    result == "QUALIFIES: {extent(evidence, period)}"
  } else {
    result.starts_with("DOES NOT QUALIFY: ")
  }

  if assessment.qualifying is some(period) { return "QUALIFIES: {extent(evidence, period)}" }
  longest = assessment.periods.map(period => period.length(evidence.rows)).max()
    else return "DOES NOT QUALIFY: no reading shows every required probe cold"
  shortfall = evidence.limits.duration - longest
  "DOES NOT QUALIFY: the longest cold period is {span(longest)}, which is {span(shortfall)} short"
}

// Whether the verdict names one of the periods, or else they're all too short.
spec fn has_fair_verdict(evidence: Evidence, assessment: Assessment) -> Bool {
  if assessment.qualifying is some(period) { return assessment.periods.has(period) }
  every period in assessment.periods {
    period.last < evidence.rows.size and period.length(evidence.rows) < evidence.limits.duration
  }
}

fn describe(reason: Reason) -> Text {
  proved require if reason is :long_gap(from, to) { from <= to }

  match reason {
    :too_warm(readings, peak) => probe_line(readings, "was too warm, up to {peak} C,")
    :above_scale(readings) => probe_line(readings, "was warmer than its scale")
    :no_signal(readings) => probe_line(readings, "gave no signal")
    :uncalibrated(readings) => probe_line(readings, "had no calibration")
    :not_fitted(readings) => probe_line(readings, "wasn't fitted")
    :long_gap(from, to) => "gap of {span(to - from)} from {timestamp(from)} to {timestamp(to)}"
    :power_cut(time) => "the power was cut at {timestamp(time)}"
    :probe_replaced(probe, time) => "probe {probe} was replaced at {timestamp(time)}"
    :damaged_pages(first, last) if first == last => "page {first + 1} is damaged"
    :damaged_pages(first, last) => "pages {first + 1} to {last + 1} are damaged"
  }
}

fn probe_line(readings: Readings, fault: Str) -> Text {
  from = timestamp(readings.from)
  if readings.count == 1 { return "probe {readings.probe} {fault} at {from}" }
  "probe {readings.probe} {fault} in {readings.count} readings from {from} to {timestamp(readings.to)}"
}
