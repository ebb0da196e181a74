// Decides whether a trip's rows show the unbroken cold period that a shipment requires.
must not panic

import ./calibration { Calibration, Celsius, Value, value_of }
import ./packing { Reading }
import ./pages { Probe }
import ./rows { Row, begins_with }
import ./wording { timestamp }

pub type RequiredProbes = List<Probe> where it.size > 0

pub data Limits {
  probes: RequiredProbes,
  max_temperature: Celsius,
  duration: Duration,
  max_gap: Duration,  // From one cold row to the next.
} where 0s < max_gap < duration

// An unbroken cold period, as the positions of its first and last rows.
pub data Period { first: Size, last: Size } where first <= last

pub data Assessment {
  periods: List<Period>,  // All of them in order, however short.
  qualifying: Period?,    // The first that's long enough.
}

pub data OutOfOrder { time: Moment, previous: Moment }

pub OutOfOrder is Shown {
  fn text(self) -> Text {
    "the trip's times can't be trusted: a reading at {timestamp(@time)}"
      + " follows one at {timestamp(@previous)}"
  }
}

// The rule, which is written apart from the code that applies it.

pub spec fn is_cold(row: Row, limits: Limits) -> Bool {
  every probe in limits.probes {
    row.values.get(probe - 1) is some(:celsius(temperature))
      and temperature <= limits.max_temperature
  }
}

pub spec fn is_warm(row: Row, limits: Limits) -> Bool {
  any probe in limits.probes {
    row.values.get(probe - 1) is some(value)
      and (value is :above_scale
        or (value is :celsius(temperature) and temperature > limits.max_temperature))
  }
}

spec fn is_uncalibrated(row: Row, limits: Limits) -> Bool {
  any probe in limits.probes { row.values.get(probe - 1) is some(:uncalibrated) }
}

spec fn ends_a_period(row: Row, limits: Limits) -> Bool {
  is_warm(row, limits) or is_uncalibrated(row, limits)
}

pub spec fn is_unbroken(rows: [Row], first: Int, last: Int, limits: Limits) -> Bool {
  0 <= first <= last < rows.size
    and is_cold(rows[first], limits)
    and is_cold(rows[last], limits)
    and (every at in first..=last { not ends_a_period(rows[at], limits) })
    and every at in first..last {
      if is_cold(rows[at], limits) { is_cold_again_in_time(rows, at, last, limits) }
    }
}

spec fn is_cold_again_in_time(rows: [Row], at: Int, last: Int, limits: Limits) -> Bool {
  0 <= at and last < rows.size and any next in at + 1..=last {
    is_cold(rows[next], limits) and rows[next].time - rows[at].time <= limits.max_gap
  }
}

pub spec fn qualifies(rows: [Row], first: Int, last: Int, limits: Limits) -> Bool {
  is_unbroken(rows, first, last, limits) and rows[last].time - rows[first].time >= limits.duration
}

// Whatever the limits, a period never qualifies on its two ends alone.
pub proof fn lone_readings_never_qualify(rows: [Row], first: Int, last: Int, limits: Limits) {
  require qualifies(rows, first, last, limits)
  claim any at in first + 1..last { is_cold(rows[at], limits) }
}

pub proof fn later_rows_change_nothing(kept: [Row], rows: [Row]) {
  require begins_with(rows, kept)
  claim every first: Int, last: Int, limits: Limits {
    qualifies(kept, first, last, limits)
      == (last < kept.size and qualifies(rows, first, last, limits))
  }
}

// Whether every stretch that qualifies lies either within this period or wholly after it.
spec fn is_first_at_full_length(period: Period, rows: [Row], limits: Limits) -> Bool {
  every first in 0..rows.size {
    every last in first..rows.size {
      if qualifies(rows, first, last, limits) {
        period.first <= first and (last <= period.last or period.last < first)
      }
    }
  }
}

// Whether these are all the unbroken periods, in order, and each as long as it can be.
pub spec fn are_periods_of(periods: [Period], rows: [Row], limits: Limits) -> Bool {
  (every period in periods { is_unbroken(rows, period.first, period.last, limits) })
    and (every period in periods { count_must_restart(rows, period.first, limits) })
    and (every later in 0..periods.size {
      every earlier in 0..later { periods[earlier].last < periods[later].first }
    })
    and every at in 0..rows.size {
      if is_cold(rows[at], limits) { is_in_any(periods, at) }
    }
}

// Whether these are two cold rows with none between them, which no period could join.
pub spec fn restarts_between(rows: [Row], from: Int, to: Int, limits: Limits) -> Bool {
  0 <= from < to < rows.size
    and is_cold(rows[from], limits)
    and is_cold(rows[to], limits)
    and (every at in from + 1..to { not is_cold(rows[at], limits) })
    and not is_unbroken(rows, from, to, limits)
}

pub proof fn neighbors_have_a_restart(periods: [Period], next: Int, rows: [Row], limits: Limits) {
  require are_periods_of(periods, rows, limits), 1 <= next < periods.size
  claim restarts_between(rows, periods[next - 1].last, periods[next].first, limits)
}

pub spec fn is_in_order(rows: [Row]) -> Bool {
  every later in 0..rows.size {
    every earlier in 0..later { rows[earlier].time < rows[later].time }
  }
}

pub fn assess(rows: [Row], limits: Limits) -> Assessment {
  proved require is_in_order(rows)
  claim if result.qualifying is some(period) { qualifies(rows, period.first, period.last, limits) }

  // A container that stayed cold for long enough is never turned away.
  claim if result.qualifying is none {
    every first: Int, last: Int { not qualifies(rows, first, last, limits) }
  }

  // No warm or uncalibrated row has a time within the period that goes on the paperwork.
  claim if result.qualifying is some(period) {
    every row in rows {
      if rows[period.first].time <= row.time <= rows[period.last].time {
        not is_warm(row, limits) and not is_uncalibrated(row, limits)
      }
    }
  }

  claim if result.qualifying is some(period) {
    is_first_at_full_length(period, rows, limits) and result.periods.has(period)
  }

  claim are_periods_of(result.periods, rows, limits)

  periods = cold_periods(rows, limits)
  qualifying = periods.first_where(period => period.length(rows) >= limits.duration)
  Assessment { periods, qualifying }
}

pub fn Period.length(self, rows: [Row]) -> Duration {
  require @last < rows.size

  rows[@last].time - rows[@first].time
}

// Rows that are out of order get no verdict, since their times can't show how long anything lasted.
pub fn check_order(rows: [Row]) {
  claim succeeds == is_in_order(rows)

  for at in 1..rows.size {
    if rows[at].time <= rows[at - 1].time {
      fail OutOfOrder { time: rows[at].time, previous: rows[at - 1].time }
    }
  }
}

pub type Condition = cold | warm | uncalibrated | unknown

pub fn Limits.judge_value(self, value: Value) -> Condition {
  match value {
    :celsius(temperature) => if temperature <= @max_temperature { :cold } else { :warm }
    :above_scale => :warm
    :uncalibrated => :uncalibrated
    :no_signal | :not_fitted => :unknown
  }
}

// A reading is judged by its exact temperature, before any rounding, and 4095 is always warm.
pub proof fn readings_are_judged_exactly(reading: Reading, known: Calibration?, limits: Limits) {
  claim (limits.judge_value(value_of(reading, known)) == :warm)
    == calibration.is_over(reading, known, limits.max_temperature)
  claim (limits.judge_value(value_of(reading, known)) == :cold)
    == calibration.is_within(reading, known, limits.max_temperature)
}

// One warm probe makes the row warm, even if another has no temperature.
pub fn Limits.judge_row(self, row: Row) -> Condition {
  claim (result == :cold) == is_cold(row, self)
  claim (result == :warm) == is_warm(row, self)
  claim (result is :warm | :uncalibrated) == ends_a_period(row, self)

  if @probes.any(probe => @judge_value(row.value(probe)) == :warm) { return :warm }
  if @probes.all(probe => @judge_value(row.value(probe)) == :cold) { return :cold }
  if @probes.any(probe => @judge_value(row.value(probe)) == :uncalibrated) { return :uncalibrated }
  :unknown
}

fn cold_periods(rows: [Row], limits: Limits) -> List<Period> {
  proved require is_in_order(rows)
  claim are_periods_of(result, rows, limits)

  var periods = List<Period>(), has_ended = false
  for at, row in rows {
    // No period is too long.
    invariant every period in periods { is_unbroken(rows, period.first, period.last, limits) }

    // Nor is any too short, since none could begin earlier, and no cold row is left out.
    invariant every period in periods { count_must_restart(rows, period.first, limits) }
    invariant every done in 0..at {
      if is_cold(rows[done], limits) { is_in_any(periods, done) }
    }

    invariant if periods.last() is some(latest) {
      latest.last < at
        and (every since in latest.last + 1..at { not is_cold(rows[since], limits) })
        and has_ended == any since in latest.last + 1..at { ends_a_period(rows[since], limits) }
    }

    match limits.judge_row(row) {
      :unknown => {}
      :warm | :uncalibrated => has_ended = true
      :cold => {
        if edit periods.last() is some(latest)
            and not has_ended
            and row.time - rows[latest.last].time <= limits.max_gap {
          latest.last = at
        } else {
          periods.push(Period { first: at, last: at })
        }

        has_ended = false
      }
    }
  }

  periods
}

// Whether no unbroken period that includes this row begins before it.
spec fn count_must_restart(rows: [Row], at: Int, limits: Limits) -> Bool {
  every first in 0..at {
    every last in at..rows.size { not is_unbroken(rows, first, last, limits) }
  }
}

spec fn is_in_any(periods: [Period], at: Int) -> Bool {
  any period in periods { period.first <= at <= period.last }
}
