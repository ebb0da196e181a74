// Finds how far a treatment has come, under whichever of its schedules ends first.
must not panic

import ./periods { Limits, is_cold, is_in_order, is_unbroken, qualifies }
import ./rows { Row }

// A cold period under one schedule.
pub data Count { schedule: Limits, from: Moment }

// This is in seconds since 1970, because a long duration can end beyond a Moment's range.
pub fn Count.due_seconds(self) -> Int { @from.seconds() + @schedule.duration.seconds() }

pub data Completion { count: Count, time: Moment }

pub fn earliest_completed(rows: [Row], schedules: [Limits]) -> Completion? {
  proved require is_in_order(rows)
  claim if result is some(done) {
    schedules.has(done.count.schedule) and is_shown_by(done, rows)
  }

  // No period that qualifies is overlooked, or was completed earlier.
  claim every schedule in schedules {
    every first: Int, last: Int {
      if qualifies(rows, first, last, schedule) {
        result is some(done) and done.time <= rows[last].time
      }
    }
  }

  var found = List<Completion>()
  for at, schedule in schedules {
    invariant every earlier in schedules[..at] {
      every first: Int, last: Int {
        if qualifies(rows, first, last, earlier) {
          any done in found { done.time <= rows[last].time }
        }
      }
    }

    if completed(rows, schedule) is some(done) { found.push(done) }
  }

  found.min_by(done => done.time)
}

fn completed(rows: [Row], schedule: Limits) -> Completion? {
  proved require is_in_order(rows)
  claim if result is some(done) { done.count.schedule == schedule and is_shown_by(done, rows) }
  claim every first: Int, last: Int {
    if qualifies(rows, first, last, schedule) {
      result is some(done) and done.time <= rows[last].time
    }
  }

  period = try periods.assess(rows, schedule).qualifying
  from = rows[period.first].time
  row = try rows.first_where(row => {
    row.time - from >= schedule.duration and schedule.judge_row(row) == :cold
  })

  Completion { count: Count { schedule, from }, time: row.time }
}

// Whether a stretch of these rows, with just these times, qualifies under the schedule.
pub spec fn is_shown_by(done: Completion, rows: [Row]) -> Bool {
  any first: Int, last: Int {
    qualifies(rows, first, last, done.count.schedule)
      and rows[first].time == done.count.from
      and rows[last].time == done.time
  }
}

pub fn earliest_due(rows: [Row], schedules: [Limits]) -> Count? {
  proved require is_in_order(rows)
  claim if result is some(count) { schedules.has(count.schedule) and is_running(count, rows) }
  claim if result is none and rows.last() is some(row) {
    every schedule in schedules { not is_cold(row, schedule) }
  }

  var found = List<Count>()
  for schedule in schedules {
    if running(rows, schedule) is some(count) { found.push(count) }
  }

  found.min_by(count => count.due_seconds())
}

fn running(rows: [Row], schedule: Limits) -> Count? {
  proved require is_in_order(rows)
  claim if result is some(count) { count.schedule == schedule and is_running(count, rows) }
  claim if result is none and rows.last() is some(row) { not is_cold(row, schedule) }

  period = try periods.assess(rows, schedule).periods.last()
  if period.last == rows.size - 1 {
    Count { schedule, from: rows[period.first].time }
  } else {
    none
  }
}

spec fn is_running(count: Count, rows: [Row]) -> Bool {
  any first in 0..rows.size {
    is_unbroken(rows, first, rows.size - 1, count.schedule) and rows[first].time == count.from
  }
}
