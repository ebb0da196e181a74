// Turns a trip's pages into rows of calibrated temperatures.
must not panic

import ./calibration { Calibration, Value, value_of }
import ./pages { Block, Page, Probe, max_probes }

// Every probe's value at one time. `page` is the position of the row's block within its trip.
pub data Row { page: Size, time: Moment, values: List<Value> }

pub fn Row.value(self, probe: Probe) -> Value {
  claim result == (@values.get(probe - 1) else :not_fitted)

  if probe <= @values.size { @values[probe - 1] } else { :not_fitted }
}

pub fn calibrate(trip: [Page]) -> List<Row> {
  claim every row in result { is_from_intact_block(row, trip) }
  claim result.size == trip.sum(page => rows_in(page))
  claim has_every_row_in_order(result, trip)
  claim follow_their_pages(result, trip)

  var rows = List<Row>()
  var current: [Calibration?; max_probes] = [none; max_probes]
  for position, page in trip {
    invariant every column in 0..max_probes {
      current[column] == latest_calibration(trip[..position], column + 1)
    }

    // The rows so far are just those of the earlier blocks.
    invariant rows.size == rows_before(trip, position)

    // Each of them is in its place.
    invariant every done in 0..position { has_rows_of_page(rows, trip, done) }

    :intact(record) = page else continue
    match record.body {
      :calibration(probe, correction) => current[probe - 1] = correction
      :probe_replaced(probe) => current[probe - 1] = none
      :block(block) => for index in 0..block.row_count() {
        invariant rows.size == rows_before(trip, position) + index
        invariant every done in 0..position { has_rows_of_page(rows, trip, done) }
        invariant every done in 0..index {
          is_row_at(rows[rows_before(trip, position) + done], trip, position, done)
        }

        time = record.time() + block.interval() * index
        next = Row { page: position, time, values: row_values(block, index, current) }
        prove is_row_at(next, trip, position, index)
        rows.push(next)
      }
      :header(_) | :power_cut | :power_restored => {}
    }
  }

  rows
}

fn row_values(block: Block, index: Size, current: [Calibration?; max_probes]) -> List<Value> {
  require index < block.row_count()

  List.filled_by(block.probe_count, column => {
    is_named = current[column]?.number == block.calibration_numbers[column]
    value_of(block.reading(index, column), if is_named { current[column] } else { none })
  })
}

// The time of the latest row, which isn't the last one if they're out of order.
pub fn latest_time(trip: [Page]) -> Moment? {
  claim if result is some(latest) { has_row_at(trip, latest) }
  claim every time: Moment {
    if has_row_at(trip, time) { result is some(latest) and time <= latest }
  }

  trip.filter_map(page => last_time(page)).max()
}

// The time of the page's last row, if it has any.
fn last_time(page: Page) -> Moment? {
  :intact(record) = page else return none
  :block(block) = record.body else return none
  record.time() + block.interval() * (block.row_count() - 1)
}

pub spec fn has_row_at(trip: [Page], time: Moment) -> Bool {
  any page in trip {
    page is :intact(record) and record.body is :block(block) and any index in 0..rows_in(page) {
      time.micros() == (record.unix_seconds + index * block.interval_seconds) * 1_000_000
    }
  }
}

spec fn rows_in(page: Page) -> Int {
  if page is :intact(record) and record.body is :block(block) {
    block.readings.size / block.probe_count
  } else {
    0
  }
}

spec fn is_from_intact_block(row: Row, trip: [Page]) -> Bool {
  row.page < trip.size
    and any index in 0..rows_in(trip[row.page]) { is_row_at(row, trip, row.page, index) }
}

pub spec fn follow_their_pages(rows: [Row], trip: [Page]) -> Bool {
  every later in 0..rows.size {
    rows[later].page < trip.size
      and every earlier in 0..later { rows[earlier].page <= rows[later].page }
  }
}

// Whether each row of each intact block comes straight after all the rows before it in the file.
spec fn has_every_row_in_order(rows: [Row], trip: [Page]) -> Bool {
  every position in 0..trip.size { has_rows_of_page(rows, trip, position) }
}

spec fn has_rows_of_page(rows: [Row], trip: [Page], position: Int) -> Bool {
  require 0 <= position < trip.size

  every index in 0..rows_in(trip[position]) {
    rows.get(rows_before(trip, position) + index) is some(row)
      and is_row_at(row, trip, position, index)
  }
}

spec fn rows_before(trip: [Page], position: Int) -> Int {
  require 0 <= position <= trip.size

  trip[..position].sum(page => rows_in(page))
}

// Whether this is the block's row at `index`, with each reading corrected by its own calibration.
spec fn is_row_at(row: Row, trip: [Page], position: Int, index: Int) -> Bool {
  row.page == position
    and trip.get(position) is some(:intact(record))
    and record.body is :block(block)
    and row.time.micros() == (record.unix_seconds + index * block.interval_seconds) * 1_000_000
    and row.values.size == block.probe_count
    and every column in 0..block.probe_count {
      block.readings.get(index * block.probe_count + column) is some(reading)
        and row.values[column]
          == value_of(reading, own_calibration(trip[..position], block, column))
    }
}

// A probe's latest calibration, provided that it's the one that the block names.
spec fn own_calibration(earlier: [Page], block: Block, column: Int) -> Calibration? {
  latest = try latest_calibration(earlier, column + 1)
  if block.calibration_numbers.get(column) == latest.number { latest } else { none }
}

// A probe's last calibration in these pages, unless the probe was replaced after it.
spec fn latest_calibration(earlier: [Page], probe: Int) -> Calibration? {
  last = try earlier.last()
  if last is :intact(record) {
    if record.body is :calibration(calibrated, correction) and calibrated == probe {
      return correction
    }

    if record.body is :probe_replaced(replaced) and replaced == probe { return none }
  }

  latest_calibration(earlier[..earlier.size - 1], probe)
}

pub proof fn no_row_is_lost(trip: [Page], position: Int, index: Int) {
  require 0 <= position < trip.size, 0 <= index < rows_in(trip[position])
  claim any row in calibrate(trip) { is_row_at(row, trip, position, index) }
}

// A file that's cut short, even within a page, has the same rows as far as it goes.
pub proof fn cutting_keeps_the_first_rows(cut: [u8], whole: [u8]) {
  require whole.starts_with(cut)
  claim begins_with(calibrate(pages.decode_file(whole)), calibrate(pages.decode_file(cut)))

  kept = pages.decode_file(cut)
  trip = pages.decode_file(whole)
  count = cut.size / 128
  same_pages_give_same_rows(calibrate(kept), kept, calibrate(trip), trip, count)
}

pub spec fn begins_with(rows: [Row], first: [Row]) -> Bool {
  first.size <= rows.size and every at, row in first { rows[at] == row }
}

proof fn same_pages_give_same_rows(
  a: [Row],
  a_pages: [Page],
  b: [Row],
  b_pages: [Page],
  count: Int,
) {
  require 0 <= count <= a_pages.size, count <= b_pages.size, a_pages[..count] == b_pages[..count]
  require has_every_row_in_order(a, a_pages), has_every_row_in_order(b, b_pages)
  decreases count
  claim every at in 0..rows_before(a_pages, count) { a.get(at) == b.get(at) }

  if count > 0 {
    last = count - 1
    same_pages_give_same_rows(a, a_pages, b, b_pages, last)
    start = rows_before(a_pages, last)
    prove start == rows_before(b_pages, last)
    prove every at in start..rows_before(a_pages, count) { a.get(at) == b.get(at) } by {
      prove a.get(at) is some(row) and is_row_at(row, a_pages, last, at - start)
    }
  }
}

// A calibration lasts until its probe is calibrated again or replaced.
pub proof fn calibration_lasts(earlier: [Page], from: Int, probe: Int) {
  require 0 <= from < earlier.size
  require every at in from + 1..earlier.size { not changes_probe(earlier[at], probe) }
  claim if earlier[from] is :intact(record)
      and record.body is :calibration(calibrated, correction)
      and calibrated == probe {
    latest_calibration(earlier, probe) == correction
  }
}

// A probe's calibration comes from the last page that calibrated or replaced it.
pub proof fn calibration_has_its_page(earlier: [Page], probe: Int) {
  claim if latest_calibration(earlier, probe) is some(latest) {
    any from in 0..earlier.size {
      earlier[from] is :intact(record)
        and record.body is :calibration(calibrated, correction)
        and calibrated == probe
        and correction == latest
        and every at in from + 1..earlier.size { not changes_probe(earlier[at], probe) }
    }
  }
}

spec fn changes_probe(page: Page, probe: Int) -> Bool {
  page is :intact(record)
    and record.body is :calibration(changed, _) | :probe_replaced(changed)
    and changed == probe
}

pub data ReusedNumber { page: Size, probe: Probe }

pub ReusedNumber is Shown {
  fn text(self) -> Text {
    "the trip can't be trusted, and may be two trips joined:"
      + " page {@page + 1} repeats probe {@probe}'s calibration number"
  }
}

// FORMAT.md never gives a probe one number twice in a trip. So either another trip's header was
// lost, or this logger's numbers don't show which calibrations its blocks mean.
pub fn check_calibration_numbers(trip: [Page]) {
  claim fails == reuses_a_calibration_number(trip)

  var seen = Set<(Probe, u16)>()
  for position, page in trip {
    invariant every used: (Probe, u16) { seen.has(used) == is_used_before(used, trip, position) }

    :intact(record) = page else continue
    :calibration(probe, correction) = record.body else continue
    if not seen.add((probe, correction.number)) { fail ReusedNumber { page: position, probe } }
  }
}

pub spec fn reuses_a_calibration_number(trip: [Page]) -> Bool {
  any at in 0..trip.size {
    probe_and_number(trip[at]) is some(used) and is_used_before(used, trip, at)
  }
}

spec fn is_used_before(used: (Probe, u16), trip: [Page], position: Int) -> Bool {
  require position <= trip.size

  any at in 0..position { probe_and_number(trip[at]) == used }
}

spec fn probe_and_number(page: Page) -> (Probe, u16)? {
  :intact(record) = page else return none
  :calibration(probe, correction) = record.body else return none
  (probe, correction.number)
}
