// Shows what a trip recorded, without judging it.
must not panic

import ./calibration { Celsius, Value }
import ./pages { Body, Page }
import ./rows
import ./trips { Trip }
import ./wording { timestamp, trip_title }

type GainFactor = Decimal(4)

pub fn summary(trip: Trip, file: [Page]) -> Text {
  proved require trip.end_page <= file.size

  trip_pages = trip.pages_in(file)
  trip_rows = rows.calibrate(trip_pages)
  var line = "{trip_title(trip)}, {trip_rows.size.with_noun("row", "rows")}"
  if trip_rows.first() is some(first) and trip_rows.last() is some(last) {
    line.add(" from {timestamp(first.time)} to {timestamp(last.time)}")
  }

  damaged_count = trip_pages.count(page => page is :damaged(_))
  if damaged_count > 0 {
    line.add(", {damaged_count.with_noun("damaged page", "damaged pages")}")
  }

  line
}

// Gives a line for each row of temperatures, and for each page that has no rows.
pub fn each_line(trip: Trip, file: [Page], print: fn(Str)) {
  proved require trip.end_page <= file.size

  print(trip_title(trip))
  trip_pages = trip.pages_in(file)
  trip_rows = rows.calibrate(trip_pages)
  var next_row = 0
  for position, page in trip_pages {
    label = "page {position + 1}".pad_end(9)
    match page {
      :damaged(damage) => print("{label} damaged: {damage.description}")
      :intact(record) => if describe(record.body) is some(text) {
        print("{label} {timestamp(record.time())}  {text}")
      }
    }

    while trip_rows.get(next_row) is some(row) and row.page == position {
      cells = row.values.map(value => cell(value).pad_start(6))
      print("{label} {timestamp(row.time)}  {cells.join(" ")}")
      next_row += 1
    }
  }
}

// A block has no description, since its rows are shown instead.
fn describe(body: Body) -> Text? {
  match body {
    :header(_) => "trip began"
    :calibration(probe, correction) => {
      gain = GainFactor.units(correction.gain)
      offset = Celsius.units(correction.offset_hundredths)
      "probe {probe} calibrated: gain {gain}, offset {offset} C"
    }
    :block(_) => none
    :power_cut => "power cut"
    :power_restored => "power restored"
    :probe_replaced(probe) => "probe {probe} replaced"
  }
}

fn cell(value: Value) -> Text {
  match value {
    :celsius(temperature) => "{temperature}"
    :above_scale => "above-scale"
    :no_signal => "no-signal"
    :uncalibrated => "uncalibrated"
    :not_fitted => "not-fitted"
  }
}
