const limits = Limits { probes: [1, 2], max_temperature: 1.11, duration: 3h, max_gap: 2h }

// Probe 3 is always warm, but isn't required.
table values_for(symbol: u8) -> List<Value> {
  'c'  => [:celsius(1.11), :celsius(-5), :celsius(20)]
  'W'  => [:celsius(0), :celsius(1.12), :celsius(20)]
  'X'  => [:no_signal, :above_scale, :celsius(20)]
  'U'  => [:celsius(0), :uncalibrated, :celsius(20)]
  'V'  => [:no_signal, :uncalibrated, :celsius(20)]
  else => [:celsius(0), :no_signal, :celsius(20)]
}

// A chart has a symbol for each hour: c is cold, W and X warm, U and V uncalibrated, ? unknown, and
// a space has no row.
fn rows_of(chart: Str) -> List<Row> {
  var rows = List<Row>()
  for hour, symbol in chart.bytes {
    if symbol == ' ' { continue }
    rows.push(Row { page: 0, time: Moment.epoch() + 1h * hour, values: values_for(symbol) })
  }

  rows
}

fn qualifying_hours(chart: Str) -> (Int, Int)? {
  rows = rows_of(chart)
  period = try assess(rows, limits).qualifying
  (rows[period.first].time.seconds() / 3600, rows[period.last].time.seconds() / 3600)
}

test "a period qualifies at exactly the limits, and not just outside them" {
  expect qualifying_hours("c cc") == (0, 3)
  expect qualifying_hours("ccc") == none
  expect qualifying_hours("cc  cc") == none
  expect qualifying_hours("cccWccc") == none
}

test "unknown rows are a gap, and don't lengthen a period at either end" {
  expect qualifying_hours("?c?cc?") == (1, 4)
  expect qualifying_hours("cc??cc") == none
  expect qualifying_hours("?ccc?") == none
}

test "a warm probe restarts the count even when another has no signal" {
  expect qualifying_hours("cccXcccc") == (4, 7)
}

test "so does an uncalibrated probe" { expect qualifying_hours("cccVcccc") == (4, 7) }
test "the first qualifying period is chosen" { expect qualifying_hours("ccccWcccccc") == (0, 3) }
test "a trip with no rows doesn't qualify" { expect qualifying_hours("") == none }

test "a required probe that isn't fitted is never cold" {
  expect assess(rows_of("ccccc"), Limits { ..limits, probes: [1, 4] }).periods == []
}

test "repeated or reordered rows get no verdict" {
  rows = rows_of("ccccc")
  check_order(rows)
  expect check_order(rows + [rows[each(0..5)]]) fails OutOfOrder { .. }
}

// Tries every stretch of the chart, the earliest and then the longest first.
fn model_hours(chart: Str) -> (Int, Int)? {
  for first in 0..chart.size {
    for last in reverse first + 3..chart.size {
      stretch = chart[first..last + 1].replace("?", " ")
      is_broken = stretch.contains("W") or stretch.contains("U") or stretch.contains("  ")
      if stretch.starts_with("c") and stretch.ends_with("c") and not is_broken {
        return (first, last)
      }
    }
  }

  none
}

test "every seven-hour trip matches a plain model" {
  for code in 0..5.pow(7) {
    var chart = ""
    for hour in 0..7 { chart.add(["c", "W", "U", "?", " "][code / 5.pow(hour) % 5]) }
    expect qualifying_hours(chart) == model_hours(chart)
  }
}
