import ./calibration { Celsius, Value }

const strict = Limits { probes: [1], max_temperature: 1, duration: 3h, max_gap: 2h }
const mild = Limits { ..strict, max_temperature: 2, duration: 5h }

// A chart has a symbol for each hour: a digit for its degrees, or ? for no signal.
fn rows_of(chart: Str) -> List<Row> {
  List.filled_by(chart.size, hour => {
    value: Value = match chart[hour].to_digit(10) {
      some(degrees) => :celsius(Celsius.units(Int(degrees) * 100))
      none => :no_signal
    }

    Row { page: 0, time: Moment.epoch() + 1h * hour, values: [value] }
  })
}

fn hour_of(time: Moment) -> Int { time.seconds() / 3600 }

fn completion(chart: Str, schedules: [Limits]) -> (Limits, Int, Int)? {
  done = try earliest_completed(rows_of(chart), schedules)
  (done.count.schedule, hour_of(done.count.from), hour_of(done.time))
}

fn due(chart: Str, schedules: [Limits]) -> (Limits, Int, Int)? {
  count = try earliest_due(rows_of(chart), schedules)
  (count.schedule, hour_of(count.from), count.due_seconds() / 3600)
}

test "a period is completed at its first cold row that's late enough" {
  expect completion("91111119", [strict]) == (strict, 1, 4)
  expect completion("9111?119", [strict]) == (strict, 1, 5)
  expect completion("9111?9", [strict]) == none
}

test "the schedule that's completed earliest is named, and a tie goes to the first listed" {
  expect completion("111111", [mild, strict]) == (strict, 0, 3)
  expect completion("2221111", [strict, mild]) == (mild, 0, 5)
  expect completion("221111", [strict, mild]) == (strict, 2, 5)
  expect completion("221111", [mild, strict]) == (mild, 0, 5)
}

test "one schedule's temperature isn't joined to another's duration" {
  expect completion("11121", [strict, mild]) == none
}

test "the running period that's due earliest is named, and a tie goes to the first listed" {
  expect due("1921", [mild, strict]) == (strict, 3, 6)
  expect due("2221", [strict, mild]) == (mild, 0, 5)
  expect due("221", [strict, mild]) == (strict, 2, 5)
  expect due("221", [mild, strict]) == (mild, 0, 5)
}

test "nothing is running unless the last row is cold" {
  expect due(each("", "11?", "113"), [strict, mild]) == none
  expect due("112", [strict, mild]) == (mild, 0, 5)
}
