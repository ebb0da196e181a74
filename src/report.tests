// These tests take generated voyages from bytes to a report, and compare that with a plain model.
import ./calibration { Calibration }
import ./packing { Reading }
import ./pages { Block, Body, Record }
import ./rows
import ./samples

const limits = Limits { probes: [1, 2], max_temperature: 1, duration: 3h, max_gap: 2h }

type Column = Int where 0 <= it <= 1
type Offset = Int where -1 <= it <= 1

table Level | reading: Reading {
  cold      | 1000
  at_limit  | 1100
  just_over | 1101
  silent    | 0
  off_scale | 4095
}

type Action = cold_hour | hour(Level, Level) | outage | calibrate(Column, Offset) | replace(Column)
type Step = intact(Action) | lost(Action) | two_cold_hours

// The model knows what really happened, and needs no calibration numbers. Its chart has a symbol
// for each hour: c for cold, W for warm, and a space for unknown.
type Voyage {
  file: List<u8> = [],
  numbers: [u16; 8] = [0; 8],
  known_offsets: [Int?; 2] = [none; 2],
  chart: Text = "",
}

fn Voyage.write(edit self, body: Body, is_lost: Bool) {
  @file += pages.encode(Record { trip: 1, unix_seconds: u32(@chart.size * 3600), body })
  if is_lost { @file[@file.size - 98] ^= 0x10 }
}

fn Voyage.act(edit self, action: Action, is_lost: Bool = false) {
  match action {
    :cold_hour => @record([:cold, :cold], is_lost)
    :hour(first, second) => @record([first, second], is_lost)
    :outage => {
      @write(:power_cut, is_lost)
      @chart.add(" ")
    }
    :calibrate(column, offset) => {
      number = u16(@file.size / 128 + 1)
      correction = Calibration { number, gain: 10_000, offset_hundredths: i16(offset) }
      @write(:calibration(column + 1, correction), is_lost)
      @numbers[column] = number
      @known_offsets[column] = if is_lost { none } else { offset }
    }
    :replace(column) => {
      @write(:probe_replaced(column + 1), is_lost)
      @numbers[column] = 0
      @known_offsets[column] = none
    }
  }
}

fn Voyage.record(edit self, levels: [Level], is_lost: Bool) {
  readings = levels.map(level => level.reading)
  block = Block { interval_seconds: 3600, probe_count: 2, calibration_numbers: @numbers, readings }
  @write(:block(block), is_lost)

  both = symbol(levels[0], @known_offsets[0]) + symbol(levels[1], @known_offsets[1])
  @chart.add(
    if is_lost { " " } else if both.contains("W") { "W" } else if both == "cc" { "c" } else { " " }
  )
}

fn symbol(level: Level, known_offset: Int?) -> Str {
  if level == :off_scale { return "W" }
  offset = known_offset else return " "
  if level == :silent { " " } else if level.reading + offset > 1100 { "W" } else { "c" }
}

// The hours that each cold period lasts.
fn model_lengths(chart: Str) -> List<Int> {
  broken = chart.replace("  ", "W")
  broken.split('W').filter(part => not part.is_blank()).map(part => part.trim().size - 1)
}

fn report_of(trip: Trip, file: [pages.Page], required: Limits = limits) -> List<Text> {
  trip_rows = rows.calibrate(trip.pages_in(file))
  evidence = Evidence { pages: trip.pages_in(file), rows: trip_rows, limits: required }
  lines(trip, evidence, periods.assess(trip_rows, required))
}

test "a report has the model's periods and verdict, and explains each restart" (steps: List<Step>) {
  var voyage = Voyage {}
  for column in 0..2 { voyage.act(:calibrate(column, 0)) }
  for step in steps {
    match step {
      :intact(action) => voyage.act(action)
      :lost(action) => voyage.act(action, is_lost: true)
      :two_cold_hours => for _ in 0..2 { voyage.act(:cold_hour) }
    }
  }

  file = pages.decode_file(voyage.file)
  report = report_of(trips.split(file)[0], file)
  lengths = model_lengths(voyage.chart)

  reported = report.filter(line => line.starts_with("cold from"))
  expect reported.size == lengths.size
  for index, line in reported { expect line.ends_with("({span(1h * lengths[index])})") }
  expect report[report.size - 1].starts_with("QUALIFIES") == lengths.any(hours => hours >= 3)

  expect report.count(line => line == "count restarted:") == max(lengths.size - 1, 0)
  for section in report.join("\n").split_text("count restarted:").list()[1..] {
    given = section.cut_text("\ncold from").0
    expect given.contains("gap of") or given.contains("warm")
  }
}

test "no damaged page lets a failing sample qualify" {
  citrus = Limits { probes: [1, 2, 3], max_temperature: 1.11, duration: 24h * 14, max_gap: 2h }
  for scenario in samples.Scenario.all.filter(scenario => scenario != :cold) {
    intact = samples.file_of([scenario])
    for at in 40..intact.size by 128 {
      var bytes = copy intact
      bytes[at] ^= 0x80
      file = pages.decode_file(bytes)
      report = report_of(trips.split(file)[0], file, citrus)
      expect report[report.size - 1].starts_with("DOES NOT QUALIFY")
    }
  }
}
