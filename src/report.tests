// These tests take generated voyages from bytes to a report, and compare that with a plain model.
import ./calibration { Calibration }
import ./packing { Reading }
import ./pages { Block, Body, Header, Record }
import ./rows
import ./samples

const limits = Limits { probes: [1, 2], max_temperature: 1, duration: 3h, max_gap: 2h }
const lemons = Header { container: "A", cargo: "lemons" }

type Column = Int where 0 <= it <= 1
type Offset = Int where -1 <= it <= 1

table Level | reading: Reading {
  cold      | 1000
  at_limit  | 1100
  just_over | 1101
  silent    | 0
  off_scale | 4095
}

type Action = cold_hour | hour(Level, Level) | outage | calibrate(Column, Offset) | replace(Column)
type Step = intact(Action) | lost(Action) | two_cold_hours

// The model knows what really happened, and needs no calibration numbers. Its chart has a symbol
// for each hour: c for cold, W for warm or uncalibrated, and a space for unknown.
type Voyage {
  file: List<u8> = pages.encode(Record { trip: 1, unix_seconds: 0, body: :header(lemons) }),
  numbers: [u16; 8] = [0; 8],
  known_offsets: [Int?; 2] = [none; 2],
  chart: Text = "",
}

fn Voyage.write(edit self, body: Body, is_lost: Bool) {
  @file += pages.encode(Record { trip: 1, unix_seconds: u32(@chart.size * 3600), body })
  if is_lost { @file[@file.size - 98] ^= 0x10 }
}

fn Voyage.act(edit self, action: Action, is_lost: Bool = false) {
  match action {
    :cold_hour => @record([:cold, :cold], is_lost)
    :hour(first, second) => @record([first, second], is_lost)
    :outage => {
      @write(:power_cut, is_lost)
      @chart.add(" ")
    }
    :calibrate(column, offset) => {
      number = u16(@file.size / 128 + 1)
      correction = Calibration { number, gain: 10_000, offset_hundredths: i16(offset) }
      @write(:calibration(column + 1, correction), is_lost)
      @numbers[column] = number
      @known_offsets[column] = if is_lost { none } else { offset }
    }
    :replace(column) => {
      @write(:probe_replaced(column + 1), is_lost)
      @numbers[column] = 0
      @known_offsets[column] = none
    }
  }
}

fn Voyage.record(edit self, levels: [Level], is_lost: Bool) {
  readings = levels.map(level => level.reading)
  block = Block { interval_seconds: 3600, probe_count: 2, calibration_numbers: @numbers, readings }
  @write(:block(block), is_lost)

  both = symbol(levels[0], @known_offsets[0]) + symbol(levels[1], @known_offsets[1])
  @chart.add(
    if is_lost { " " } else if both.contains("W") { "W" } else if both == "cc" { "c" } else { " " }
  )
}

fn symbol(level: Level, known_offset: Int?) -> Str {
  if level == :off_scale { return "W" }
  if level == :silent { return " " }
  offset = known_offset else return "W"
  if level.reading + offset > 1100 { "W" } else { "c" }
}

// The hours that each cold period lasts.
fn model_lengths(chart: Str) -> List<Int> {
  broken = chart.replace("  ", "W")
  broken.split('W').filter(part => not part.is_blank()).map(part => part.trim().size - 1)
}

fn clock(hour: Int) -> Text { timestamp(Moment.epoch() + 1h * hour) }

// The lines that give each cold period's times and its longest gap, and then the verdict.
fn model_lines(chart: Str) -> List<Text> {
  var expected = List<Text>(), first_to_qualify: Text? = none, hour = 0
  for part in chart.replace("  ", "WW").split('W') {
    cold = part.trim()
    from = hour + part.size - part.trim_start().size
    hour += part.size + 1
    if cold.is_empty() { continue }

    hours = cold.size - 1
    line = "cold from {clock(from)} to {clock(from + hours)} ({span(1h * hours)})"
    expected.push(line)
    gap = if cold.has(' ') { 2 } else { 1 }
    if hours > 0 { expected.push("  longest gap between cold readings: {gap}h") }
    if hours >= 3 and first_to_qualify is none { first_to_qualify = line }
  }

  if first_to_qualify is some(line) { return expected + ["QUALIFIES: {line}"] }
  why = match model_lengths(chart).max() {
    some(hours) => "the longest cold period is {span(1h * hours)}, which is {3 - hours}h short"
    none => "no reading shows every required probe cold"
  }

  expected + ["DOES NOT QUALIFY: {why}"]
}

fn report_of(trip: Trip, file: [pages.Page], required: Limits = limits) -> List<Text> {
  trip_rows = rows.calibrate(trip.pages_in(file))
  evidence = Evidence { pages: trip.pages_in(file), rows: trip_rows, limits: required }
  lines(trip, evidence, periods.assess(trip_rows, required))
}

test "a report has the model's periods and verdict, and explains each restart" (steps: List<Step>) {
  var voyage = Voyage {}
  for column in 0..2 { voyage.act(:calibrate(column, 0)) }
  for step in steps {
    match step {
      :intact(action) => voyage.act(action)
      :lost(action) => voyage.act(action, is_lost: true)
      :two_cold_hours => for _ in 0..2 { voyage.act(:cold_hour) }
    }
  }

  file = pages.decode_file(voyage.file)
  report = report_of(trips.split(file)[0], file)
  expected = model_lines(voyage.chart)
  expect report.filter(line => line.contains("cold")) == expected
  expect report.last() == expected.last()

  period_count = model_lengths(voyage.chart).size
  expect report.count(line => line == "count restarted:") == max(period_count - 1, 0)
  for section in report.join("\n").split_text("count restarted:").list()[1..] {
    given = section.cut_text("\ncold from").0
    expect given.contains("gap of") or given.contains("warm") or given.contains("no calibration")
  }
}

test "no damaged page lets a failing sample qualify" {
  citrus = Limits { probes: [1, 2, 3], max_temperature: 1.11, duration: 24h * 14, max_gap: 2h }
  for scenario in samples.Scenario.all.filter(scenario => scenario != :cold) {
    intact = samples.file_of([scenario])
    for at in 40..intact.size by 128 {
      var bytes = copy intact
      bytes[at] ^= 0x80
      file = pages.decode_file(bytes)
      report = report_of(trips.split(file)[0], file, citrus)
      expect report[report.size - 1].starts_with("DOES NOT QUALIFY")
    }
  }
}

fn story_of(voyage: Voyage, required: Limits = limits) -> Text {
  file = pages.decode_file(voyage.file)
  report_of(trips.split(file)[0], file, required).join("\n").replace("1970-01-01T", "")
}

test "a trip qualifies, and its events and later warming are still told" {
  var voyage = Voyage {}
  for column in 0..2 { voyage.act(:calibrate(column, 0)) }
  for action in [Action.cold_hour, :outage, :replace(1), :calibrate(1, 0), :cold_hour, :cold_hour] {
    voyage.act(action)
  }

  voyage.act(:hour(:off_scale, :silent))
  for _ in 0..2 { voyage.act(:cold_hour, is_lost: true) }
  expect story_of(voyage) == """
    trip 1: container A, lemons
    required: probes 1, 2 at or below 1.00 C for 3h, with no gap over 2h

    cold from 00:00:00Z to 03:00:00Z (3h)
      longest gap between cold readings: 2h
      meanwhile, the power was cut at 01:00:00Z
      meanwhile, probe 2 was replaced at 02:00:00Z
    count stopped:
      probe 1 was warmer than its scale at 04:00:00Z
      probe 2 gave no signal at 04:00:00Z
      the power was cut at 01:00:00Z
      pages 11 to 12 are damaged

    QUALIFIES: cold from 00:00:00Z to 03:00:00Z (3h)
    """
}

test "a count that never began has its reasons too" {
  var voyage = Voyage {}
  voyage.act(:cold_hour)
  expect story_of(voyage, Limits { ..limits, probes: [3, 1] }).lines()[3..] == [
    "count never began:",
    "  probe 3 wasn't fitted at 00:00:00Z",
    "  probe 1 had no calibration at 00:00:00Z",
    "",
    "DOES NOT QUALIFY: no reading shows every required probe cold",
  ]
}

test "a short gap forgives a silent probe, but not one that's above its scale" {
  level = each(Level.silent, :off_scale)
  var voyage = Voyage {}
  for column in 0..2 { voyage.act(:calibrate(column, 0)) }
  for action in [Action.cold_hour, :hour(:cold, level), :cold_hour, :cold_hour] {
    voyage.act(action)
  }

  expect story_of(voyage).contains("QUALIFIES") == (level == :silent)
}

test "an uncalibrated reading after a completed period is told, and doesn't undo it" {
  var voyage = Voyage {}
  for column in 0..2 { voyage.act(:calibrate(column, 0)) }
  for _ in 0..4 { voyage.act(:cold_hour) }
  voyage.act(:calibrate(1, 0), is_lost: true)
  voyage.act(:cold_hour)
  expect story_of(voyage).lines()[5..] == [
    "count stopped:",
    "  probe 2 had no calibration at 04:00:00Z",
    "  page 8 is damaged",
    "",
    "QUALIFIES: cold from 00:00:00Z to 03:00:00Z (3h)",
  ]
}
