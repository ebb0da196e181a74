import ./fixtures { calibrated, cold, hourly, trip_bytes, voyage }
import ./logger_files { LoggerFile }
import ./packing { Reading }
import ./pages { Header }
import ./periods { Limits }
import ./recordings { Downloads }

fn due_after(days: Int) -> Text {
  schedule = Limits { probes: [1], max_temperature: 0, duration: 24h * days, max_gap: 1h }
  due_time(Count { schedule, from: Moment.epoch() + 1s })
}

test due_after {
  59               => "1970-03-01T00:00:01Z"
  146_097 * 21 - 1 => "10369-12-31T00:00:01Z"
  146_097 * 90     => "37970-01-01T00:00:01Z"
}

test "a file's name can't give a container a second line" {
  found = recordings.in_file("x\nA RELEASE: y", LoggerFile(voyage(1000, "A", 0, [cold])))
  decision = Decision { judged: found[0], standing: :held(:no_rows) }
  expect line("A", decision) == `A HOLD: x\nA RELEASE: y trip 1000, no rows since loading`
  expect line("A", Decision { ..decision, standing: :held(:later_unnamed("z\nB")) })
    == `A HOLD: x\nA RELEASE: y trip 1000, z\nB has a later unnamed trip`
}

// A plain model of the whole answer. It knows what each generated trip holds, and decodes nothing.

// Each hour has a symbol: 1 or 2 for its degrees, W for warmer, or a space for no signal.
table Hour | reading: Reading | symbol: Str {
  freezing | 1000             | "1"
  one      | 1100             | "1"
  two      | 1200             | "2"
  warm     | 1201             | "W"
  silent   | 0                | " "
}

type Few = Int where 0 <= it <= 2
type Start = Int where 0 <= it <= 12, it <= 2 or it == 12  // Most earlier trips are over by 12.
type Title = own | other | blank | lost
type Shape = whole | cut(Few) | then_warm | repeated_calibration
data Leg { file: Few, start: Start, title: Title, spelling: Few, shape: Shape }
data ModelTrip { leg: Leg, number: u16, chart: Text, bytes: List<u8> }
type Legs = List<Leg> where it.size <= 4
type Hours = List<Hour> where it.size <= 12

fn model_trip(leg: Leg, hours: [Hour], place: Int) -> ModelTrip {
  kept: List<Hour> = match leg.shape {
    :whole | :repeated_calibration => hours
    :cut(count) => hours.first_items(count)
    :then_warm => hours + [:warm]
  }

  number = u16(if leg.title == :lost { 2 + place } else { 1 })
  container = match leg.title {
    :own => ["A1", "a1", " A 1 "][leg.spelling]
    :other => ["B1", "a-1", " A 11"][leg.spelling]
    :blank | :lost => " ".repeat(leg.spelling)
  }

  var bytes = trip_bytes(number, [(leg.start, :header(Header { container, cargo: "" }))])
  if leg.title == :lost { bytes = [] }
  bytes += trip_bytes(number, [(leg.start, calibrated(1, 1))])
  for at, hour in kept {
    bytes += trip_bytes(number, [(leg.start + at, hourly([1], [hour.reading]))])
  }

  if leg.shape == :repeated_calibration { bytes += trip_bytes(number, [(0, calibrated(1, 1))]) }

  chart = "-".repeat(leg.start) + kept.map(hour => hour.symbol).join("")
  ModelTrip { leg, number, chart, bytes }
}

fn ModelTrip.has_row_from(self, hour: Int) -> Bool { @chart.size > max(hour, @leg.start) }

fn clock(hour: Int) -> Text { "2027-01-0{2 + hour / 24}T{(hour % 24).zero_pad(2)}:00:00Z" }

// The chart begins at the hour of loading.
fn model_treatment(chart: Str, loaded: Int) -> (Str, Text) {
  if chart.replace("-", "").is_empty() { return ("HOLD", "no rows since loading") }
  for word in ["RELEASE", "WAIT"] {
    for end in 0..chart.size + 4 {
      for (degrees, hours, allowed) in [(2, 4, "12 "), (1, 3, "1 ")] {
        last = if word == "WAIT" { chart.size - 1 } else { end }
        if last >= chart.size { continue }
        for first in 0..=min(last, end - hours) {
          stretch = chart[first..last + 1]
          if stretch.trim() != stretch or stretch.contains("  ") { continue }
          if not stretch.bytes.all(symbol => allowed.bytes.has(symbol)) { continue }
          ending = "{if word == "WAIT" { "due" } else { "completed" }} {clock(loaded + end)}"
          return (word, "{degrees}.00 C for {hours}h, cold from {clock(loaded + first)}, {ending}")
        }
      }
    }
  }

  ("HOLD", "no schedule is met or running")
}

fn model_line(trips: [ModelTrip], loaded: Int) -> Text {
  latest = trips.filter(trip => trip.leg.title == :own).map(trip => trip.leg.start).max()
    else return "A1 HOLD: no trip found"
  var copies = List<ModelTrip>(), is_followed = false
  for at, trip in trips {
    if trip.leg.title != :own or trip.leg.start != latest { continue }
    copies.push(trip)
    if trips.get(at + 1) is some(next)
        and next.leg.file == trip.leg.file
        and next.leg.title is :blank | :lost {
      is_followed = true
    }
  }

  copies.sort_by(trip => -trip.bytes.size)
  used = copies[0]
  earlier = trips.filter(trip => trip.leg.title == :own and trip.leg.start < latest)
  unnamed = trips.filter(trip => trip.leg.title is :blank | :lost and trip.leg.start > latest)
  (word, rest): (Str, Text) = if copies.any(trip => used.bytes[..trip.bytes.size] != trip.bytes) {
    ("HOLD", "another copy differs")
  } else if is_followed {
    ("HOLD", "followed by an unnamed trip")
  } else if used.leg.shape == :repeated_calibration {
    ("HOLD", "can't be trusted")
  } else if earlier.any(trip => trip.has_row_from(max(latest + 1, loaded))) {
    ("HOLD", "another trip overlaps")
  } else if unnamed.first_where(trip => not used.has_row_from(trip.leg.start)) is some(later) {
    ("HOLD", "{later.leg.file} has a later unnamed trip")
  } else {
    model_treatment(used.chart[min(loaded, used.chart.size)..], loaded)
  }

  "A1 {word}: {used.leg.file} trip {used.number}, {rest}"
}

fn expect_the_models_line(legs: [Leg], hours: [Hour], loaded: Int) {
  trips = List
    .filled_by(legs.size, at => model_trip(legs[at], hours, at))
    .sorted_by(trip => trip.leg.file)
  files = [0, 1, 2].map(file => {
    bytes = trips.filter(trip => trip.leg.file == file).flat_map(trip => trip.bytes)
    recordings.in_file("{file}", LoggerFile(bytes))
  })

  containers =
    shipments.parse("schedule t 1 2 4h 2h\nschedule t 1 1 3h 2h\ncontainer A1 t {clock(loaded)}")
  decision = releases.decide(containers[0], Downloads(files[0] + files[1] + files[2]))
  expect line("A1", decision) == model_line(trips, loaded)

  reordered = releases.decide(containers[0], Downloads(files[2] + files[1] + files[0]))
  expect reordered.status() == decision.status()
}

test "any files get the model's line" (legs: Legs, hours: Hours, loaded: Few) {
  expect_the_models_line(legs, hours, loaded)
}

test "so does every six-hour trip" {
  for code in 0..4.pow(6) {
    hours = List.filled_by(6, at => Hour.all[1 + code / 4.pow(at) % 4])
    expect_the_models_line(
      [Leg { file: 0, start: 0, title: :own, spelling: 0, shape: :whole }],
      [Hour.one] + hours,
      1,
    )
  }
}
