// The `check` command.
part of main

// Prints the report, and returns whether the trip qualifies.
fn check(file: LoggerFile, options: CheckOptions) -> Bool {
  claim never panics

  spec expected = options.verdict_on(file.bytes)
  claim if succeeds { expected == result }
  claim if fails { expected is none or could_not_write() }

  // A refusal prints nothing, and a trip that gets no verdict isn't saved.
  claim if fails { io.printed() == [] or io.write_stdout failed _ }
  claim if expected is none { io.save_new never called }
  claim before io.save_new(path, saved, _) {
    options.out is some(out)
      and path == out.path()
      and is_extract_of(saved, file.bytes, options.trip)
  }

  // A verdict comes with that same trip's whole report, which names its container.
  claim if succeeds {
    trip_for(file.bytes, options.trip) is some(chosen)
      and any report.lines(_, _, _) returned lines {
        was_delivered(lines) and names_its_container(lines, file.bytes, chosen)
      }
  }

  claim before report.lines(shown, evidence, assessment) {
    trip_for(file.bytes, options.trip) == shown
      and evidence.pages == file.pages[shown.first_page..shown.end_page]
      and evidence.rows == rows_of(file.bytes, shown)
      and evidence.limits == options.as_limits()
      and assessment == periods.assess(evidence.rows, evidence.limits)
  }

  limits = Limits {
    probes: options.probes.probes,
    max_temperature: options.max_temp,
    duration: options.duration,
    max_gap: options.max_gap,
  }

  trip = trips.choose(file.trips, options.trip)
  if not trip.is_named() { fail trips.Unnamed { trip } }
  trip_pages = trip.pages_in(file.pages)
  prove trip_for(file.bytes, options.trip) == trip
  rows.check_calibration_numbers(trip_pages)
  trip_rows = rows.calibrate(trip_pages)
  periods.check_order(trip_rows)
  prove rows_of(file.bytes, trip) == trip_rows
  prove options.as_limits() == limits
  assessment = periods.assess(trip_rows, limits)
  prove expected == (assessment.qualifying is not none)

  // This comes first, so that no verdict is printed if the trip can't be saved.
  if options.out is some(out) { io.save_new(out.path(), trip.bytes_in(file.bytes)) }

  evidence = Evidence { pages: trip_pages, rows: trip_rows, limits }
  proof verdicts.title_is_from_its_header(file.bytes, trip)
  deliver(report.lines(trip, evidence, assessment))
  assessment.qualifying is not none
}

// Unlike Console.print, this fails if the output is lost.
fn deliver(lines: [Text]) {
  claim if succeeds { was_delivered(lines) }

  var text = ""
  for line in lines { text.add("{line}\n") }
  io.write_stdout(text)
}
