// The command line. This is the only module that touches files or the terminal.
import cli
import error
import io
import system
import ./calibration { Celsius }
import ./listing
import ./pages { Page }
import ./periods { Limits }
import ./reasons { Evidence }
import ./recordings { Downloads, Recording }
import ./releases { Decision }
import ./report
import ./rows
import ./samples { Scenario }
import ./trips { Trip }
import ./verdicts { is_extract_of, names_its_container, rows_of, trip_for, verdict_for }
import ./limit_values { ProbeList, Span }
import ./shipments { Container }
import ./answer

// No file is ever replaced or removed.
claim never uses files except [io.read, io.stat, io.save_new, io.make_folders, io.sync_parent]

const not_qualified_code: u8 = 1
const error_code: u8 = 2
const no_intact_page: LogLine = "this isn't a logger file, or all of it is damaged"
const name_characters = ascii_set_where(c => c is 'A'..='Z' | 'a'..='z' | '0'..='9' | '-' | '_')

// Checks a refrigerated container's logger file for an unbroken cold period.
type Command =
  | sample(SampleOptions)                  // write a sample logger file
  | trips(file: cli.File)                  // list a file's trips
  | decode(file: cli.File, DecodeOptions)  // print a file's events and calibrated temperatures
  | check(file: cli.File, CheckOptions)    // look for the cold period that a shipment requires
  // say which of a shipment's containers can be released
  | release(list: cli.File, files: Files, ReleaseOptions)
  | extract(file: cli.File, ExtractOptions)  // copy one trip into its own file

Command is cli.Cli

type Files = List<cli.File> where it.size > 0

data SampleOptions {
  out: cli.File,              // the new file
  scenarios: List<Scenario>,  // write only these trips, and not all five
}

SampleOptions is cli.Cli { scenarios as "--scenario" }

data DecodeOptions {
  trip: u16?,  // print only this trip
}

data CheckOptions {
  trip: u16?,         // the trip to check, if the file has several
  probes: ProbeList,  // the probes that have to stay cold, such as 1,2,3
  max_temp: Celsius,  // the highest temperature allowed, such as 1.11
  duration: Span,     // how long the cold period has to last, such as 14d
  // the longest time allowed from one cold reading to the next, such as 2h
  max_gap: Span,
  out: cli.File?,  // also extract the trip into this new file, whether or not it qualifies
} where max_gap < duration, "the gap must be shorter than the duration"

CheckOptions is cli.Cli { probes as "--probes LIST", max_temp as "--max-temp CELSIUS" }

spec fn CheckOptions.verdict_on(self, file: [u8]) -> Bool? {
  verdict_for(file, @trip, @as_limits())
}

spec fn CheckOptions.as_limits(self) -> Limits {
  Limits {
    probes: @probes.probes,
    max_temperature: @max_temp,
    duration: @duration,
    max_gap: @max_gap,
  }
}

data ReleaseOptions {
  out_dir: cli.File?,  // also save each released container's trip, as DIR/NAME.fcl
}

ReleaseOptions is cli.Cli { out_dir as "--out-dir DIR" }

data ExtractOptions {
  trip: u16?,     // the trip to copy, if the file has several
  out: cli.File,  // the new file
}

type LoggerFile { bytes: List<u8>, pages: List<Page>, trips: List<Trip> }
  claim @pages == pages.decode_file(@bytes) and @trips == trips.split(@pages)

fn load(file: cli.File) -> LoggerFile {
  claim never panics
  claim if succeeds {
    any io.read(path, _) returned read_bytes { path == file.path() and read_bytes == result.bytes }
  }

  claim if fails {
    io.read failed _ or any io.read(path, _) returned read_bytes {
      path == file.path() and trips.split(pages.decode_file(read_bytes)).is_empty()
    }
  }

  bytes = io.read(file.path())
  decoded = pages.decode_file(bytes)
  found = trips.split(decoded)
  if found.is_empty() { fail error.other(no_intact_page) }

  LoggerFile { bytes, pages: decoded, trips: found }
}

fn write_sample(options: SampleOptions) {
  file =
    samples.file_of(if options.scenarios.is_empty() { Scenario.all } else { options.scenarios })
  io.save_new(options.out.path(), file)
}

fn list_trips(file: LoggerFile) {
  claim never panics

  for trip in file.trips { Console.print(listing.summary(trip, file.pages)) }
}

fn decode(file: LoggerFile, options: DecodeOptions) {
  claim never panics

  chosen: List<Trip> = if options.trip is none {
    file.trips
  } else {
    [trips.choose(file.trips, options.trip)]
  }

  for trip in chosen {
    listing.each_line(trip, file.pages, line => Console.print(line))
  }
}

// Prints the report, and returns whether the trip qualifies.
fn check(file: LoggerFile, options: CheckOptions) -> Bool {
  claim never panics

  spec expected = options.verdict_on(file.bytes)
  claim if succeeds { expected == result }
  claim if fails { expected is none or could_not_write() }

  // A refusal prints nothing, and a trip that gets no verdict isn't saved.
  claim if fails { io.printed() == [] or io.write_stdout failed _ }
  claim if expected is none { io.save_new never called }
  claim before io.save_new(path, saved, _) {
    options.out is some(out)
      and path == out.path()
      and is_extract_of(saved, file.bytes, options.trip)
  }

  // A verdict comes with that same trip's whole report, which names its container.
  claim if succeeds {
    trip_for(file.bytes, options.trip) is some(chosen)
      and any report.lines(_, _, _) returned lines {
        was_delivered(lines) and names_its_container(lines, file.bytes, chosen)
      }
  }

  claim before report.lines(shown, evidence, assessment) {
    trip_for(file.bytes, options.trip) == shown
      and evidence.pages == file.pages[shown.first_page..shown.end_page]
      and evidence.rows == rows_of(file.bytes, shown)
      and evidence.limits == options.as_limits()
      and assessment == periods.assess(evidence.rows, evidence.limits)
  }

  limits = Limits {
    probes: options.probes.probes,
    max_temperature: options.max_temp,
    duration: options.duration,
    max_gap: options.max_gap,
  }

  trip = trips.choose(file.trips, options.trip)
  if not trip.is_named() { fail trips.Unnamed { trip } }
  trip_pages = trip.pages_in(file.pages)
  prove trip_for(file.bytes, options.trip) == trip
  rows.check_calibration_numbers(trip_pages)
  trip_rows = rows.calibrate(trip_pages)
  prove rows_of(file.bytes, trip) == trip_rows
  prove options.as_limits() == limits
  assessment = periods.assess(trip_rows, limits)
  prove expected == (assessment.qualifying is not none)

  // This comes first, so that no verdict is printed if the trip can't be saved.
  if options.out is some(out) { io.save_new(out.path(), trip.bytes_in(file.bytes)) }

  evidence = Evidence { pages: trip_pages, rows: trip_rows, limits }
  proof verdicts.title_is_from_its_header(file.bytes, trip)
  deliver(report.lines(trip, evidence, assessment))
  assessment.qualifying is not none
}

spec fn could_not_write() -> Bool { io.save_new failed _ or io.write_stdout failed _ }

// Unlike Console.print, this fails if the output is lost.
fn deliver(lines: [Text]) {
  claim if succeeds { was_delivered(lines) }

  var text = ""
  for line in lines { text.add("{line}\n") }
  io.write_stdout(text)
}

// Whether just these lines reached standard output. What's only been buffered may yet be lost.
spec fn was_delivered(lines: [Text]) -> Bool {
  io.printed() == text_of(lines) and Console.print never called and Stdout.write never called
}

spec fn text_of(lines: [Text]) -> [u8] { lines.flat_map(line => "{line}\n".bytes) }

fn extract(file: LoggerFile, options: ExtractOptions) {
  claim never panics
  claim if fails {
    trip_for(file.bytes, options.trip) is none or io.save_new failed _
  }

  trip = trips.choose(file.trips, options.trip)
  io.save_new(options.out.path(), trip.bytes_in(file.bytes))
}

// Saves the released trips if it's asked to, prints the answer, and returns the exit code.
fn release(list: cli.File, files: [cli.File], options: ReleaseOptions) -> u8 {
  claim never panics
  claim if succeeds and result != 2 { result <= 1 and was_answered(list, files, result == 0) }
  claim if succeeds { (result == 2) == (save_trip failed _) }
  claim if succeeds and result != 2 and options.out_dir is some(folder) {
    has_every_released_trip(folder, list, files)
  }

  claim before save_trip(_, _, _) { io.write_stdout never called }
  claim if fails { io.printed() == [] or io.write_stdout failed _ }
  claim if fails {
    io.read failed _
      or shipments.parse failed _
      or read_recordings failed _
      or io.write_stdout failed _
  }

  containers = shipments.parse(io.read(list.path()))
  given = read_recordings(files)
  decisions = containers.map(container => releases.decide(container, given))
  are_saved = if options.out_dir is some(folder) {
    save_released(folder, containers, decisions)
  } else {
    true
  }

  io.write_stdout(as_typed(answer.lines(containers, decisions)))
  if not are_saved { return error_code }
  if decisions.all(decision => releases.status_of(decision) == :released) { return 0 }
  not_qualified_code
}

// Whether just the answer for this list and these files reached standard output.
spec fn was_answered(list: cli.File, files: [cli.File], are_all_released: Bool) -> Bool {
  any shipments.parse(listed) returned containers {
    was_read(list, listed) and any read_recordings(from) returned given {
      identical(from, files) and any answer.lines(shown, decisions) returned lines {
        shown == containers
          and decisions == containers.map(container => releases.decide(container, given))
          and are_all_released
            == decisions.all(decision => decision?.standing is some(:released(_)))
          and io.printed() == as_typed(lines)
          and Console.print never called
          and Stdout.write never called
      }
    }
  }
}

spec fn was_read(file: cli.File, contents: [u8]) -> Bool {
  any io.read(path, _) returned bytes { path == file.path() and bytes == contents }
}

fn read_recordings(files: [cli.File]) -> Downloads {
  // No file is passed over, since it might hold a newer trip, and no trip comes from elsewhere.
  claim if succeeds {
    every file in files { has_trips_of(result.trips, file) }
  }

  claim if succeeds {
    every recording in result.trips {
      any file in files { is_from(recording, file) }
    }
  }

  claim if fails {
    io.read failed _ or any recordings.in_file(_, _) returned found { found.is_empty() }
  }

  var given = List<Recording>()
  for at, file in files {
    invariant every done in files[..at] { has_trips_of(given, done) }

    found = recordings.in_file(file.text(), io.read(file.path()))
    if found.is_empty() { fail error.other("{file}: {no_intact_page}") }
    given.append(found)
  }

  Downloads(given)
}

spec fn has_trips_of(given: [Recording], file: cli.File) -> Bool {
  any io.read(path, _) returned bytes {
    found = recordings.in_file(file.text(), bytes)
    path == file.path()
      and not found.is_empty()
      and every recording in found { given.has(recording) }
  }
}

spec fn is_from(recording: Recording, file: cli.File) -> Bool {
  any io.read(path, _) returned bytes {
    path == file.path() and recordings.in_file(file.text(), bytes).has(recording)
  }
}

// Returns false if a trip couldn't be saved, having said why and gone on to the others.
fn save_released(folder: cli.File, containers: [Container], decisions: [Decision?]) -> Bool {
  proved require decisions.size == containers.size
  claim result == (save_trip never failed)
  claim if result {
    every at, container in containers { has_if_released(folder, container, decisions[at]) }
  }

  var are_saved = true
  for at, container in containers {
    if decisions[at] is some(decision) and decision.standing is :released(_) {
      save_trip(folder, container, decision.bytes.value) catch e {
        reason = "{container.name}'s trip can't be saved: {e}"
        Log.line("coldcheck: {system.unquoted_line(reason)}")
        are_saved = false
      }
    }
  }

  are_saved
}

fn save_trip(folder: cli.File, container: Container, bytes: [u8]) {
  claim if succeeds { has_trip(folder, container, bytes) }
  claim if fails {
    not is_plain_name(container.name) or io.make_folders failed _ or io.save_new failed _
  }

  if not container.name.bytes.all(byte => name_characters.has(byte)) {
    fail error.other("its name may have only ASCII letters, digits, - and _")
  }

  path = path_for(folder, container.name)
  prove is_path_for(path, folder, container.name)
  io.make_folders(folder.path())
  io.save_new(path, bytes) catch io.Error { reason: :exists, .. } {
    if not already_holds(path, bytes, container) {
      fail error.other("{path} already exists and differs, and no file is ever overwritten")
    }

    // The run that saved it may have been killed before its name was safely on the disk.
    io.sync_parent(path)
  }
}

fn path_for(folder: cli.File, name: Str) -> Path { "{folder.path()}/{name}.fcl" }

fn already_holds(path: Path, bytes: [u8], container: Container) -> Bool {
  // Look first, since reading a pipe could wait forever, and a huge file could fill memory.
  found = io.stat(path) else return false
  found.kind == :file
    and found.size <= bytes.size
    and releases.can_stand_for(io.read(path), bytes, container)
}

spec fn is_plain_name(name: Str) -> Bool {
  every byte in name.bytes {
    byte.is_letter() or byte.is_digit() or byte == '-' or byte == '_'
  }
}

spec fn is_path_for(path: Path, folder: cli.File, name: Str) -> Bool {
  opaque

  is_plain_name(name) and path == path_for(folder, name)
}

// Whether just these bytes were saved under the container's name, or enough was found there.
spec fn has_trip(folder: cli.File, container: Container, bytes: [u8]) -> Bool {
  (any io.save_new(path, saved, _) returned _ {
    is_path_for(path, folder, container.name) and saved == bytes
  })
    or any io.read(path, _) returned found {
      is_path_for(path, folder, container.name) and releases.is_enough_of(found, bytes, container)
    }
}

spec fn has_if_released(folder: cli.File, container: Container, decision: Decision?) -> Bool {
  if decision is some(made) and made.standing is :released(_) {
    has_trip(folder, container, made.bytes.value)
  }
}

spec fn has_every_released_trip(folder: cli.File, list: cli.File, files: [cli.File]) -> Bool {
  any shipments.parse(listed) returned containers {
    was_read(list, listed) and any read_recordings(from) returned given {
      identical(from, files) and every container in containers {
        has_if_released(folder, container, releases.decide(container, given))
      }
    }
  }
}

// Whether this is a released container's path, and the copy of its trip that was judged.
spec fn is_released_trip(
  path: Path,
  bytes: [u8],
  folder: cli.File,
  list: cli.File,
  files: [cli.File],
) -> Bool {
  any shipments.parse(listed) returned containers {
    was_read(list, listed) and any read_recordings(from) returned given {
      identical(from, files) and any container in containers {
        is_path_for(path, folder, container.name)
          and releases.decide(container, given) is some(decision)
          and decision.standing is :released(_)
          and decision.bytes.value == bytes
      }
    }
  }
}

// Joins the lines, and restores any bytes of a file's name that aren't UTF-8.
fn as_typed(lines: [Text]) -> List<u8> { system.raw_name_bytes(lines.join("\n") + "\n") }

fn run(command: Command) -> u8 {
  // All that's saved is a sample or a chosen or released trip's own bytes, and only where --out or
  // --out-dir says.
  claim before io.save_new(path, saved, _) {
    match command {
      :sample(options) => path == options.out.path()
      :check(file, options) =>
        options.out is some(out) and path == out.path() and was_read_from(file, options.trip, saved)
      :extract(file, options) =>
        path == options.out.path() and was_read_from(file, options.trip, saved)
      :release(list, files, options) =>
        options.out_dir is some(folder) and is_released_trip(path, saved, folder, list, files)
      :trips(_) | :decode(_, _) => false
    }
  }

  claim if succeeds
      and (command is :extract(_, _)
        or (command is :check(_, options) and options.out is not none)) {
    io.save_new returned _
  }

  claim if succeeds
      and command is :release(list, files, options)
      and options.out_dir is some(folder)
      and result != 2 {
    has_every_released_trip(folder, list, files)
  }

  claim before io.make_folders(path, _) {
    command is :release(_, _, options) and options.out_dir is some(folder) and path == folder.path()
  }

  match command {
    :sample(options) => write_sample(options)
    :trips(file) => list_trips(load(file))
    :decode(file, options) => decode(load(file), options)
    :check(file, options) => if not check(load(file), options) { return not_qualified_code }
    :release(list, files, options) => return release(list, files, options)
    :extract(file, options) => extract(load(file), options)
  }

  0
}

spec fn was_read_from(file: cli.File, trip: u16?, saved: [u8]) -> Bool {
  any io.read(path, _) returned bytes { path == file.path() and is_extract_of(saved, bytes, trip) }
}

fn main() -> u8 {
  // `check` exits with 0 only if the named file's bytes qualify, and with 1 only if they don't.
  claim cli.read<Command> failed _ or any cli.read<Command>(_, _, _, _, _) returned asked {
    if asked is :check(file, options) and result != 2 {
      result <= 1 and any io.read(path, _) returned bytes {
        path == file.path() and options.verdict_on(bytes) == (result == 0)
      }
    }
  }

  // Nothing is printed before or after a verdict's report.
  claim cli.read<Command> failed _ or any cli.read<Command>(_, _, _, _, _) returned asked {
    if asked is :check(_, _) and result != 2 {
      any report.lines(_, _, _) returned lines { was_delivered(lines) }
    }
  }

  // A verdict is never withheld, unless something couldn't be read or written.
  claim cli.read<Command> failed _ or any cli.read<Command>(_, _, _, _, _) returned asked {
    if asked is :check(file, options) and result == 2 {
      io.read failed _ or could_not_write() or any io.read(path, _) returned bytes {
        path == file.path() and options.verdict_on(bytes) is none
      }
    }
  }

  // `release` exits with 0 only if every container is released, and with 1 only if one isn't.
  claim cli.read<Command> failed _ or any cli.read<Command>(_, _, _, _, _) returned asked {
    if asked is :release(list, files, _) and result != 2 {
      result <= 1 and was_answered(list, files, result == 0)
    }
  }

  // With --out-dir, either of those means that every released container's trip is there.
  claim cli.read<Command> failed _ or any cli.read<Command>(_, _, _, _, _) returned asked {
    if asked is :release(list, files, options) and options.out_dir is some(folder) and result != 2 {
      has_every_released_trip(folder, list, files)
    }
  }

  command = cli.read<Command>("coldcheck", reject_repeats: true) catch e { return cli.report(e) }
  run(command) catch e {
    io.report(error_code, "coldcheck: {system.unquoted_line("{e}")}")
  }
}
