// The command line. This is the only module that touches files or the terminal.
import cli
import error
import io
import system
import ./listing
import ./pages { Page }
import ./samples { Scenario }
import ./trips { Trip }

// No file is ever replaced or removed.
claim never uses files except [io.read, io.save_new]

const error_code: u8 = 2

// Checks a refrigerated container's logger file for an unbroken cold period.
type Command =
  | sample(SampleOptions)                  // write a sample logger file
  | trips(file: cli.File)                  // list a file's trips
  | decode(file: cli.File, DecodeOptions)  // print a file's events and calibrated temperatures

Command is cli.Cli

data SampleOptions {
  out: cli.File,              // the new file
  scenarios: List<Scenario>,  // write only these trips, and not all five
}

SampleOptions is cli.Cli { scenarios as "--scenario" }

data DecodeOptions {
  trip: u16?,  // print only this trip
}

type LoggerFile { pages: List<Page>, trips: List<Trip> }

fn load(file: cli.File) -> LoggerFile {
  decoded = pages.decode_file(io.read(file.path()))
  found = trips.split(decoded)
  if found.is_empty() {
    fail error.other("this isn't a logger file, or all of it is damaged")
  }

  LoggerFile { pages: decoded, trips: found }
}

fn write_sample(options: SampleOptions) {
  file =
    samples.file_of(if options.scenarios.is_empty() { Scenario.all } else { options.scenarios })
  io.save_new(options.out.path(), file)
}

fn list_trips(file: LoggerFile) {
  for trip in file.trips { Console.print(listing.summary(trip, file.pages)) }
}

fn decode(file: LoggerFile, options: DecodeOptions) {
  chosen: List<Trip> = if options.trip is none {
    file.trips
  } else {
    [trips.choose(file.trips, options.trip)]
  }

  for trip in chosen {
    listing.each_line(trip, file.pages, line => Console.print(line))
  }
}

fn run(command: Command) -> u8 {
  match command {
    :sample(options) => write_sample(options)
    :trips(file) => list_trips(load(file))
    :decode(file, options) => decode(load(file), options)
  }

  0
}

fn main() -> u8 {
  command = cli.read<Command>("coldcheck", reject_repeats: true) catch e { return cli.report(e) }
  run(command) catch e {
    io.report(error_code, "coldcheck: {system.unquoted_line("{e}")}")
  }
}
