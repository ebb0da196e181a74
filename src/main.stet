// The command line. This is the only module that touches files or the terminal.
import cli
import io
import system
import ./samples { Scenario }

// No file is ever replaced or removed.
claim never uses files except [io.read, io.save_new]

const error_code: u8 = 2

// Checks a refrigerated container's logger file for an unbroken cold period.
type Command =
  | sample(SampleOptions)  // write a sample logger file

Command is cli.Cli

data SampleOptions {
  out: cli.File,              // the new file
  scenarios: List<Scenario>,  // write only these trips, and not all five
}

SampleOptions is cli.Cli { scenarios as "--scenario" }

fn write_sample(options: SampleOptions) {
  file =
    samples.file_of(if options.scenarios.is_empty() { Scenario.all } else { options.scenarios })
  io.save_new(options.out.path(), file)
}

fn run(command: Command) -> u8 {
  match command {
    :sample(options) => write_sample(options)
  }

  0
}

fn main() -> u8 {
  command = cli.read<Command>("coldcheck", reject_repeats: true) catch e { return cli.report(e) }
  run(command) catch e {
    io.report(error_code, "coldcheck: {system.unquoted_line("{e}")}")
  }
}
