// Runs the command that was asked for. With its parts in commands/, this is the only module that
// touches files or the terminal.
part commands/options, commands/loading, commands/saving, commands/terms
part commands/sample, commands/show, commands/check, commands/extract, commands/release

import cli
import error
import io
import system
import ./answer
import ./calibration { Celsius }
import ./limit_values { ProbeList, Span }
import ./listing
import ./logger_files { LoggerFile }
import ./pages
import ./periods { Limits }
import ./reasons { Evidence }
import ./recordings { Downloads, Recording }
import ./releases { Decision }
import ./report
import ./rows
import ./samples { Scenario }
import ./saved_copies
import ./shipments { Container }
import ./trips { Trip }
import ./verdicts { is_extract_of, names_its_container, rows_of, trip_for, verdict_for }

// No file is ever replaced or removed.
claim never uses files except [io.read, io.stat, io.save_new, io.make_folders, io.sync_parent]

const not_qualified_code: u8 = 1
const not_all_released_code: u8 = 1  // A container is waiting or held.
const error_code: u8 = 2

fn run(command: Command) -> u8 {
  // All that's saved is a sample or a chosen or released trip's own bytes, and only where --out or
  // --out-dir says.
  claim before io.save_new(path, saved, _) {
    match command {
      :sample(options) => path == options.out.path()
      :check(file, options) =>
        options.out is some(out) and path == out.path() and was_extracted(saved, file, options.trip)
      :extract(file, options) =>
        path == options.out.path() and was_extracted(saved, file, options.trip)
      :release(list, files, options) =>
        options.out_dir is some(folder) and is_released_trip(path, saved, folder, list, files)
      :trips(_) | :decode(_, _) => false
    }
  }

  claim if succeeds
      and (command is :extract(_, _)
        or (command is :check(_, options) and options.out is not none)) {
    io.save_new returned _
  }

  claim if succeeds
      and command is :release(list, files, options)
      and options.out_dir is some(folder)
      and result != 2 {
    has_every_released_trip(folder, list, files)
  }

  claim before io.make_folders(path, _) {
    command is :release(_, _, options) and options.out_dir is some(folder) and path == folder.path()
  }

  match command {
    :sample(options) => write_sample(options)
    :trips(file) => list_trips(load(file))
    :decode(file, options) => decode(load(file), options)
    :check(file, options) => if not check(load(file), options) { return not_qualified_code }
    :release(list, files, options) => return release(list, files, options)
    :extract(file, options) => extract(load(file), options)
  }

  0
}

fn main() -> u8 {
  claim cli.read<Command> failed _ or any cli.read<Command>(_, _, _, _, _) returned asked {
    match asked {
      // A verdict is never withheld, unless something couldn't be read or written.
      :check(file, options) if result == 2 =>
        io.read failed _ or could_not_write() or had_verdict(file, options, none)

      // `check` exits with 0 only if the named file's bytes qualify, and with 1 only if they don't.
      // Nothing is printed before or after the report.
      :check(file, options) => result <= 1
        and had_verdict(file, options, result == 0)
        and any report.lines(_, _, _) returned lines { was_delivered(lines) }

      // `release` exits with 0 only if every container is released, and with 1 only if one isn't.
      // With --out-dir, either of those means that every released container's trip is there.
      :release(list, files, options) if result != 2 => result <= 1
        and was_answered(list, files, result == 0)
        and if options.out_dir is some(folder) { has_every_released_trip(folder, list, files) }
      else => true
    }
  }

  command = cli.read<Command>("coldcheck", reject_repeats: true) catch e { return cli.report(e) }
  run(command) catch e {
    io.report(error_code, "coldcheck: {system.unquoted_line("{e}")}")
  }
}
