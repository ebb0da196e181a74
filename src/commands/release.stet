// The `release` command.
part of main

// Saves the released trips if it's asked to, prints the answer, and returns the exit code.
fn release(list: cli.File, files: [cli.File], options: ReleaseOptions) -> u8 {
  claim never panics
  claim if succeeds and result != 2 { result <= 1 and was_answered(list, files, result == 0) }
  claim if succeeds { (result == 2) == (save_trip failed _) }
  claim if succeeds and result != 2 and options.out_dir is some(folder) {
    has_every_released_trip(folder, list, files)
  }

  claim before save_trip(_, _, _) { io.write_stdout never called }
  claim if fails { io.printed() == [] or io.write_stdout failed _ }
  claim if fails {
    io.read failed _
      or shipments.parse failed _
      or read_downloads failed _
      or io.write_stdout failed _
  }

  Shipment { containers, downloads } = read_shipment(list, files)
  decisions = containers.map(container => releases.decide(container, downloads))
  are_saved = if options.out_dir is some(folder) {
    save_released(folder, containers, decisions)
  } else {
    true
  }

  io.write_stdout(as_typed(answer.lines(containers, decisions)))
  if not are_saved { return error_code }
  if decisions.all(decision => decision.status() == :released) { return 0 }
  not_all_released_code
}

// Joins the lines, and restores any bytes of a file's name that aren't UTF-8.
fn as_typed(lines: [Text]) -> List<u8> { system.raw_name_bytes(lines.join("\n") + "\n") }
