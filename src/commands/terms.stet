// The terms in which the commands' claims say what was read, printed and saved. None is ever run.
part of main

// What `check` was asked.

spec fn CheckOptions.verdict_on(self, file: [u8]) -> Bool? {
  verdict_for(file, @trip, @as_limits())
}

spec fn CheckOptions.as_limits(self) -> Limits {
  Limits {
    probes: @probes.probes,
    max_temperature: @max_temp,
    duration: @duration,
    max_gap: @max_gap,
  }
}

// What was read.

spec fn was_read(file: cli.File, contents: [u8]) -> Bool {
  any io.read(path, _) returned bytes { path == file.path() and bytes == contents }
}

spec fn had_no_trip(file: cli.File) -> Bool {
  any io.read(path, _) returned bytes {
    path == file.path() and trips.split(pages.decode_file(bytes)).is_empty()
  }
}

spec fn had_verdict(file: cli.File, options: CheckOptions, verdict: Bool?) -> Bool {
  any io.read(path, _) returned bytes {
    path == file.path() and options.verdict_on(bytes) == verdict
  }
}

spec fn has_recordings_of(found: [Recording], file: cli.File) -> Bool {
  any io.read(path, _) returned bytes {
    expected = recordings.in_file(file.text(), LoggerFile(bytes))
    path == file.path()
      and not expected.is_empty()
      and every recording in expected { found.has(recording) }
  }
}

spec fn is_from(recording: Recording, file: cli.File) -> Bool {
  any io.read(path, _) returned bytes {
    path == file.path() and recordings.in_file(file.text(), LoggerFile(bytes)).has(recording)
  }
}

// What was printed.

// Whether just these bytes reached standard output. What's only been buffered may yet be lost.
spec fn was_printed(output: [u8]) -> Bool {
  io.printed() == output and Console.print never called and Stdout.write never called
}

spec fn was_delivered(lines: [Text]) -> Bool { was_printed(text_of(lines)) }
spec fn text_of(lines: [Text]) -> [u8] { lines.flat_map(line => "{line}\n".bytes) }

// Whether just the answer for this list and these files reached standard output.
spec fn was_answered(list: cli.File, files: [cli.File], are_all_released: Bool) -> Bool {
  last read_shipment(list, files) returned shipment
    and any answer.lines(shown, decisions) returned lines {
      shown == shipment.containers
        and decisions
          == shipment.containers.map(container => releases.decide(container, shipment.downloads))
        and are_all_released == decisions.all(decision => decision.standing is :released(_))
        and was_printed(as_typed(lines))
    }
}

spec fn could_not_write() -> Bool { io.save_new failed _ or io.write_stdout failed _ }

// What was saved.

// Whether these are the chosen trip's bytes, as they were read from the file.
spec fn was_extracted(saved: [u8], file: cli.File, trip: u16?) -> Bool {
  any io.read(path, _) returned bytes { path == file.path() and is_extract_of(saved, bytes, trip) }
}

spec fn is_plain_name(name: Str) -> Bool {
  every byte in name.bytes {
    byte.is_letter() or byte.is_digit() or byte == '-' or byte == '_'
  }
}

spec fn is_path_for(path: Path, folder: cli.File, name: Str) -> Bool {
  opaque

  is_plain_name(name) and path == path_for(folder, name)
}

// Whether just these bytes were saved under the container's name, or enough was found there.
spec fn has_trip(folder: cli.File, container: Container, bytes: [u8]) -> Bool {
  (any io.save_new(path, saved, _) returned _ {
    is_path_for(path, folder, container.name) and saved == bytes
  })
    or any io.read(path, _) returned found {
      is_path_for(path, folder, container.name)
        and saved_copies.is_enough_of(found, bytes, container)
    }
}

spec fn has_if_released(folder: cli.File, container: Container, decision: Decision) -> Bool {
  if decision.standing is :released(_) {
    decision.judged is some(judged) and has_trip(folder, container, judged.bytes.value)
  }
}

spec fn has_every_released_trip(folder: cli.File, list: cli.File, files: [cli.File]) -> Bool {
  last read_shipment(list, files) returned shipment and every container in shipment.containers {
    has_if_released(folder, container, releases.decide(container, shipment.downloads))
  }
}

// Whether this is a released container's path, and the copy of its trip that was judged.
spec fn is_released_trip(
  path: Path,
  bytes: [u8],
  folder: cli.File,
  list: cli.File,
  files: [cli.File],
) -> Bool {
  last read_shipment(list, files) returned shipment and any container in shipment.containers {
    decision = releases.decide(container, shipment.downloads)
    is_path_for(path, folder, container.name)
      and decision.standing is :released(_)
      and decision.judged is some(judged)
      and judged.bytes.value == bytes
  }
}
