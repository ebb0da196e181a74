// Reads the files that the command line names.
part of main

data NoIntactPage {}

NoIntactPage is Shown {
  fn text(self) -> LogLine { "this isn't a logger file, or all of it is damaged" }
}

fn load(file: cli.File) -> LoggerFile {
  claim never panics
  claim if succeeds { was_read(file, result.bytes) }
  claim if fails { io.read failed _ or had_no_trip(file) }

  loaded = LoggerFile(io.read(file.path()))
  if loaded.trips.is_empty() { fail NoIntactPage {} }
  loaded
}

data Shipment { containers: List<Container>, downloads: Downloads }

fn read_shipment(list: cli.File, files: [cli.File]) -> Shipment {
  // The containers are those of this list, and the downloads those of these files.
  claim if succeeds {
    any shipments.parse(listed) returned containers {
      was_read(list, listed) and identical(containers, result.containers)
    }
  }

  claim if succeeds {
    any read_downloads(from) returned downloads {
      identical(from, files) and identical(downloads, result.downloads)
    }
  }

  Shipment { containers: shipments.parse(io.read(list.path())), downloads: read_downloads(files) }
}

fn read_downloads(files: [cli.File]) -> Downloads {
  // No file is passed over, since it might hold a newer trip, and no trip comes from elsewhere.
  claim if succeeds {
    every file in files { has_recordings_of(result.recordings, file) }
  }

  claim if succeeds {
    every recording in result.recordings {
      any file in files { is_from(recording, file) }
    }
  }

  claim if fails {
    io.read failed _ or any file in files { had_no_trip(file) }
  }

  var found = List<Recording>()
  for at, file in files {
    invariant every done in files[..at] { has_recordings_of(found, done) }

    // There may be several files, so the refusal says which it is.
    loaded = load(file) catch NoIntactPage(problem) { fail error.other("{file}: {problem}") }
    found.append(recordings.in_file(file.text(), loaded))
  }

  Downloads(found)
}
