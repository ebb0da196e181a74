// Reads the files that the command line names.
part of main

const no_intact_page: LogLine = "this isn't a logger file, or all of it is damaged"

type LoggerFile { bytes: List<u8>, pages: List<Page>, trips: List<Trip> }
  claim @pages == pages.decode_file(@bytes) and @trips == trips.split(@pages)

fn load(file: cli.File) -> LoggerFile {
  claim never panics
  claim if succeeds {
    any io.read(path, _) returned read_bytes { path == file.path() and read_bytes == result.bytes }
  }

  claim if fails {
    io.read failed _ or any io.read(path, _) returned read_bytes {
      path == file.path() and trips.split(pages.decode_file(read_bytes)).is_empty()
    }
  }

  bytes = io.read(file.path())
  decoded = pages.decode_file(bytes)
  found = trips.split(decoded)
  if found.is_empty() { fail error.other(no_intact_page) }

  LoggerFile { bytes, pages: decoded, trips: found }
}

fn read_recordings(files: [cli.File]) -> Downloads {
  // No file is passed over, since it might hold a newer trip, and no trip comes from elsewhere.
  claim if succeeds {
    every file in files { has_trips_of(result.trips, file) }
  }

  claim if succeeds {
    every recording in result.trips {
      any file in files { is_from(recording, file) }
    }
  }

  claim if fails {
    io.read failed _ or any recordings.in_file(_, _) returned found { found.is_empty() }
  }

  var given = List<Recording>()
  for at, file in files {
    invariant every done in files[..at] { has_trips_of(given, done) }

    found = recordings.in_file(file.text(), io.read(file.path()))
    if found.is_empty() { fail error.other("{file}: {no_intact_page}") }
    given.append(found)
  }

  Downloads(given)
}
