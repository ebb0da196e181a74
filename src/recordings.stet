// Finds a container's latest trip among several files, which may each hold a copy of it.
must not panic

import ./trips { Trip }
import ./pages
import ./rows { Row }

// One trip, as one file holds it. Its bytes are shared, so a decision keeps them without a copy.
pub data Recording { file_name: Text, trip: Trip, bytes: Frozen<List<u8>>, precedes_unnamed: Bool }

pub fn in_file(file_name: Str, file: [u8]) -> List<Recording> {
  spec expected = trips.split(pages.decode_file(file))
  claim result.size == expected.size and every at, recording in result {
    recording.file_name == file_name
      and recording.trip == expected[at]
      and recording.bytes.value == expected[at].bytes_in(file)
      and recording.precedes_unnamed == (at + 1 < expected.size and not expected[at + 1].is_named())
  }

  found = trips.split(pages.decode_file(file))
  List.filled_by(found.size, at => Recording {
    file_name,
    trip: found[at],
    bytes: Frozen.of(copy found[at].bytes_in(file)),
    precedes_unnamed: found.get(at + 1) is some(next) and not next.is_named(),
  })
}

// The copies stay in the order that they were given.
pub fn latest_copies(given: [Recording], container: Str) -> List<Recording> {
  claim every recording in result { is_latest(recording, given, container) }
  claim every recording in given {
    if is_latest(recording, given, container) { result.has(recording) }
  }

  claim result.is_empty() == every recording in given { not is_of(recording, container) }

  own = given.filter(
    recording => recording.trip.header is some(header) and header.container == container
  )
  latest = own.max_by(recording => recording.trip.began) else return []
  own.filter(recording => recording.trip.began == latest.trip.began)
}

// Whether this is the container's own trip, and none of its others began later.
pub spec fn is_latest(recording: Recording, given: [Recording], container: Str) -> Bool {
  given.has(recording) and is_of(recording, container) and every other in given {
    if is_of(other, container) { other.trip.began <= recording.trip.began }
  }
}

pub spec fn is_of(recording: Recording, container: Str) -> Bool {
  recording.trip.header is some(header) and header.container == container
}

pub spec fn rows_of(trip: [u8]) -> [Row] { rows.calibrate(pages.decode_file(trip)) }
