// Finds a container's latest trip among several files, which may each hold a copy of it. It also
// finds the trips that put that one in doubt: an earlier trip of the container's that overlaps it,
// and an unnamed trip that follows it or is dated later, and so might be the container's newest.
must not panic

import ./trips { Trip }
import ./logger_files { LoggerFile }
import ./names
import ./pages
import ./rows

// One trip, as one file holds it. Its bytes are shared, so a decision keeps them without a copy.
pub type Recording {
  pub readonly file_name: Text,
  pub readonly trip: Trip,
  pub readonly name_key: List<u8>?,
  pub readonly bytes: Frozen<List<u8>>,
  pub readonly latest_row_time: Moment?,
  pub readonly precedes_unnamed: Bool,
}
  claim @name_key == key_of(@trip)
  claim @latest_row_time == rows.latest_time(pages.decode_file(@bytes.value))

pub fn in_file(file_name: Str, file: LoggerFile) -> List<Recording> {
  spec expected = trips.split(pages.decode_file(file.bytes))
  claim result.size == expected.size and every at, recording in result {
    recording.file_name == file_name
      and recording.trip == expected[at]
      and recording.bytes.value == expected[at].bytes_in(file.bytes)
      and recording.precedes_unnamed == (at + 1 < expected.size and not expected[at + 1].is_named())
  }

  var recordings = List<Recording>()
  for at, trip in file.trips {
    proof trips.extraction_keeps_the_pages(trip, file.bytes)
    recordings.push(Recording {
      file_name,
      trip,
      name_key: key_of(trip),
      bytes: Frozen.of(copy trip.bytes_in(file.bytes)),
      latest_row_time: rows.latest_time(trip.pages_in(file.pages)),
      precedes_unnamed: file.trips.get(at + 1) is some(next) and not next.is_named(),
    })
  }

  recordings
}

fn key_of(trip: Trip) -> List<u8>? { names.key((try trip.header).container) }

// The recordings of all the files, in the order given. The unnamed ones concern every container,
// so they're picked out just once.
pub type Downloads {
  pub readonly recordings: List<Recording>,
  pub readonly unnamed: List<Recording>,
}
  claim @unnamed == @recordings.filter(recording => not recording.trip.is_named())

pub fn Downloads.new(take recordings: List<Recording>) -> Downloads {
  unnamed = recordings.filter(recording => not recording.trip.is_named())
  Downloads { recordings, unnamed }
}

pub fn Downloads.recordings_of(self, name: Str) -> List<Recording> {
  claim every recording in result { @recordings.has(recording) and is_of(recording, name) }
  claim every recording in @recordings {
    if is_of(recording, name) { result.has(recording) }
  }

  key = names.key(name)
  @recordings.filter(recording => recording.name_key is some(found) and found == key)
}

// The copies stay in the order that they were given.
pub fn latest_copies(own: [Recording]) -> List<Recording> {
  claim every recording in result { own.has(recording) and began_last(recording, own) }
  claim every recording in own {
    if began_last(recording, own) { result.has(recording) }
  }

  claim result.is_empty() == own.is_empty()

  latest = own.max_by(recording => recording.trip.began) else return []
  own.filter(recording => recording.trip.began == latest.trip.began)
}

spec fn began_last(recording: Recording, own: [Recording]) -> Bool {
  every other in own { other.trip.began <= recording.trip.began }
}

// Whether this trip began before that one, but was still recording after it began, and once loaded.
pub fn Recording.overlaps(self, later: Recording, loaded: Moment) -> Bool {
  claim result
    == (@trip.began < later.trip.began and any time: Moment {
      @has_row_at(time) and time > later.trip.began and time >= loaded
    })

  @latest_row_time is some(time) and @trip.began < later.trip.began < time and time >= loaded
}

// Whether this trip could be anyone's, and began after that one's header and all its rows.
pub fn Recording.is_unnamed_after(self, earlier: Recording) -> Bool {
  claim result
    == (not @trip.is_named() and every time: Moment {
      if time == earlier.trip.began or earlier.has_row_at(time) { time < @trip.began }
    })

  @trip.began > earlier.trip.began
    and not (earlier.latest_row_time is some(time) and time >= @trip.began)
    and not @trip.is_named()
}

// Whether this is the container's own trip, and none of its others began later.
pub spec fn is_latest(recording: Recording, downloads: Downloads, name: Str) -> Bool {
  downloads.recordings.has(recording)
    and is_of(recording, name)
    and every other in downloads.recordings {
      if is_of(other, name) { other.trip.began <= recording.trip.began }
    }
}

pub spec fn is_of(recording: Recording, name: Str) -> Bool {
  recording.trip.header is some(header) and names.key(header.container) == names.key(name)
}

pub spec fn Recording.has_row_at(self, time: Moment) -> Bool {
  rows.has_row_at(pages.decode_file(@bytes.value), time)
}
