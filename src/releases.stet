// Decides whether a container is released, waiting or held.
must not panic

import ./pages
import ./recordings { Downloads, Recording, is_latest, is_of }
import ./rows { Row }
import ./shipments { Container }
import ./treatments { Completion, Count, is_shown_by }
import ./periods { Limits, is_in_order, qualifies }

pub type Hold =
  | no_trip
  | copy_differs
  | followed_by_unnamed
  | untrusted
  | overlapped
  | later_unnamed(file_name: Text)
  | no_rows
  | not_cold

pub type Standing = released(Completion) | waiting(Count) | held(Hold)

// `judged` is the copy of the container's latest trip that the standing is based on. It's none
// only if the container is held for having no trip.
pub data Decision { judged: Recording?, standing: Standing }

pub type Status = released | waiting | held

pub fn Decision.status(self) -> Status {
  match @standing {
    :released(_) => :released
    :waiting(_) => :waiting
    :held(_) => :held
  }
}

// The reasons to hold a container are tried in this order, and the first that applies is given.
pub fn decide(container: Container, downloads: Downloads) -> Decision {
  claim (result.standing is :held(:no_trip)) == (result.judged is none)
  claim (result.standing is :held(:no_trip))
    == every recording in downloads.recordings { not is_of(recording, container.name) }
  claim if result.judged is some(judged) {
    is_longest_copy(judged, downloads, container.name)
      and if is_beyond_doubt(judged, downloads, container) {
        follows_from(result.standing, judged.bytes.value, container)
      } else {
        result.standing is :held(_)
      }
  }

  own = downloads.recordings_of(container.name)
  copies = recordings.latest_copies(own)
  judged = copies.max_by(recording => recording.bytes.size)
    else return Decision { judged: none, standing: :held(:no_trip) }
  if copies.any(other => not judged.bytes.starts_with(other.bytes.value)) {
    return hold(judged, :copy_differs)
  }

  if copies.any(other => other.precedes_unnamed) { return hold(judged, :followed_by_unnamed) }
  recorded = trusted_rows(judged.bytes.value) else return hold(judged, :untrusted)
  if own.any(other => other.overlaps(judged, container.loaded)) { return hold(judged, :overlapped) }
  if downloads.unnamed.first_where(other => other.is_unnamed_after(judged)) is some(unnamed) {
    return hold(judged, :later_unnamed(unnamed.file_name))
  }

  if recorded.all(row => row.time < container.loaded) { return hold(judged, :no_rows) }
  standing = progress(recorded, container) else return hold(judged, :not_cold)
  Decision { judged, standing }
}

fn hold(judged: Recording, reason: Hold) -> Decision {
  Decision { judged, standing: :held(reason) }
}

// Returns none if `check` would refuse the trip's row order or its calibration numbers.
pub fn trusted_rows(trip: [u8]) -> List<Row>? {
  claim (result is not none) == is_trusted(trip)
  claim if result is some(found) { found == rows_from(trip) }

  decoded = pages.decode_file(trip)
  rows.check_calibration_numbers(decoded) catch _ { return none }
  recorded = rows.calibrate(decoded)
  periods.check_order(recorded) catch _ { return none }
  recorded
}

// Whether the rows since loading release the container or have it wait. It's none if neither.
pub fn progress(recorded: [Row], container: Container) -> Standing? {
  proved require is_in_order(recorded)
  claim result is not some(:held(_))
  claim if result is some(:released(done)) {
    container.schedules.has(done.count.schedule)
      and done.count.from >= container.loaded
      and is_shown_by(done, recorded)
  }

  // Any period since loading releases the container, and none was completed earlier than it says.
  claim every schedule in container.schedules {
    every first: Int, last: Int {
      if qualifies(recorded, first, last, schedule) and recorded[first].time >= container.loaded {
        result is some(:released(done)) and done.time <= recorded[last].time
      }
    }
  }

  start = recorded.find_where(row => row.time >= container.loaded) else return none
  counted = recorded[start..]

  // Leaving out the earlier rows neither makes a period qualify nor stops one from doing so.
  prove every first: Int, last: Int, limits: Limits {
    if qualifies(counted, first, last, limits) {
      qualifies(recorded, start + first, start + last, limits)
    }
  }

  prove every first: Int, last: Int, limits: Limits {
    if first >= start and qualifies(recorded, first, last, limits) {
      qualifies(counted, first - start, last - start, limits)
    }
  }

  if treatments.earliest_completed(counted, container.schedules) is some(done) {
    return :released(done)
  }

  :waiting(try treatments.earliest_due(counted, container.schedules))
}

// What decisions are checked against, which is written apart from the code that makes them.

pub spec fn rows_from(trip: [u8]) -> [Row] { rows.calibrate(pages.decode_file(trip)) }

spec fn is_trusted(trip: [u8]) -> Bool {
  is_in_order(rows_from(trip)) and not rows.reuses_a_calibration_number(pages.decode_file(trip))
}

// Whether this is the standing that the trip's own bytes give, apart from any other trip.
spec fn follows_from(standing: Standing, trip: [u8], container: Container) -> Bool {
  if not is_trusted(trip) { return standing is :held(:untrusted) }
  match progress(rows_from(trip), container) {
    some(reached) => standing == reached
    none => standing is :held(:no_rows | :not_cold)
  }
}

spec fn is_longest_copy(judged: Recording, downloads: Downloads, name: Str) -> Bool {
  is_latest(judged, downloads, name) and every other in downloads.recordings {
    if is_latest(other, downloads, name) { other.bytes.size <= judged.bytes.size }
  }
}

spec fn is_beyond_doubt(judged: Recording, downloads: Downloads, container: Container) -> Bool {
  every other in downloads.recordings {
    if is_latest(other, downloads, container.name) {
      judged.bytes.starts_with(other.bytes.value) and not other.precedes_unnamed
    } else {
      not (is_of(other, container.name) and other.overlaps(judged, container.loaded))
        and not other.is_unnamed_after(judged)
    }
  }
}

// No fruit is released on another container's readings, last voyage's or those of an empty box.
pub proof fn release_needs_its_own_cold_period(container: Container, downloads: Downloads) {
  spec decision = decide(container, downloads)
  claim if decision.standing is :released(done) {
    container.schedules.has(done.count.schedule)
      and done.count.from >= container.loaded
      and decision.judged is some(judged)
      and is_latest(judged, downloads, container.name)
      and is_shown_by(done, rows_from(judged.bytes.value))
  }
}

// No logger is ignored. Unless the container is held, whatever was read in it since loading, and
// after its latest trip began, is in a copy of the trip that was judged.
pub proof fn no_logger_is_ignored(
  container: Container,
  downloads: Downloads,
  latest: Recording,
  other: Recording,
  time: Moment,
) {
  require is_latest(latest, downloads, container.name)
  require downloads.recordings.has(other), is_of(other, container.name), other.has_row_at(time)
  require time > latest.trip.began, time >= container.loaded

  spec decision = decide(container, downloads)
  claim decision.judged is some(judged)
    and (decision.standing is :held(_)
      or (other.trip.began == latest.trip.began and judged.bytes.starts_with(other.bytes.value)))
}

// A lost name can't pass off a past voyage as the latest. Unless the container is held, each
// unnamed trip, wherever it is, had begun by the time of the judged copy's header or one of its
// rows.
pub proof fn no_unnamed_trip_is_later(
  container: Container,
  downloads: Downloads,
  unnamed: Recording,
) {
  require downloads.recordings.has(unnamed), not unnamed.trip.is_named()

  spec decision = decide(container, downloads)
  claim if decision.standing is not :held(_) {
    decision.judged is some(judged)
      and is_latest(judged, downloads, container.name)
      and (unnamed.trip.began <= judged.trip.began
        or any time: Moment { judged.has_row_at(time) and unnamed.trip.began <= time })
  }
}

// It makes no difference in what order the files are given, or how often.
pub proof fn order_is_irrelevant(container: Container, downloads: Downloads, reordered: Downloads) {
  require every recording in downloads.recordings { reordered.recordings.has(recording) }
  require every recording in reordered.recordings { downloads.recordings.has(recording) }
  claim decide(container, downloads).status() == decide(container, reordered).status()

  // Either both orders leave a doubt, or they judge copies that have the same bytes.
  if decide(container, downloads).judged is some(one)
      and decide(container, reordered).judged is some(other) {
    prove is_longest_copy(one, reordered, container.name)
    prove is_longest_copy(other, downloads, container.name)
    prove if is_beyond_doubt(one, downloads, container)
        or is_beyond_doubt(other, reordered, container) {
      one.bytes.value == other.bytes.value
    }

    prove is_beyond_doubt(one, downloads, container) == is_beyond_doubt(other, reordered, container)
  }
}
