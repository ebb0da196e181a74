// Decides whether a container is released, waiting or held.
must not panic

import ./pages { Page }
import ./recordings { Recording }
import ./rows { Row }
import ./shipments { Container }
import ./treatments { Completion, Count }
import ./periods

pub table Hold        | description: Str {
  copy_differs        | "another copy differs"
  followed_by_unnamed | "followed by an unnamed trip"
  untrusted           | "can't be trusted"
  no_rows             | "no rows since loading"
  not_cold            | "no schedule is met or running"
}

pub type Standing = released(Completion) | waiting(Count) | held(Hold)
pub data Decision { file_name: Text, trip: u16, standing: Standing }

pub type Status = released | waiting | held

pub fn status_of(decision: Decision?) -> Status {
  match decision?.standing {
    some(:released(_)) => :released
    some(:waiting(_)) => :waiting
    some(:held(_)) | none => :held
  }
}

// Returns none if no trip names the container.
pub fn decide(container: Container, given: [Recording]) -> Decision? {
  copies = recordings.latest_copies(given, container.name)
  longest = try copies.max_by(recording => recording.bytes.size)
  standing: Standing = if copies.any(other => not longest.bytes.starts_with(other.bytes)) {
    :held(:copy_differs)
  } else if copies.any(other => other.precedes_unnamed) {
    :held(:followed_by_unnamed)
  } else {
    judge(pages.decode_file(longest.bytes), container)
  }

  Decision { file_name: longest.file_name, trip: longest.trip.number, standing }
}

fn judge(trip: [Page], container: Container) -> Standing {
  recorded = rows.calibrate(trip)
  rows.check_calibration_numbers(trip) catch _ { return :held(:untrusted) }
  periods.check_order(recorded) catch _ { return :held(:untrusted) }

  start = recorded.find_where(row => row.time >= container.loaded) else return :held(:no_rows)
  counted = recorded[start..]
  if treatments.earliest_completed(counted, container.schedules) is some(done) {
    return :released(done)
  }

  if treatments.earliest_due(counted, container.schedules) is some(count) { return :waiting(count) }
  :held(:not_cold)
}
