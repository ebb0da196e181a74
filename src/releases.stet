// Decides whether a container is released, waiting or held.
must not panic

import ./pages { Page }
import ./recordings { Downloads, Recording, is_latest, is_of }
import ./rows { Row }
import ./shipments { Container }
import ./treatments { Completion, Count, is_shown_by }
import ./periods { Limits, is_in_order, qualifies }

pub type Hold =
  | no_trip
  | copy_differs
  | followed_by_unnamed
  | untrusted
  | overlapped
  | later_unnamed(file_name: Text)
  | no_rows
  | not_cold

pub type Standing = released(Completion) | waiting(Count) | held(Hold)

// `judged` is the copy of the container's latest trip that the standing is based on.
pub data Decision { judged: Recording?, standing: Standing }

pub type Status = released | waiting | held

pub fn Decision.status(self) -> Status {
  match @standing {
    :released(_) => :released
    :waiting(_) => :waiting
    :held(_) => :held
  }
}

pub fn decide(container: Container, given: Downloads) -> Decision {
  claim (result.standing is :held(:no_trip)) == (result.judged is none)
  claim (result.standing is :held(:no_trip))
    == every recording in given.trips { not is_of(recording, container.name) }
  claim if result.judged is some(judged) {
    is_longest_copy(judged, given.trips, container.name)
      and if is_beyond_doubt(judged, given.trips, container) {
        result.standing == judge(pages.decode_file(judged.bytes.value), container)
      } else {
        result.standing is :held(_)
      }
  }

  own = recordings.of_container(given.trips, container.name)
  copies = recordings.latest_copies(own)
  longest = copies.max_by(recording => recording.bytes.size)
    else return Decision { judged: none, standing: :held(:no_trip) }
  by_itself = judge(pages.decode_file(longest.bytes.value), container)
  standing: Standing = if copies.any(other => not longest.bytes.starts_with(other.bytes.value)) {
    :held(:copy_differs)
  } else if copies.any(other => other.precedes_unnamed) {
    :held(:followed_by_unnamed)
  } else if by_itself is :held(:untrusted) {
    :held(:untrusted)
  } else if own.any(other => other.overlaps(longest, container.loaded)) {
    :held(:overlapped)
  } else if given.unnamed.first_where(other => other.is_unnamed_after(longest)) is some(unnamed) {
    :held(:later_unnamed(unnamed.file_name))
  } else {
    by_itself
  }

  Decision { judged: longest, standing }
}

spec fn is_longest_copy(judged: Recording, given: [Recording], container: Str) -> Bool {
  is_latest(judged, given, container) and every other in given {
    if is_latest(other, given, container) { other.bytes.size <= judged.bytes.size }
  }
}

spec fn is_beyond_doubt(judged: Recording, given: [Recording], container: Container) -> Bool {
  every other in given {
    if is_latest(other, given, container.name) {
      judged.bytes.starts_with(other.bytes.value) and not other.precedes_unnamed
    } else {
      not (is_of(other, container.name) and other.overlaps(judged, container.loaded))
        and not other.is_unnamed_after(judged)
    }
  }
}

// No fruit is released on another container's readings, last voyage's or those of an empty box.
pub proof fn release_needs_its_own_cold_period(container: Container, given: Downloads) {
  spec decision = decide(container, given)
  claim if decision.standing is :released(done) {
    container.schedules.has(done.count.schedule)
      and done.count.from >= container.loaded
      and decision.judged is some(judged)
      and is_latest(judged, given.trips, container.name)
      and is_shown_by(done, rows.calibrate(pages.decode_file(judged.bytes.value)))
  }
}

// No logger is ignored. Unless the container is held, whatever was read in it since loading, and
// after its latest trip began, is in a copy of the trip that was judged.
pub proof fn no_logger_is_ignored(
  container: Container,
  given: Downloads,
  latest: Recording,
  other: Recording,
  time: Moment,
) {
  require is_latest(latest, given.trips, container.name)
  require given.trips.has(other), is_of(other, container.name), other.has_row_at(time)
  require time > latest.trip.began, time >= container.loaded

  spec decision = decide(container, given)
  claim decision.judged is some(judged)
    and (decision.standing is :held(_)
      or (other.trip.began == latest.trip.began and judged.bytes.starts_with(other.bytes.value)))
}

// A lost name can't pass off a past voyage as the latest. Unless the container is held, each
// unnamed trip, wherever it is, had begun by the time of the judged copy's header or one of its
// rows.
pub proof fn no_unnamed_trip_is_later(container: Container, given: Downloads, unnamed: Recording) {
  require given.trips.has(unnamed), not unnamed.trip.is_named()

  spec decision = decide(container, given)
  claim if decision.standing is not :held(_) {
    decision.judged is some(judged)
      and is_latest(judged, given.trips, container.name)
      and (unnamed.trip.began <= judged.trip.began
        or any time: Moment { judged.has_row_at(time) and unnamed.trip.began <= time })
  }
}

// It makes no difference in what order the files are given, or how often.
pub proof fn order_is_irrelevant(container: Container, given: Downloads, reordered: Downloads) {
  require every recording in given.trips { reordered.trips.has(recording) }
  require every recording in reordered.trips { given.trips.has(recording) }
  claim decide(container, given).status() == decide(container, reordered).status()
}

// Whether a file that's already saved will do for the copy that released the container. It may be
// from an earlier morning, if that much of the trip releases the container by itself.
pub fn can_stand_for(saved: [u8], judged: [u8], container: Container) -> Bool {
  claim if result { is_enough_of(saved, judged, container) }

  saved == judged
    or (judged.starts_with(saved) and judge(pages.decode_file(saved), container) is :released(_))
}

// Whether this is the judged copy, or a beginning of it that has a qualifying period since loading.
pub spec fn is_enough_of(saved: [u8], judged: [u8], container: Container) -> Bool {
  opaque

  saved == judged
    or (judged.starts_with(saved)
      and has_a_period(rows.calibrate(pages.decode_file(saved)), container))
}

spec fn has_a_period(recorded: [Row], container: Container) -> Bool {
  any schedule in container.schedules {
    any first: Int, last: Int {
      qualifies(recorded, first, last, schedule) and recorded[first].time >= container.loaded
    }
  }
}

// The paperwork never stops short. It shows the very period that the answer names.
pub proof fn saved_trip_shows_its_release(container: Container, given: Downloads, saved: [u8]) {
  spec decision = decide(container, given)
  claim if decision.judged is some(judged)
      and decision.standing is :released(done)
      and is_enough_of(saved, judged.bytes.value, container) {
    is_shown_by(done, rows.calibrate(pages.decode_file(saved)))
  }

  if decision.judged is some(judged)
      and decision.standing is :released(done)
      and is_enough_of(saved, judged.bytes.value, container)
      and saved != judged.bytes.value {
    kept = rows.calibrate(pages.decode_file(saved))
    rows.cutting_keeps_the_first_rows(saved, judged.bytes.value)
    first_period_is_kept(done, kept, pages.decode_file(judged.bytes.value), container)
  }
}

// If a trip's first rows have any period, they have the one that was completed earliest.
proof fn first_period_is_kept(done: Completion, kept: [Row], trip: [Page], container: Container) {
  require judge(trip, container) == :released(done)
  require rows.begins_with(rows.calibrate(trip), kept), has_a_period(kept, container)
  claim is_shown_by(done, kept)

  all_rows = rows.calibrate(trip)
  periods.later_rows_change_nothing(kept, all_rows)

  // The period that those rows have can't have been completed any earlier.
  prove done.time <= all_rows[kept.size - 1].time
}

fn judge(trip: [Page], container: Container) -> Standing {
  spec all_rows = rows.calibrate(trip)
  spec is_trusted = is_in_order(all_rows) and not rows.reuses_a_calibration_number(trip)
  claim result is not :held(:no_trip)
  claim (result is :held(:untrusted)) == not is_trusted
  claim if result is :released(done) {
    container.schedules.has(done.count.schedule)
      and done.count.from >= container.loaded
      and is_shown_by(done, all_rows)
  }

  // Any period since loading releases the container, and none was completed earlier than it says.
  claim every schedule in container.schedules {
    every first: Int, last: Int {
      if is_trusted
          and qualifies(all_rows, first, last, schedule)
          and all_rows[first].time >= container.loaded {
        result is :released(done) and done.time <= all_rows[last].time
      }
    }
  }

  recorded = rows.calibrate(trip)
  rows.check_calibration_numbers(trip) catch _ { return :held(:untrusted) }
  periods.check_order(recorded) catch _ { return :held(:untrusted) }

  start = recorded.find_where(row => row.time >= container.loaded) else return :held(:no_rows)
  counted = recorded[start..]

  // Leaving out the earlier rows neither makes a period qualify nor stops one from doing so.
  prove every first: Int, last: Int, limits: Limits {
    if qualifies(counted, first, last, limits) {
      qualifies(recorded, start + first, start + last, limits)
    }
  }

  prove every first: Int, last: Int, limits: Limits {
    if first >= start and qualifies(recorded, first, last, limits) {
      qualifies(counted, first - start, last - start, limits)
    }
  }

  if treatments.earliest_completed(counted, container.schedules) is some(done) {
    return :released(done)
  }

  if treatments.earliest_due(counted, container.schedules) is some(count) { return :waiting(count) }
  :held(:not_cold)
}
