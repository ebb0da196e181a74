// Decides whether a file that's already in --out-dir counts as a released container's saved trip.
must not panic

import ./periods { is_in_order, qualifies }
import ./recordings { Downloads }
import ./releases { decide, progress, rows_from, trusted_rows }
import ./rows { Row }
import ./shipments { Container }
import ./treatments { Completion, is_shown_by }

// Whether a file that's already saved will do for the copy that released the container. It may be
// from an earlier morning, if that much of the trip releases the container by itself.
pub fn can_stand_for(saved: [u8], judged: [u8], container: Container) -> Bool {
  claim if result { is_enough_of(saved, judged, container) }

  saved == judged
    or (judged.starts_with(saved)
      and trusted_rows(saved) is some(recorded)
      and progress(recorded, container) is some(:released(_)))
}

// Whether this is the judged copy, or a beginning of it that has a qualifying period since loading.
pub spec fn is_enough_of(saved: [u8], judged: [u8], container: Container) -> Bool {
  opaque

  saved == judged or (judged.starts_with(saved) and has_a_period(rows_from(saved), container))
}

spec fn has_a_period(recorded: [Row], container: Container) -> Bool {
  any schedule in container.schedules {
    any first: Int, last: Int {
      qualifies(recorded, first, last, schedule) and recorded[first].time >= container.loaded
    }
  }
}

// The paperwork never stops short. It shows the very period that the answer names.
pub proof fn saved_trip_shows_its_release(container: Container, downloads: Downloads, saved: [u8]) {
  spec decision = decide(container, downloads)
  claim if decision.judged is some(judged)
      and decision.standing is :released(done)
      and is_enough_of(saved, judged.bytes.value, container) {
    is_shown_by(done, rows_from(saved))
  }

  if decision.judged is some(judged)
      and decision.standing is :released(done)
      and is_enough_of(saved, judged.bytes.value, container)
      and saved != judged.bytes.value {
    kept = rows_from(saved)
    rows.cutting_keeps_the_first_rows(saved, judged.bytes.value)
    first_period_is_kept(done, kept, rows_from(judged.bytes.value), container)
  }
}

// If a trip's first rows have any period, they have the one that was completed earliest.
proof fn first_period_is_kept(
  done: Completion,
  kept: [Row],
  all_rows: [Row],
  container: Container,
) {
  require is_in_order(all_rows), progress(all_rows, container) == :released(done)
  require rows.begins_with(all_rows, kept), has_a_period(kept, container)
  claim is_shown_by(done, kept)

  periods.later_rows_change_nothing(kept, all_rows)

  // The period that those rows have can't have been completed any earlier.
  prove done.time <= all_rows[kept.size - 1].time
}
