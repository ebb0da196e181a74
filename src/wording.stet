// Phrases that the listings and the report share.
import time
import ./trips { Trip }

pub fn timestamp(moment: Moment) -> Text { "{time.Timestamp.of(moment)}" }

pub fn trip_title(trip: Trip) -> Text {
  header = trip.header else return "trip {trip.number}: container unknown (no intact header)"
  "trip {trip.number}: container {header.container}, {header.cargo}"
}

expect timestamp(Moment.from_seconds(0xffff_ffff)) == "2106-02-07T06:28:15Z"
