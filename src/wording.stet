// Phrases that the listings and the report share.
import time
import ./trips { Trip }

pub fn timestamp(moment: Moment) -> Text { "{time.Timestamp.of(moment)}" }

// Writes a length of time as the command line takes it, down to whole seconds.
pub fn span(length: Duration) -> Text {
  require length >= 0s

  var parts = List<Text>(), left = length
  for (unit, letter) in [(24h, "d"), (1h, "h"), (1m, "m"), (1s, "s")] {
    count = left / unit
    if count > 0 { parts.push("{count}{letter}") }
    left -= unit * count
  }

  if parts.is_empty() { "0s" } else { parts.join(" ") }
}

pub fn trip_title(trip: Trip) -> Text {
  header = trip.header else return "trip {trip.number}: container unknown (no intact header)"
  "trip {trip.number}: container {header.container}, {header.cargo}"
}

expect timestamp(Moment.from_seconds(0xffff_ffff)) == "2106-02-07T06:28:15Z"
expect span(0s) == "0s"
expect span(49h + 61s) == "2d 1h 1m 1s"
