// What a file's bytes say of a shipment. This joins the steps for main's claims, and is never run.
import ./pages
import ./periods { Limits, is_in_order, qualifies }
import ./rows { Row }
import ./trips { Trip, is_asked_for }

// Whether the trip qualifies. It's none if the trip is missing, in doubt or out of order.
pub spec fn verdict_for(file: [u8], number: u16?, limits: Limits) -> Bool? {
  recorded = rows_of(file, try trip_for(file, number))
  if not is_in_order(recorded) { return none }
  any first: Int, last: Int { qualifies(recorded, first, last, limits) }
}

pub spec fn trip_for(file: [u8], number: u16?) -> Trip? {
  [only] =
    trips.split(pages.decode_file(file)).filter(trip => is_asked_for(trip, number)) else return none
  only
}

pub spec fn rows_of(file: [u8], trip: Trip) -> [Row] {
  decoded = pages.decode_file(file)
  if trip.end_page > decoded.size { return [] }
  rows.calibrate(decoded[trip.first_page..trip.end_page])
}

pub spec fn is_extract_of(saved: [u8], file: [u8], number: u16?) -> Bool {
  trip_for(file, number) is some(trip)
    and appears_at(file, saved, trip.first_page * 128)
    and saved.size == min(trip.end_page * 128, file.size) - trip.first_page * 128
}
