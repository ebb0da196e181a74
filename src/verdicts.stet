// What a file's bytes say of a shipment. This joins the steps for main's claims, and is never run.
import ./layout { is_intact, label_at, page_at, reading_at, u16_at }
import ./pages { Page, Probe }
import ./periods { Limits, Period, is_in_order, qualifies }
import ./rows { Row, reuses_a_calibration_number }
import ./trips { Trip, is_asked_for }
import ./wording { trip_title }

// Whether the trip qualifies. It's none if the trip is missing, in doubt or can't be trusted.
pub spec fn verdict_for(file: [u8], number: u16?, limits: Limits) -> Bool? {
  trip = try trip_for(file, number)
  header = try trip.header
  if every byte in header.container.bytes { byte == ' ' } { return none }
  recorded = rows_of(file, trip)
  if not is_in_order(recorded) or reuses_a_calibration_number(pages_of(file, trip)) { return none }
  any first: Int, last: Int { qualifies(recorded, first, last, limits) }
}

pub spec fn trip_for(file: [u8], number: u16?) -> Trip? {
  [only] =
    trips.split(pages.decode_file(file)).filter(trip => is_asked_for(trip, number)) else return none
  only
}

spec fn pages_of(file: [u8], trip: Trip) -> [Page] {
  decoded = pages.decode_file(file)
  if trip.end_page > decoded.size { [] } else { decoded[trip.first_page..trip.end_page] }
}

pub spec fn rows_of(file: [u8], trip: Trip) -> [Row] { rows.calibrate(pages_of(file, trip)) }

pub spec fn is_extract_of(saved: [u8], file: [u8], number: u16?) -> Bool {
  trip_for(file, number) is some(trip)
    and appears_at(file, saved, trip.first_page * 128)
    and saved.size == min(trip.end_page * 128, file.size) - trip.first_page * 128
}

// Whether the report opens with the number, container and cargo of an intact header in this trip.
pub spec fn names_its_container(report: [Text], file: [u8], trip: Trip) -> Bool {
  report.first() is some(title)
    and any at in trip.first_page..trip.end_page { is_title_from(title, page_at(file, at)) }
}

spec fn is_title_from(title: Str, page: [u8]) -> Bool {
  is_intact(page)
    and page[3] == 'H'
    and title.bytes
      == "trip {u16_at(page, 4)}: container ".bytes
        + label_at(page, 10)
        + ", ".bytes
        + label_at(page, 42)
}

pub proof fn title_is_from_its_header(file: [u8], trip: Trip) {
  require trips.split(pages.decode_file(file)).has(trip), trip.header is not none
  claim any at in trip.first_page..trip.end_page {
    is_title_from(trip_title(trip), page_at(file, at))
  }
}

// One reading, as the file's page that holds it, its row there and its probe.
pub data Place { block: Size, row: Size, probe: Probe }

// Warm fruit is never released. This is worded from the file's bytes, as an inspector would read
// them: pick any reading of a required probe that's dated within the qualifying period.
pub proof fn no_inspector_finds_a_warm_reading(
  file: [u8],
  trip: Trip,
  limits: Limits,
  period: Period,
  place: Place,
  calibration: Size,
) {
  require is_in_qualifying_period(file, trip, limits, period, place)

  spec block = page_at(file, place.block)
  spec correction = page_at(file, calibration)
  spec reading = reading_at(block, place.row * block[12] + place.probe - 1)
  claim reading != 4095
  claim if reading != 0
      and trip.first_page <= calibration
      and has_calibration(file, place, calibration) {
    (reading - 1000) * u16_at(correction, 13) + layout.i16_at(correction, 15) * 10_000
      <= limits.max_temperature.units * 10_000
  }

  decoded = pages.decode_file(file)
  trip_pages = decoded[trip.first_page..trip.end_page]
  position = place.block - trip.first_page
  prove layout.is_read_from(trip_pages[position], block)
  rows.no_row_is_lost(trip_pages, position, place.row)
  if trip.first_page <= calibration and has_calibration(file, place, calibration) {
    prove layout.is_read_from(trip_pages[calibration - trip.first_page], correction)
    rows.calibration_lasts(trip_pages[..position], calibration - trip.first_page, place.probe)
  }
}

// Nor is fruit released on a reading that nobody can correct. If it has a signal, the inspector
// can find its calibration in the same trip.
pub proof fn no_inspector_finds_an_uncalibrated_reading(
  file: [u8],
  trip: Trip,
  limits: Limits,
  period: Period,
  place: Place,
) {
  require is_in_qualifying_period(file, trip, limits, period, place)

  spec block = page_at(file, place.block)
  claim if reading_at(block, place.row * block[12] + place.probe - 1) != 0 {
    any calibration in trip.first_page..place.block { has_calibration(file, place, calibration) }
  }

  decoded = pages.decode_file(file)
  trip_pages = decoded[trip.first_page..trip.end_page]
  position = place.block - trip.first_page
  prove every at in 0..trip_pages.size {
    layout.is_read_from(trip_pages[at], page_at(file, trip.first_page + at))
  }

  prove layout.is_read_from(trip_pages[position], block)
  rows.no_row_is_lost(trip_pages, position, place.row)
  rows.calibration_has_its_page(trip_pages[..position], place.probe)
}

// Whether this is a required probe's reading, dated within a period of its trip that qualifies.
spec fn is_in_qualifying_period(
  file: [u8],
  trip: Trip,
  limits: Limits,
  period: Period,
  place: Place,
) -> Bool {
  recorded = rows_of(file, trip)
  trip.end_page <= pages.decode_file(file).size
    and is_in_order(recorded)
    and qualifies(recorded, period.first, period.last, limits)
    and trip.first_page <= place.block < trip.end_page
    and has_reading(file, place)
    and limits.probes.has(place.probe)
    and recorded[period.first].time.micros()
      <= seconds_at(file, place) * 1_000_000
      <= recorded[period.last].time.micros()
}

spec fn has_reading(file: [u8], place: Place) -> Bool {
  block = page_at(file, place.block)
  is_intact(block)
    and block[3] == 'B'
    and place.probe <= block[12]
    and place.row < block[13] / block[12]
}

spec fn seconds_at(file: [u8], place: Place) -> Int {
  require has_reading(file, place)

  block = page_at(file, place.block)
  u16_at(block, 6) * 65_536 + u16_at(block, 8) + place.row * u16_at(block, 10)
}

// Whether this page has the calibration that the block names, and is the last record of that probe.
spec fn has_calibration(file: [u8], place: Place, calibration: Int) -> Bool {
  require has_reading(file, place)

  correction = page_at(file, calibration)
  calibration < place.block
    and is_about(correction, place.probe)
    and correction[3] == 'C'
    and u16_at(correction, 11) == u16_at(page_at(file, place.block), 12 + 2 * place.probe)
    and every at in calibration + 1..place.block { not is_about(page_at(file, at), place.probe) }
}

spec fn is_about(page: [u8], probe: Probe) -> Bool {
  is_intact(page) and page[3] is 'C' | 'R' and page[10] == probe
}
