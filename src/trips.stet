// Divides a file's pages into trips.
must not panic

import ./pages { Header, Page, page_size }

// The header is none if it's damaged or missing. `began` is the time of the first intact page,
// which is the header if there is one. `end_page` is one past the trip's last page.
pub data Trip { number: u16, header: Header?, began: Moment, first_page: Size, end_page: Size }
  where first_page < end_page

pub fn Trip.is_named(self) -> Bool {
  @header is some(header) and header.container.bytes.any(byte => byte != ' ')
}

pub fn Trip.pages_in(self, file: [Page]) -> [Page] {
  require @end_page <= file.size

  file[@first_page..@end_page]
}

// The trip as a file of its own. The bytes aren't encoded again, so that damage stays damage.
pub fn Trip.bytes_in(self, file: [u8]) -> [u8] {
  require @end_page <= file.size.ceil_div(page_size)
  claim appears_at(file, result, @first_page * 128)
  claim result.size == min(@end_page * 128, file.size) - @first_page * 128

  // The file's last page may be cut short.
  file[@first_page * page_size..min(@end_page * page_size, file.size)]
}

// An extracted trip reads back as the same pages, damaged ones included.
pub proof fn extraction_keeps_the_pages(trip: Trip, file: [u8]) {
  require trip.end_page <= file.size.ceil_div(page_size)
  claim pages.decode_file(trip.bytes_in(file)) == trip.pages_in(pages.decode_file(file))
}

// Those pages make just one trip, with the same number, container and cargo.
pub proof fn extraction_keeps_the_trip(trip: Trip, file: [Page]) {
  require split(file).has(trip)
  claim split(trip.pages_in(file)) is [only]
    and only.number == trip.number
    and only.header == trip.header
}

pub fn split(file: [Page]) -> List<Trip> {
  // Every page is in exactly one trip, unless they're all damaged.
  claim result.is_empty() == file.all(page => page is :damaged(_))
  claim covers(result, file.size)

  // No trip holds another trip's records.
  claim every trip in result { holds_only_its_own(trip, file) }

  // A trip ends just where the next begins, so none is cut in two, and no two are joined.
  claim every trip in result { is_whole(trip, file) }
  claim every trip in result { has_nothing_before_its_header(trip, file) }

  // A trip's number, container, cargo and time come from its own pages.
  claim every trip in result { has_its_own_title(trip, file) }

  var trips = List<Trip>()
  for index, page in file {
    invariant trips.last()?.number == number_before(file, index)
    invariant covers(trips, index)
    invariant every trip in trips {
      (trip.first_page == 0 or begins_another_trip(file, trip.first_page))
        and every at in trip.first_page + 1..trip.end_page { not begins_another_trip(file, at) }
    }

    // The first intact page always begins a trip.
    invariant if trips.is_empty() {
      every at in 0..index { file[at] is :damaged(_) }
    }

    if page is :intact(record)
        and (record.body is :header(_) or trips.last()?.number != record.trip) {
      trips.push(Trip {
        number: record.trip,
        header: if record.body is :header(header) { header } else { none },
        began: record.time(),
        first_page: if trips.is_empty() { 0 } else { index },
        end_page: index + 1,
      })
    } else if edit trips.last() is some(current) {
      current.end_page = index + 1
    }
  }

  trips
}

spec fn covers(trips: [Trip], page_count: Int) -> Bool {
  if trips.size == 0 { return true }
  trips[0].first_page == 0
    and trips[trips.size - 1].end_page == page_count
    and every index in 1..trips.size { trips[index].first_page == trips[index - 1].end_page }
}

spec fn holds_only_its_own(trip: Trip, file: [Page]) -> Bool {
  trip.end_page <= file.size and every index in trip.first_page..trip.end_page {
    if file[index] is :intact(record) { record.trip == trip.number }
  }
}

spec fn is_whole(trip: Trip, file: [Page]) -> Bool {
  (trip.first_page == 0 or begins_another_trip(file, trip.first_page))
    and (trip.end_page == file.size or begins_another_trip(file, trip.end_page))
    and every at in trip.first_page + 1..trip.end_page { not begins_another_trip(file, at) }
}

spec fn begins_another_trip(file: [Page], at: Int) -> Bool {
  file.get(at) is some(:intact(record))
    and number_before(file, at) is some(previous)
    and (record.body is :header(_) or record.trip != previous)
}

// The trip number of the last intact page before this one.
spec fn number_before(file: [Page], at: Int) -> u16? {
  decreases at

  if not (0 < at <= file.size) { return none }
  if file[at - 1] is :intact(record) { record.trip } else { number_before(file, at - 1) }
}

spec fn has_nothing_before_its_header(trip: Trip, file: [Page]) -> Bool {
  trip.end_page <= file.size and every at in trip.first_page..trip.end_page {
    if header_in(file[at]) is not none { opens(trip, file, at) }
  }
}

spec fn has_its_own_title(trip: Trip, file: [Page]) -> Bool {
  trip.end_page <= file.size and any at in trip.first_page..trip.end_page {
    opens(trip, file, at)
      and trip.header == header_in(file[at])
      and file[at] is :intact(record)
      and trip.began.micros() == Int(record.unix_seconds) * 1_000_000
  }
}

// Whether this is the trip's first intact page.
spec fn opens(trip: Trip, file: [Page], at: Int) -> Bool {
  file.get(at) is some(:intact(_))
    and every earlier in trip.first_page..at { file[earlier] is :damaged(_) }
}

spec fn header_in(page: Page) -> Header? {
  if page is :intact(record) and record.body is :header(header) { header } else { none }
}

pub data Unnamed { trip: Trip }

pub Unnamed is Shown {
  fn text(self) -> Text {
    if @trip.header is not none { return "trip {@trip.number} names no container" }
    "trip {@trip.number} has no intact header, so its container is unknown"
  }
}

pub type ChoiceError = not_chosen | not_found(u16) | repeated(u16)

pub ChoiceError is Shown {
  fn text(self) -> Text {
    match self {
      :not_chosen => "the file has several trips, so choose one with --trip"
      :not_found(number) => "the file has no trip {number}"
      :repeated(number) => "the file has more than one trip {number}"
    }
  }
}

// Finds the one trip that has this number, or with no number, the file's only trip.
pub fn choose(trips: [Trip], number: u16?) -> Trip {
  claim succeeds == (trips.count(trip => is_asked_for(trip, number)) == 1)
  claim if succeeds { trips.has(result) and is_asked_for(result, number) }

  wanted = number else {
    [only] = trips else fail ChoiceError.not_chosen
    return only
  }

  match trips.filter(trip => trip.number == wanted) {
    [] => fail ChoiceError.not_found(wanted)
    [only] => only
    else => fail ChoiceError.repeated(wanted)
  }
}

pub spec fn is_asked_for(trip: Trip, number: u16?) -> Bool {
  number is none or number == trip.number
}
