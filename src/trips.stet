// Divides a file's pages into trips.
must not panic

import ./pages { Header, Page, page_size }

// The header is none if it's damaged or missing. `end_page` is one past the trip's last page.
pub data Trip { number: u16, header: Header?, first_page: Size, end_page: Size }
  where first_page < end_page

pub fn Trip.pages_in(self, file: [Page]) -> [Page] {
  require @end_page <= file.size

  file[@first_page..@end_page]
}

// The trip as a file of its own. The bytes aren't encoded again, so that damage stays damage.
pub fn Trip.bytes_in(self, file: [u8]) -> [u8] {
  require @end_page <= file.size.ceil_div(page_size)

  // The file's last page may be cut short.
  file[@first_page * page_size..min(@end_page * page_size, file.size)]
}

pub fn split(file: [Page]) -> List<Trip> {
  // Every page is in exactly one trip, unless they're all damaged.
  claim result.is_empty() == file.all(page => page is :damaged(_))
  claim covers(result, file.size)

  // No trip holds another trip's records.
  claim every trip in result { holds_only_its_own(trip, file) }

  var trips = List<Trip>()
  for index, page in file {
    if page is :intact(record)
        and (record.body is :header(_) or trips.last()?.number != record.trip) {
      trips.push(Trip {
        number: record.trip,
        header: if record.body is :header(header) { header } else { none },
        first_page: if trips.is_empty() { 0 } else { index },
        end_page: index + 1,
      })
    } else if edit trips.last() is some(current) {
      current.end_page = index + 1
    }
  }

  trips
}

spec fn covers(trips: [Trip], page_count: Int) -> Bool {
  if trips.size == 0 { return true }
  trips[0].first_page == 0
    and trips[trips.size - 1].end_page == page_count
    and every index in 1..trips.size { trips[index].first_page == trips[index - 1].end_page }
}

spec fn holds_only_its_own(trip: Trip, file: [Page]) -> Bool {
  trip.end_page <= file.size and every index in trip.first_page..trip.end_page {
    if file[index] is :intact(record) { record.trip == trip.number }
  }
}

pub type ChoiceError = not_chosen | not_found(u16) | repeated(u16)

pub ChoiceError is Shown {
  fn text(self) -> Text {
    match self {
      :not_chosen => "the file has several trips, so choose one with --trip"
      :not_found(number) => "the file has no trip {number}"
      :repeated(number) => "the file has more than one trip {number}"
    }
  }
}

// Finds the one trip that has this number, or with no number, the file's only trip.
pub fn choose(trips: [Trip], number: u16?) -> Trip {
  wanted = number else {
    [only] = trips else fail ChoiceError.not_chosen
    return only
  }

  match trips.filter(trip => trip.number == wanted) {
    [] => fail ChoiceError.not_found(wanted)
    [only] => only
    else => fail ChoiceError.repeated(wanted)
  }
}
