import ./fixtures { damaged_bytes, header, page_bytes }

fn latest_numbers(file: [u8], name: Str) -> List<u16> {
  downloads = Downloads(in_file("a", LoggerFile(file)))
  latest_copies(downloads.recordings_of(name)).map(recording => recording.trip.number)
}

test "the latest trip goes by its header's time, and not by its number, place or last page" {
  file = concat([
    damaged_bytes,
    page_bytes(header("A"), at: 51s, trip: 2),
    page_bytes(header("A"), at: 50s, trip: 9),
    page_bytes(:power_cut, at: 99s, trip: 9),
    page_bytes(header("B"), at: 60s, trip: 1),
  ])
  expect latest_numbers(file, "A") == [2]
}

test "trips that tie are copies, whatever their numbers" {
  file = concat([
    page_bytes(header("A"), at: 5s, trip: 3),
    page_bytes(header("A"), at: 4s, trip: 2),
    page_bytes(header("A"), at: 5s, trip: 1),
  ])
  expect latest_numbers(file, "A") == [3, 1]
}

test "a container's name has to match, but for spaces and case" {
  file = concat([
    page_bytes(header("a"), trip: 1),
    page_bytes(header("A "), trip: 2),
    page_bytes(header("AB"), trip: 3),
    page_bytes(header(" "), trip: 4),
  ])
  expect latest_numbers(file, each("A", "a")) == [1, 2]
}

test "only the trip directly before an unnamed one is marked" {
  unnamed = each(
    page_bytes(:power_cut, trip: 3),
    page_bytes(header(""), trip: 3),
    page_bytes(header("  "), trip: 3),
  )
  file = concat([
    page_bytes(header("A"), trip: 1),
    page_bytes(header(" B"), trip: 2),
    unnamed,
    page_bytes(header("C"), trip: 4),
  ])
  expect in_file("a", LoggerFile(file)).map(found => found.precedes_unnamed)
    == [false, true, false, false]
}
