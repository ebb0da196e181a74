import ./pages { Header, Label, Record }

const damaged: [u8] = [0; 128]

fn header(trip: u16, container: Label, unix_seconds: u32) -> List<u8> {
  pages.encode(Record { trip, unix_seconds, body: :header(Header { container, cargo: "lemons" }) })
}

fn event(trip: u16, unix_seconds: u32) -> List<u8> {
  pages.encode(Record { trip, unix_seconds, body: :power_cut })
}

fn latest_numbers(file: [u8], name: Str) -> List<u16> {
  downloads = Downloads(in_file("a", LoggerFile(file)))
  latest_copies(downloads.recordings_of(name)).map(recording => recording.trip.number)
}

test "the latest trip goes by its header's time, and not by its number, place or last page" {
  file = concat([damaged, header(2, "A", 51), header(9, "A", 50), event(9, 99), header(1, "B", 60)])
  expect latest_numbers(file, "A") == [2]
}

test "trips that tie are copies, whatever their numbers" {
  expect latest_numbers(header(3, "A", 5) + header(2, "A", 4) + header(1, "A", 5), "A") == [3, 1]
}

test "a container's name has to match, but for spaces and case" {
  file = header(1, "a", 0) + header(2, "A ", 0) + header(3, "AB", 0) + header(4, " ", 0)
  expect latest_numbers(file, each("A", "a")) == [1, 2]
}

test "only the trip directly before an unnamed one is marked" {
  unnamed = each(event(3, 0), header(3, "", 0), header(3, "  ", 0))
  file = header(1, "A", 0) + header(2, " B", 0) + unnamed + header(4, "C", 0)
  expect in_file("a", LoggerFile(file)).map(found => found.precedes_unnamed)
    == [false, true, false, false]
}
