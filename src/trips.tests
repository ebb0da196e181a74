const lemons = Header { container: "A", cargo: "lemons" }
const damaged = Page.damaged(:bad_checksum)
const began = Moment.epoch()

fn header(trip: u16) -> Page {
  :intact(pages.Record { trip, unix_seconds: 0, body: :header(lemons) })
}

fn event(trip: u16) -> Page {
  :intact(pages.Record { trip, unix_seconds: 0, body: :power_cut })
}

test "a damaged page goes with the trip before it" {
  expect split([header(1), event(1), damaged, header(2)]) == [
    Trip { number: 1, header: lemons, began, first_page: 0, end_page: 3 },
    Trip { number: 2, header: lemons, began, first_page: 3, end_page: 4 },
  ]
}

test "a trip whose header is damaged doesn't join the one before it" {
  expect split([damaged, event(1), damaged, event(2)]) == [
    Trip { number: 1, header: none, began, first_page: 0, end_page: 3 },
    Trip { number: 2, header: none, began, first_page: 3, end_page: 4 },
  ]
}

test "a trip is chosen only if there's no doubt which is meant" {
  trips = split([header(1), header(2), header(2)])
  expect choose(trips, 1) == trips[0]
  expect choose(trips[..1], none) == trips[0]
  expect choose(trips, none) fails :not_chosen
  expect choose(trips, 2) fails :repeated(2)
  expect choose(trips, 3) fails :not_found(3)
}

test "a header begins a trip, with its own container, even if the number is the same" {
  limes = Header { container: "B", cargo: "limes" }
  second = Page.intact(pages.Record { trip: 1, unix_seconds: 0, body: :header(limes) })
  expect split([header(1), damaged, event(1), second]) == [
    Trip { number: 1, header: lemons, began, first_page: 0, end_page: 3 },
    Trip { number: 1, header: limes, began, first_page: 3, end_page: 4 },
  ]
}

// FORMAT.md rules this numbering out, and README.md warns of what it could hide.
test "a damaged header that repeats the last trip's number looks like any other damaged page" {
  expect split([header(1), event(1), damaged, event(1)])
    == [Trip { number: 1, header: lemons, began, first_page: 0, end_page: 4 }]
}
