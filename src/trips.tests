import ./fixtures { damaged, header, page, time_at }

const lemons = Header { container: "A", cargo: "lemons" }
const began = time_at(0)

test "a damaged page goes with the trip before it" {
  file = [page(header("A")), page(:power_cut), damaged, page(header("A"), trip: 2)]
  expect split(file) == [
    Trip { number: 1, header: lemons, began, first_page: 0, end_page: 3 },
    Trip { number: 2, header: lemons, began, first_page: 3, end_page: 4 },
  ]
}

test "a trip whose header is damaged doesn't join the one before it" {
  file = [damaged, page(:power_cut), damaged, page(:power_cut, trip: 2)]
  expect split(file) == [
    Trip { number: 1, header: none, began, first_page: 0, end_page: 3 },
    Trip { number: 2, header: none, began, first_page: 3, end_page: 4 },
  ]
}

test "a trip is chosen only if there's no doubt which is meant" {
  trips = split([page(header("A")), page(header("A"), trip: 2), page(header("A"), trip: 2)])
  expect choose(trips, 1) == trips[0]
  expect choose(trips[..1], none) == trips[0]
  expect choose(trips, none) fails :not_chosen
  expect choose(trips, 2) fails :repeated(2)
  expect choose(trips, 3) fails :not_found(3)
}

test "a header begins a trip, with its own container, even if the number is the same" {
  limes = Header { container: "B", cargo: "limes" }
  second = page(:header(limes))
  file = [page(header("A")), damaged, page(:power_cut), second]
  expect split(file) == [
    Trip { number: 1, header: lemons, began, first_page: 0, end_page: 3 },
    Trip { number: 1, header: limes, began, first_page: 3, end_page: 4 },
  ]
}

// FORMAT.md rules this numbering out, and README.md warns of what it could hide.
test "a damaged header that repeats the last trip's number looks like any other damaged page" {
  file = [page(header("A")), page(:power_cut), damaged, page(:power_cut)]
  expect split(file) == [Trip { number: 1, header: lemons, began, first_page: 0, end_page: 4 }]
}
