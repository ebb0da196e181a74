// The `trips` and `decode` commands, which show a file without judging it.
part of main

fn list_trips(file: LoggerFile) {
  claim never panics

  for trip in file.trips { Console.print(listing.summary(trip, file.pages)) }
}

fn decode(file: LoggerFile, options: DecodeOptions) {
  claim never panics

  chosen: List<Trip> = if options.trip is none {
    file.trips
  } else {
    [trips.choose(file.trips, options.trip)]
  }

  for trip in chosen {
    listing.each_line(trip, file.pages, line => Console.print(line))
  }
}
