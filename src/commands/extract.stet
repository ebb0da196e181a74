// The `extract` command.
part of main

fn extract(file: LoggerFile, options: ExtractOptions) {
  claim never panics
  claim if fails {
    trip_for(file.bytes, options.trip) is none or io.save_new failed _
  }

  trip = trips.choose(file.trips, options.trip)
  io.save_new(options.out.path(), trip.bytes_in(file.bytes))
}
