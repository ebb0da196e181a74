// The commands and their options. The comments on them are the text of --help.
part of main

// Checks a refrigerated container's logger file for an unbroken cold period.
type Command =
  | sample(SampleOptions)                  // write a sample logger file
  | trips(file: cli.File)                  // list a file's trips
  | decode(file: cli.File, DecodeOptions)  // print a file's events and calibrated temperatures
  | check(file: cli.File, CheckOptions)    // look for the cold period that a shipment requires
  // say which of a shipment's containers can be released
  | release(list: cli.File, files: Files, ReleaseOptions)
  | extract(file: cli.File, ExtractOptions)  // copy one trip into its own file

Command is cli.Cli

type Files = List<cli.File> where it.size > 0

data SampleOptions {
  out: cli.File,              // the new file
  scenarios: List<Scenario>,  // write only these trips, and not all five
}

SampleOptions is cli.Cli { scenarios as "--scenario" }

data DecodeOptions {
  trip: u16?,  // print only this trip
}

data CheckOptions {
  trip: u16?,         // the trip to check, if the file has several
  probes: ProbeList,  // the probes that have to stay cold, such as 1,2,3
  max_temp: Celsius,  // the highest temperature allowed, such as 1.11
  duration: Span,     // how long the cold period has to last, such as 14d
  // the longest time allowed from one cold reading to the next, such as 2h
  max_gap: Span,
  out: cli.File?,  // also extract the trip into this new file, whether or not it qualifies
} where max_gap < duration, "the gap must be shorter than the duration"

CheckOptions is cli.Cli { probes as "--probes LIST", max_temp as "--max-temp CELSIUS" }

data ReleaseOptions {
  out_dir: cli.File?,  // also save each released container's trip, as DIR/NAME.fcl
}

ReleaseOptions is cli.Cli { out_dir as "--out-dir DIR" }

data ExtractOptions {
  trip: u16?,     // the trip to copy, if the file has several
  out: cli.File,  // the new file
}
