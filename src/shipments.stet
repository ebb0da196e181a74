// Reads a shipment's list of schedules and containers.
must not panic

import time
import ./calibration { Celsius }
import ./limit_values { ProbeList, parse_span }
import ./names
import ./periods { Limits }
import ./wording { timestamp }

const separators = ascii_set(" \t")
const byte_order_mark = "\u{feff}"
const sample_time = "2027-01-01T00:00:00Z"

// A schedule is one set of limits, and any one will do. These are its treatment's, in the list's
// order.
pub data Container { name: Text, loaded: Moment, schedules: List<Limits> }

type Entry =
  | schedule(treatment: Text, Limits)
  | container(name: Text, treatment: Text, loaded: Moment)

pub table Problem   | message: Str {
  not_utf8          | "it isn't UTF-8"
  bad_keyword       | "expected a schedule or a container"
  bad_schedule      | "expected schedule TREATMENT PROBES CELSIUS DURATION GAP"
  bad_container     | "expected container NAME TREATMENT TIME"
  bad_probes        | "expected different probes from 1 to 8, such as 1,2,3"
  bad_temperature   | "expected a temperature in whole hundredths, such as 1.11"
  bad_span          | "the duration and gap must be whole seconds, and at least 1s, such as 14d"
  gap_too_long      | "the gap must be shorter than the duration"
  bad_time          | "expected a loading time such as {sample_time}"
  unknown_treatment | "no schedule has that treatment's name"
  listed_twice      | "that container is already listed"
}

pub data BadLine { number: Int, problem: Problem }

pub BadLine is Shown {
  fn text(self) -> Text { "line {@number} of the list: {@problem.message}" }
}

pub data NoContainer {}

pub NoContainer is Shown {
  fn text(self) -> Text { "the list has no container" }
}

pub fn parse(list: [u8]) -> List<Container> {
  claim if succeeds { not result.is_empty() and have_different_names(result) }

  var treatments = Map<Text, List<Limits>>(), listed = List<(Int, Text, Text, Moment)>()
  for index, line in (list.strip_prefix(byte_order_mark) else list).lines() {
    number = index + 1
    entry = parse_line(line) catch problem { fail BadLine { number, problem } }
    match entry {
      some(:schedule(treatment, schedule)) => treatments.get_or_insert(treatment, []).push(schedule)
      some(:container(name, treatment, loaded)) => listed.push((number, name, treatment, loaded))
      none => {}
    }
  }

  var containers = List<Container>(), seen = Set<List<u8>>()
  for (number, name, treatment, loaded) in listed {
    invariant every container in containers { seen.has(names.key(container.name)) }

    schedules = treatments.get(treatment) else fail BadLine { number, problem: :unknown_treatment }
    if not seen.add(names.key(name)) { fail BadLine { number, problem: :listed_twice } }
    containers.push(Container { name, loaded, schedules })
  }

  if containers.is_empty() { fail NoContainer {} }
  containers
}

spec fn have_different_names(containers: [Container]) -> Bool {
  every later in 0..containers.size {
    every earlier in 0..later {
      names.key(containers[earlier].name) != names.key(containers[later].name)
    }
  }
}

// Returns none for a blank line or a comment.
fn parse_line(line: [u8]) -> Entry? {
  if line.get(line.skip(0, separators)) is none | some('#') { return none }
  text = line.utf8() else fail Problem.not_utf8
  match text.split_in(separators).filter(word => not word.is_empty()) {
    ["schedule", treatment, probes, temperature, duration, gap] =>
      :schedule(treatment, parse_schedule(probes, temperature, duration, gap))
    ["container", name, treatment, loaded] =>
      :container(name, treatment, parse_time(loaded) else fail Problem.bad_time)
    ["schedule", ..] => fail Problem.bad_schedule
    ["container", ..] => fail Problem.bad_container
    else => fail Problem.bad_keyword
  }
}

fn parse_schedule(probe_list: Str, temperature: Str, length: Str, gap: Str) -> Limits {
  probes = ProbeList.read(probe_list)?.probes else fail Problem.bad_probes
  max_temperature = Celsius.read(temperature) else fail Problem.bad_temperature
  duration = parse_span(length) else fail Problem.bad_span
  max_gap = parse_span(gap) else fail Problem.bad_span
  if max_gap >= duration { fail Problem.gap_too_long }

  Limits { probes, max_temperature, duration, max_gap }
}

// time.parse alone would also take an offset, a fraction or a leap second.
fn parse_time(word: Str) -> Moment? {
  moment = try time.parse(word)
  if word.size == sample_time.size and timestamp(moment) == word { moment } else { none }
}
