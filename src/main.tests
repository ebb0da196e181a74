// These tests run the real main on a simulated machine.
import server/scenarios {
  CommandResult, check_all_or_nothing, check_concurrent, main_host, read_file, read_file_bytes,
  run_command, write_file,
}
import ./calibration { Calibration }
import ./fixtures { calibrated, cold, damaged_page, hourly, trip_bytes, voyage, warm }
import ./packing { Reading }
import ./pages { Header, Label }
import ./trips

// The machine starts with notes.txt, and all.fcl, which has the five sample trips.
fn with_tool(scene: fn()) {
  scenarios.run(main, autostart: false, files: [("notes.txt", "keep me")], () => {
    expect run_command("sample --out all.fcl") == CommandResult {}
    scene()
  })
}

fn refusal(message: Str) -> CommandResult {
  CommandResult { exit_code: 2, stderr: "coldcheck: {message}\n" }
}

fn bytes_of(name: Str) -> List<u8> { read_file_bytes(name) else panic("the file is missing") }

fn trip_numbers(name: Str) -> List<u16> {
  trips.split(pages.decode_file(bytes_of(name))).map(trip => trip.number)
}

test "sample writes every trip, or just the chosen ones" with scenarios {
  with_tool(() => {
    expect trip_numbers("all.fcl") == [1, 2, 3, 4, 5]
    expect run_command("sample --scenario power-cut --scenario cold --out two.fcl")
      == CommandResult {}
    expect trip_numbers("two.fcl") == [1, 3]
  })
}

test "sample doesn't overwrite a file" with scenarios {
  with_tool(() => {
    expect run_command("sample --out notes.txt") == refusal(`"notes.txt": it already exists`)
    expect read_file("notes.txt") == "keep me"
  })
}

test "trips lists each trip, with its damage" with scenarios {
  with_tool(() => {
    listed = run_command("trips all.fcl").stdout
    expect listed.lines().size == 5
    expect listed.lines()[4]
      == "trip 5: container DEMU0000005, oranges, 388 rows"
        + " from 2027-03-22T00:00:00Z to 2027-04-07T15:00:00Z, 1 damaged page"
  })
}

test "decode prints calibrated temperatures, for one trip or all" with scenarios {
  with_tool(() => {
    singly = [1, 2, 3, 4, 5].map(trip => run_command("decode all.fcl --trip {trip}").stdout)
    expect singly[0].lines()[5] == "page 5    2027-01-01T00:00:00Z    3.92   4.27   4.03"
    expect run_command("decode all.fcl") == CommandResult { stdout: singly.join("") }
  })
}

test "a file or a trip that can't be read is refused" with scenarios {
  with_tool(() => {
    expect run_command("decode x") == refusal(`"x": no such file or folder`)
    expect run_command("trips notes.txt")
      == refusal("this isn't a logger file, or all of it is damaged")
    expect run_command("decode all.fcl --trip 6") == refusal("the file has no trip 6")
  })
}

const citrus = "--probes 1,2,3 --max-temp 1.11 --duration 14d --max-gap 2h"

// Checks a sample trip against the citrus limits, with one piece of them changed.
fn check_with(trip: Int, usual: Str, changed: Str) -> CommandResult {
  run_command("check all.fcl --trip {trip} {citrus.replace(usual, changed)}")
}

fn restart_reasons(trip: Int) -> Text {
  outcome = run_command("check all.fcl --trip {trip} {citrus}")
  expect outcome.exit_code == 1
  rest = outcome.stdout.cut_text("count restarted:\n").1 else panic("the count didn't restart")
  rest.cut_text("\ncold from").0.lines().map(line => line.trim()).join("\n")
}

test "check reports the qualifying period" with scenarios {
  with_tool(() => {
    expect check_with(1, "1,2,3", "2") == CommandResult {
      stdout: """
        trip 1: container DEMU0000001, oranges
        required: probe 2 at or below 1.11 C for 14d, with no gap over 2h

        before the count began:
          probe 2 was too warm, up to 4.27 C, in 4 readings from 2027-01-01T00:00:00Z to 2027-01-01T03:00:00Z
        cold from 2027-01-01T04:00:00Z to 2027-01-17T03:00:00Z (15d 23h)
          longest gap between cold readings: 1h

        QUALIFIES: cold from 2027-01-01T04:00:00Z to 2027-01-17T03:00:00Z (15d 23h)

        """,
    }
  })
}

test "check gives the reasons for each sample's restart" with scenarios {
  with_tool(() => {
    expect restart_reasons(2)
      == "probe 2 was too warm, up to 1.31 C, in 3 readings"
        + " from 2027-01-27T04:00:00Z to 2027-01-27T06:00:00Z"
    expect restart_reasons(3) == """
      gap of 6h from 2027-02-16T03:00:00Z to 2027-02-16T09:00:00Z
      probe 1 was too warm, up to 1.76 C, in 2 readings from 2027-02-16T09:00:00Z to 2027-02-16T10:00:00Z
      the power was cut at 2027-02-16T04:00:00Z
      """
    expect restart_reasons(4) == """
      gap of 5h from 2027-03-08T03:00:00Z to 2027-03-08T08:00:00Z
      probe 3 had no calibration in 4 readings from 2027-03-08T04:00:00Z to 2027-03-08T07:00:00Z
      probe 3 was replaced at 2027-03-08T04:00:00Z
      """
    expect restart_reasons(5) == """
      gap of 13h from 2027-03-28T03:00:00Z to 2027-03-28T16:00:00Z
      page 17 is damaged
      """
  })
}

test "each limit decides the verdict at its exact edge" with scenarios {
  with_tool(() => {
    expect check_with(2, "1.11", "1.31").exit_code == 0
    expect check_with(2, "1.11", "1.30").exit_code == 1
    expect check_with(2, "1,2,3", "3,1").exit_code == 0
    expect check_with(1, "14d", "15d23h").exit_code == 0
    expect check_with(1, "14d", "15d23h1s").exit_code == 1
    expect check_with(1, "2h", "13d23h59m59s").exit_code == 0
    expect check_with(1, "2h", "14d").exit_code == 2
    expect check_with(5, "2h", "13h").exit_code == 0
    expect check_with(5, "2h", "12h59m59s").exit_code == 1
  })
}

test "every probe in the list is required, wherever it comes" with scenarios {
  with_tool(() => {
    for list in ["2,1,3", "1,2,3", "1,3,2"] {
      outcome = check_with(2, "1,2,3", list)
      expect outcome.exit_code == 1
      expect outcome.stdout.contains("required: probes {list.replace(",", ", ")} at")
    }
  })
}

test "the verdict says how far short a trip fell" with scenarios {
  with_tool(() => {
    expect check_with(1, "14d", "17d").stdout.lines().last()
      == "DOES NOT QUALIFY: the longest cold period is 15d 23h, which is 1d 1h short"
    expect check_with(1, "1.11", "-0.5").stdout.lines().last()
      == "DOES NOT QUALIFY: no reading shows every required probe cold"
  })
}

test "damage within the gap limit is still disclosed" with scenarios {
  with_tool(() => {
    expect check_with(5, "2h", "13h").stdout
      .contains("  longest gap between cold readings: 13h\n  meanwhile, page 17 is damaged\n")
  })
}

// Four cold hours. Halfway, probe 2 is replaced, and gives this reading before it's calibrated.
fn probe_swap(trip: u16, reading: Reading) -> List<u8> {
  trip_bytes(trip, [
    (0, :header(Header { container: "TEST000000{trip}", cargo: "lemons" })),
    (0, calibrated(1, 1)),
    (0, calibrated(2, 2)),
    (0, hourly([1, 2], [1040, 1040, 1040, 1040])),
    (2, :probe_replaced(2)),
    (2, hourly([1, 0], [1040, reading])),
    (3, calibrated(2, 3)),
    (3, hourly([1, 3], [1040, 1040, 1040, 1040])),
  ])
}

const four_hours = "--max-temp 1.11 --duration 4h --max-gap 2h"

test "an uncalibrated reading restarts the count, whatever its value" with scenarios {
  with_tool(() => {
    for reading in [3950, 1, 1040, 4094] {
      write_file("swap.fcl", probe_swap(7, reading))
      expect run_command("check swap.fcl --probes 1,2 {four_hours}") == CommandResult {
        exit_code: 1,
        stdout: """
          trip 7: container TEST0000007, lemons
          required: probes 1, 2 at or below 1.11 C for 4h, with no gap over 2h

          cold from 2027-01-02T00:00:00Z to 2027-01-02T01:00:00Z (1h)
            longest gap between cold readings: 1h
          count restarted:
            probe 2 had no calibration at 2027-01-02T02:00:00Z
            probe 2 was replaced at 2027-01-02T02:00:00Z
          cold from 2027-01-02T03:00:00Z to 2027-01-02T04:00:00Z (1h)
            longest gap between cold readings: 1h

          DOES NOT QUALIFY: the longest cold period is 1h, which is 3h short

          """,
      }
    }
  })
}

test "an uncalibrated probe that isn't required changes nothing" with scenarios {
  with_tool(() => {
    write_file("swap.fcl", probe_swap(7, 3950))
    expect run_command("check swap.fcl --probes 1 {four_hours}") == CommandResult {
      stdout: """
        trip 7: container TEST0000007, lemons
        required: probe 1 at or below 1.11 C for 4h, with no gap over 2h

        cold from 2027-01-02T00:00:00Z to 2027-01-02T04:00:00Z (4h)
          longest gap between cold readings: 1h

        QUALIFIES: cold from 2027-01-02T00:00:00Z to 2027-01-02T04:00:00Z (4h)

        """,
    }
  })
}

test "a new probe that's silent until it's calibrated leaves only a gap" with scenarios {
  with_tool(() => {
    write_file("quiet.fcl", probe_swap(9, 0))
    expect run_command("check quiet.fcl --probes 1,2 {four_hours}") == CommandResult {
      stdout: """
        trip 9: container TEST0000009, lemons
        required: probes 1, 2 at or below 1.11 C for 4h, with no gap over 2h

        cold from 2027-01-02T00:00:00Z to 2027-01-02T04:00:00Z (4h)
          longest gap between cold readings: 2h
          meanwhile, probe 2 was replaced at 2027-01-02T02:00:00Z

        QUALIFIES: cold from 2027-01-02T00:00:00Z to 2027-01-02T04:00:00Z (4h)

        """,
    }
  })
}

test "a trip below zero qualifies across a power cut and a damaged page" with scenarios {
  with_tool(() => {
    start = trip_bytes(6, [
      (0, :header(Header { container: "TEST0000006", cargo: "lemons" })),
      (0, :calibration(1, Calibration { number: 1, gain: 10_050, offset_hundredths: 25 })),
      (0, hourly([1, 0], [784, cold, 784, 0])),
      (2, :power_cut),
    ])
    end = trip_bytes(6, [(3, hourly([1, 0], [784, 0, 784, 0])), (4, :probe_replaced(2))])
    write_file("frost.fcl", start + damaged_page + end)
    expect run_command("decode frost.fcl") == CommandResult {
      stdout: """
        trip 6: container TEST0000006, lemons
        page 1    2027-01-02T00:00:00Z  trip began
        page 2    2027-01-02T00:00:00Z  probe 1 calibrated: gain 1.0050, offset 0.25 C
        page 3    2027-01-02T00:00:00Z   -1.92 uncalibrated
        page 3    2027-01-02T01:00:00Z   -1.92 no-signal
        page 4    2027-01-02T02:00:00Z  power cut
        page 5    damaged: its checksum is wrong
        page 6    2027-01-02T03:00:00Z   -1.92 no-signal
        page 6    2027-01-02T04:00:00Z   -1.92 no-signal
        page 7    2027-01-02T04:00:00Z  probe 2 replaced

        """,
    }

    limits = "--probes 1 --max-temp -1.92 --duration 4h --max-gap 2h"
    expect run_command("check frost.fcl {limits}") == CommandResult {
      stdout: """
        trip 6: container TEST0000006, lemons
        required: probe 1 at or below -1.92 C for 4h, with no gap over 2h

        cold from 2027-01-02T00:00:00Z to 2027-01-02T04:00:00Z (4h)
          longest gap between cold readings: 2h
          meanwhile, the power was cut at 2027-01-02T02:00:00Z
          meanwhile, page 5 is damaged
        count stopped:
          the power was cut at 2027-01-02T02:00:00Z

        QUALIFIES: cold from 2027-01-02T00:00:00Z to 2027-01-02T04:00:00Z (4h)

        """,
    }
  })
}

test "a wide gap limit doesn't forgive the sample's uncalibrated readings" with scenarios {
  with_tool(() => {
    expect check_with(4, "2h", "5h") == CommandResult {
      exit_code: 1,
      stdout: """
        trip 4: container DEMU0000004, oranges
        required: probes 1, 2, 3 at or below 1.11 C for 14d, with no gap over 5h

        before the count began:
          probe 1 was too warm, up to 3.92 C, in 4 readings from 2027-03-02T00:00:00Z to 2027-03-02T03:00:00Z
          probe 2 was too warm, up to 4.27 C, in 4 readings from 2027-03-02T00:00:00Z to 2027-03-02T03:00:00Z
          probe 3 was too warm, up to 4.03 C, in 4 readings from 2027-03-02T00:00:00Z to 2027-03-02T03:00:00Z
        cold from 2027-03-02T04:00:00Z to 2027-03-08T03:00:00Z (5d 23h)
          longest gap between cold readings: 1h
        count restarted:
          probe 3 had no calibration in 4 readings from 2027-03-08T04:00:00Z to 2027-03-08T07:00:00Z
          probe 3 was replaced at 2027-03-08T04:00:00Z
        cold from 2027-03-08T08:00:00Z to 2027-03-18T07:00:00Z (9d 23h)
          longest gap between cold readings: 1h

        DOES NOT QUALIFY: the longest cold period is 9d 23h, which is 4d 1h short

        """,
    }
  })
}

test "a doubtful limit is refused, and never rounded or guessed" with scenarios {
  with_tool(() => {
    changes = [
      ("1.11", "1.115"),
      ("1,2,3", "1,2,2"),
      ("1,2,3", "0"),
      ("1,2,3", "9"),
      ("1,2,3", "1,"),
      ("14d", "0s"),
      ("14d", "14"),
      ("2h", "1.5s"),
      ("2h", "-2h"),
      ("2h", "2h --max-gap 9h"),
      (" --max-gap 2h", ""),
    ]
    for (usual, changed) in changes {
      outcome = check_with(1, usual, changed)
      expect (outcome.exit_code, outcome.stdout) == (2, "")
    }
  })
}

test "a trip that's in doubt is neither checked nor extracted" with scenarios {
  with_tool(() => {
    write_file("twice.fcl", bytes_of("all.fcl") + bytes_of("all.fcl"))
    for command in ["extract", "check {citrus}"] {
      expect run_command("{command} all.fcl --out one.fcl")
        == refusal("the file has several trips, so choose one with --trip")
      expect run_command("{command} twice.fcl --trip 1 --out one.fcl")
        == refusal("the file has more than one trip 1")
    }

    expect read_file_bytes("one.fcl") is none
  })
}

test "a trip with a repeated block gets no verdict" with scenarios {
  with_tool(() => {
    start = bytes_of("all.fcl")[..9 * 128]
    write_file("twice.fcl", start + start.last_items(128))
    expect run_command("check twice.fcl {citrus}") == refusal(
      "the trip's times can't be trusted: a reading at 2027-01-01T04:00:00Z"
        + " follows one at 2027-01-01T23:00:00Z"
    )
  })
}

test "a trip whose header is damaged gets no verdict, but can be extracted" with scenarios {
  with_tool(() => {
    rest = trip_bytes(8, [(0, calibrated(1, 1)), (0, hourly([1], List.filled(6, 1040)))])
    write_file("nameless.fcl", List.filled(128, u8('x')) + rest)
    expect run_command("check nameless.fcl --probes 1 {four_hours} --out trip8.fcl")
      == refusal("trip 8 has no intact header, so its container is unknown")
    expect read_file_bytes("trip8.fcl") is none

    expect run_command("extract nameless.fcl --out trip8.fcl") == CommandResult {}
    expect run_command("trips trip8.fcl") == CommandResult {
      stdout: "trip 8: container unknown (no intact header), 6 rows"
        + " from 2027-01-02T00:00:00Z to 2027-01-02T05:00:00Z, 1 damaged page\n",
    }

    expect run_command("decode trip8.fcl").exit_code == 0
  })
}

test "a trip whose container is blank gets no verdict, but can be extracted" with scenarios {
  with_tool(() => {
    write_file("blank.fcl", trip_bytes(1, [
      (0, :header(Header { container: " ".repeat(each(0, 2, 32)), cargo: "lemons" })),
      (0, calibrated(1, 1)),
      (0, hourly([1], List.filled(4, 1040))),
    ]))

    limits = "--probes 1 --max-temp 1.11 --duration 3h --max-gap 1h"
    expect run_command("check blank.fcl {limits} --out one.fcl")
      == refusal("trip 1 names no container")
    expect read_file_bytes("one.fcl") is none
    expect run_command("extract blank.fcl --out one.fcl") == CommandResult {}
  })
}

test "a lost header costs just its own trip's verdict, cold or warm" with scenarios {
  with_tool(() => {
    whole = bytes_of("all.fcl")
    lost = trips.split(pages.decode_file(whole))[each(0..5)]
    header = each(List.filled(128, u8(0)), List<u8>())
    at = lost.first_page * 128
    write_file("lost.fcl", whole[..at] + header + whole[at + 128..])
    for trip in 1..=5 {
      outcome = run_command("check lost.fcl --trip {trip} {citrus}")
      if trip == lost.number {
        expect outcome == refusal("trip {trip} has no intact header, so its container is unknown")
      } else {
        expect outcome.exit_code == if trip == 1 { 0 } else { 1 }
        expect outcome.stdout.starts_with("trip {trip}: container DEMU000000{trip}, oranges\n")
      }
    }
  })
}

// The cold sample, as if it had the warm one's number and came after it.
fn cold_trip_as_second() -> List<u8> {
  pages.decode_file(samples.file_of([:cold])).flat_map(page => {
    :intact(record) = page else panic("the cold sample has no damage")
    unix_seconds = record.unix_seconds + 40 * 24 * 3600
    pages.encode(pages.Record { ..record, trip: 2, unix_seconds })
  })
}

test "a warm container doesn't pass on the next trip's readings if its header is lost"
    with scenarios {
  with_tool(() => {
    second = cold_trip_as_second()
    for header in [List.filled(128, u8(0)), List<u8>()] {
      write_file("joined.fcl", samples.file_of([:warm]) + header + second[128..])
      expect run_command("check joined.fcl {citrus}") == refusal(
        "the trip can't be trusted, and may be two trips joined:"
          + " page {30 + header.size / 128} repeats probe 1's calibration number"
      )
    }

    expect run_command("decode joined.fcl").exit_code == 0
    expect run_command("extract joined.fcl --out one.fcl") == CommandResult {}
  })
}

test "the extracted trips add up to the file, even if it's cut short" with scenarios {
  with_tool(() => {
    whole = bytes_of("all.fcl")
    write_file("cut.fcl", whole[..whole.size - 5])
    var joined = List<u8>()
    for trip in 1..=5 {
      expect run_command("extract cut.fcl --trip {trip} --out {trip}.fcl") == CommandResult {}
      expect trip_numbers("{trip}.fcl") == [u16(trip)]
      joined += bytes_of("{trip}.fcl")
    }

    expect joined == bytes_of("cut.fcl")
  })
}

test "a trip that check extracts gets the same report from its own file" with scenarios {
  with_tool(() => {
    for trip in 1..=5 {
      original = run_command("check all.fcl --trip {trip} {citrus} --out {trip}.fcl")
      expect original.exit_code == if trip == 1 { 0 } else { 1 }
      expect run_command("check {trip}.fcl {citrus}") == original
    }
  })
}

test "extracting doesn't overwrite a file, not even its input" with scenarios {
  with_tool(() => {
    before = bytes_of("all.fcl")
    for command in ["extract", "check {citrus}"] {
      expect run_command("{command} all.fcl --trip 1 --out all.fcl")
        == refusal(`"all.fcl": it already exists`)
    }

    expect bytes_of("all.fcl") == before
  })
}

test "a file of two samples still has both after check refuses to overwrite it" with scenarios {
  with_tool(() => {
    expect run_command("sample --scenario damaged --scenario cold --out two.fcl")
      == CommandResult {}
    expect run_command("check two.fcl --trip 1 {citrus} --out two.fcl")
      == refusal(`"two.fcl": it already exists`)
    expect run_command("trips two.fcl") == CommandResult {
      stdout: """
        trip 1: container DEMU0000001, oranges, 388 rows from 2027-01-01T00:00:00Z to 2027-01-17T03:00:00Z
        trip 5: container DEMU0000005, oranges, 388 rows from 2027-03-22T00:00:00Z to 2027-04-07T15:00:00Z, 1 damaged page

        """,
    }
  })
}

test "a crash never leaves part of an extracted trip" with scenarios {
  with_tool(() => check_all_or_nothing("extract all.fcl --trip 1 --out one.fcl"))
}

test "nor does a crash while a trip is checked and extracted" with scenarios {
  with_tool(() => check_all_or_nothing("check all.fcl --trip 1 {citrus} --out one.fcl"))
}

test "two extractions to one name act as if one ran after the other" with scenarios {
  with_tool(
    () => check_concurrent(
      "extract all.fcl --trip 1 --out one.fcl",
      "extract all.fcl --trip 2 --out one.fcl",
    )
  )
}

fn release_season(list: Str) -> CommandResult {
  write_file("season.fcl", bytes_of("all.fcl"))
  write_file("ship.txt", list)
  run_command("release ship.txt season.fcl")
}

test "release answers for each container, in the list's order" with scenarios {
  with_tool(() => {
    list = """
      # Any one schedule will do.
      schedule citrus 1,2,3 1.11 14d 2h
      schedule citrus 1,2,3 1.67 16d 2h
      schedule citrus 1,2,3 2.22 18d 2h
      schedule grapes 1,2,3 0.00 10d 2h

      container DEMU0000002 citrus 2027-01-21T00:00:00Z
      container DEMU0000001 citrus 2027-01-01T00:00:00Z
      container DEMU0000003 citrus 2027-02-10T00:00:00Z
      container DEMU0000004 grapes 2027-03-02T00:00:00Z
      container DEMU0000005 citrus 2027-04-07T15:00:01Z
      container DEMU0000009 citrus 2027-01-01T00:00:00Z

      """
    stdout = """
      DEMU0000002 RELEASE: season.fcl trip 2, 1.67 C for 16d, cold from 2027-01-21T04:00:00Z, completed 2027-02-06T04:00:00Z
      DEMU0000001 RELEASE: season.fcl trip 1, 1.11 C for 14d, cold from 2027-01-01T04:00:00Z, completed 2027-01-15T04:00:00Z
      DEMU0000003 WAIT: season.fcl trip 3, 1.11 C for 14d, cold from 2027-02-16T11:00:00Z, due 2027-03-02T11:00:00Z
      DEMU0000004 HOLD: season.fcl trip 4, no schedule is met or running
      DEMU0000005 HOLD: season.fcl trip 5, no rows since loading
      DEMU0000009 HOLD: no trip found
      2 released, 1 waiting, 3 held

      """
    expect release_season(list) == CommandResult { exit_code: 1, stdout }
  })
}

test "a shipment that's all released exits with 0" with scenarios {
  with_tool(() => {
    list = """
      container DEMU0000001 citrus 2027-01-03T03:00:00Z
      container\tDEMU0000002  short 2027-01-21T00:00:00Z
      container DEMU0000004 one 2027-03-03T00:00:00Z
      schedule citrus 1,2,3 1.11 14d 2h
      schedule short 1,2,3 1.11 7d 2h
      schedule short 1,2,3 1.67 9d30m 2h
      schedule one 1 1.5 14d 2h
      schedule one 1,2 1.11 14d 2h

      """
    stdout = """
      DEMU0000001 RELEASE: season.fcl trip 1, 1.11 C for 14d, cold from 2027-01-03T03:00:00Z, completed 2027-01-17T03:00:00Z
      DEMU0000002 RELEASE: season.fcl trip 2, 1.67 C for 9d 30m, cold from 2027-01-21T04:00:00Z, completed 2027-01-30T05:00:00Z
      DEMU0000004 RELEASE: season.fcl trip 4, 1.50 C for 14d, cold from 2027-03-03T00:00:00Z, completed 2027-03-17T00:00:00Z
      3 released, 0 waiting, 0 held

      """
    expect release_season(list.replace("\n", "\r\n")) == CommandResult { exit_code: 0, stdout }
  })
}

test "a container that was loaded too late waits" with scenarios {
  with_tool(() => {
    list = """
      schedule citrus 1,2,3 1.11 14d 2h
      schedule citrus 1,2,3 1.67 16d 2h
      schedule citrus 1,2,3 2.22 18d 2h
      schedule long 1,2,3 1.11 14d 2h
      schedule long 1,2,3 2.22 18d 2h
      container DEMU0000001 citrus 2027-01-03T03:00:01Z
      container DEMU0000002 long 2027-01-21T00:00:00Z
      container DEMU0000005 citrus 2027-04-07T15:00:00Z

      """
    stdout = """
      DEMU0000001 WAIT: season.fcl trip 1, 1.11 C for 14d, cold from 2027-01-03T04:00:00Z, due 2027-01-17T04:00:00Z
      DEMU0000002 WAIT: season.fcl trip 2, 2.22 C for 18d, cold from 2027-01-21T03:00:00Z, due 2027-02-08T03:00:00Z
      DEMU0000005 WAIT: season.fcl trip 5, 1.11 C for 14d, cold from 2027-04-07T15:00:00Z, due 2027-04-21T15:00:00Z
      0 released, 3 waiting, 0 held

      """
    expect release_season(list) == CommandResult { exit_code: 1, stdout }
  })
}

test "a list that can't be used gets no answer" with scenarios {
  with_tool(() => {
    twice = """
      schedule citrus 1,2,3 1.11 14d 2h
      container DEMU0000001 citrus 2027-01-01T00:00:00Z

      container DEMU0000001 citrus 2027-01-02T00:00:00Z

      """
    expect release_season(twice) == refusal("line 4 of the list: that container is already listed")
    expect release_season("# Empty") == refusal("the list has no container")
    expect run_command("release x all.fcl") == refusal(`"x": no such file or folder`)
  })
}

test "a malformed line is reported before an earlier line's unknown treatment" with scenarios {
  with_tool(() => {
    list = """
      container TEST0000001 slow 2027-01-02T00:00:00Z

      # The malformed line is reported first.
      schedule quick 1 1.115 3h 1h

      """
    expect release_season(list)
      == refusal("line 4 of the list: expected a temperature in whole hundredths, such as 1.11")
  })
}

test "release judges a trip whose number is shared, though extract can't choose it" with scenarios {
  with_tool(() => {
    write_file("shared.fcl", concat([
      voyage(1, "TEST0000001", 0, List.filled(4, warm)),
      voyage(2, "TEST0000002", 16, List.filled(2, cold)),
      voyage(1, "TEST0000001", 32, List.filled(4, cold)),
    ]))

    expect run_command("extract shared.fcl --trip 1 --out one.fcl")
      == refusal("the file has more than one trip 1")

    list = """
      \u{feff}  # Both schedules end together.
      schedule quick 1 1.67 3h 1h
      schedule quick 1 1.11 3h 1h
      container TEST0000001 quick 2027-01-02T00:00:00Z
      container TEST0000002 quick 2027-01-02T00:00:00Z

      """
    write_file("ship.txt", list)
    stdout = """
      TEST0000001 RELEASE: shared.fcl trip 1, 1.67 C for 3h, cold from 2027-01-03T08:00:00Z, completed 2027-01-03T11:00:00Z
      TEST0000002 WAIT: shared.fcl trip 2, 1.67 C for 3h, cold from 2027-01-02T16:00:00Z, due 2027-01-02T19:00:00Z
      1 released, 1 waiting, 0 held

      """
    expect run_command("release ship.txt shared.fcl") == CommandResult { exit_code: 1, stdout }
  })
}

const gap_too_long = "the gap must be shorter than the duration"

test "a schedule whose duration and gap are swapped releases nothing" with scenarios {
  with_tool(() => {
    write_file("a.fcl", voyage(1, "TEST0000001", 0, [cold, cold, warm, warm, warm, warm]))
    write_file(
      "swapped.txt",
      "schedule quick 1 1.11 1h 3h\ncontainer TEST0000001 quick 2027-01-02T00:00:00Z\n",
    )
    expect run_command("release swapped.txt a.fcl {each("", "--out-dir papers")}")
      == refusal("line 1 of the list: {gap_too_long}")
    expect not is_folder("papers")
  })
}

test "nor does check pass two lone readings under a gap as long as the duration" with scenarios {
  with_tool(() => {
    second = trip_bytes(1, [(3, hourly([1], [cold]))])
    write_file("lone.fcl", voyage(1, "TEST0000001", 0, [cold]) + second)
    limits = "--probes 1 --max-temp 1.11 --duration 3h --max-gap {each("180m", "3h1s")}"
    outcome = run_command("check lone.fcl {limits} {each("", "--out one.fcl")}")
    expect (outcome.exit_code, outcome.stdout) == (2, "")
    expect outcome.stderr.contains(gap_too_long)
    expect read_file_bytes("one.fcl") is none
  })
}

fn with_yard(scene: fn()) {
  with_tool(() => {
    list = """
      schedule quick 1 1.11 3h 1h
      container TEST0000001 quick 2027-01-02T00:00:00Z
      container TEST0000002 quick 2027-01-02T00:00:00Z
      container TEST0000003 quick 2027-01-02T00:00:00Z
      container TEST0000004 quick 2027-01-02T00:00:00Z
      container TEST0000005 quick 2027-01-02T00:00:00Z

      """
    write_file("yard.txt", list)
    write_file("a.fcl", concat([
      voyage(2, "TEST0000001", 32, [cold, warm]),
      voyage(3, "TEST0000002", 0, [cold, cold]),
      voyage(4, "TEST0000003", 0, [cold, cold, cold, cold]),
      voyage(7, "TEST0000005", 0, [cold, cold, cold, cold]),
      trip_bytes(7, [(3, hourly([1], [cold, cold]))]),
    ]))

    write_file("b.fcl", concat([
      voyage(9, "TEST0000001", 0, [cold, cold, cold, cold]),
      voyage(3, "TEST0000002", 0, [cold, cold]),
      trip_bytes(3, [(2, hourly([1], [cold, cold, warm, warm]))]),
      voyage(4, "TEST0000003", 0, [cold, warm, cold, cold]),
      voyage(5, "TEST0000004", 0, [cold, cold, cold, cold]),
      damaged_page,
      trip_bytes(6, [(32, calibrated(1, 1)), (32, hourly([1], [warm, warm]))]),
    ]))

    scene()
  })
}

test "only a container's latest trip in all the files is judged" with scenarios {
  with_yard(() => {
    stdout = """
      TEST0000001 HOLD: a.fcl trip 2, no schedule is met or running
      TEST0000002 HOLD: b.fcl trip 3, b.fcl has a later unnamed trip
      TEST0000003 HOLD: a.fcl trip 4, another copy differs
      TEST0000004 HOLD: b.fcl trip 5, followed by an unnamed trip
      TEST0000005 HOLD: a.fcl trip 7, can't be trusted
      0 released, 0 waiting, 5 held

      """
    expect run_command("release yard.txt a.fcl b.fcl") == CommandResult { exit_code: 1, stdout }
    expect run_command("release yard.txt b.fcl a.fcl b.fcl")
      == CommandResult { exit_code: 1, stdout: stdout.replace("a.fcl trip 4", "b.fcl trip 4") }
  })
}

test "a second logger's rows since loading hold the container, whatever they read" with scenarios {
  with_tool(() => {
    list = """
      schedule quick 1 1.11 3h 2h59m59s
      container TEST0000001 quick 2027-01-02T00:00:00Z
      container TEST0000002 quick 2027-01-02T00:00:00Z
      container TEST0000003 quick 2027-01-02T04:00:00Z
      container TEST0000004 quick 2027-01-02T03:00:00Z

      """
    write_file("yard.txt", list)
    write_file("a.fcl", concat([
      voyage(1, "TEST0000001", 0, List.filled(6, warm)),
      voyage(2, "TEST0000002", 0, List.filled(2, warm)),
      voyage(3, "TEST0000003", 0, List.filled(4, warm)),
      voyage(4, "TEST0000004", 0, List.filled(4, cold)),
    ]))

    write_file("b.fcl", concat([
      voyage(5, "TEST0000001", 1, List.filled(5, cold)),
      voyage(6, "TEST0000002", 1, List.filled(5, cold)),
      voyage(7, "TEST0000003", 1, List.filled(7, cold)),
      voyage(8, "TEST0000004", 1, List.filled(4, cold)),
    ]))

    stdout = """
      TEST0000001 HOLD: b.fcl trip 5, another trip overlaps
      TEST0000002 RELEASE: b.fcl trip 6, 1.11 C for 3h, cold from 2027-01-02T01:00:00Z, completed 2027-01-02T04:00:00Z
      TEST0000003 RELEASE: b.fcl trip 7, 1.11 C for 3h, cold from 2027-01-02T04:00:00Z, completed 2027-01-02T07:00:00Z
      TEST0000004 HOLD: b.fcl trip 8, another trip overlaps
      2 released, 0 waiting, 2 held

      """
    expect run_command("release yard.txt {each("a.fcl b.fcl", "b.fcl a.fcl")}")
      == CommandResult { exit_code: 1, stdout }
  })
}

test "a later unnamed trip in any file holds the container" with scenarios {
  with_tool(() => {
    list = """
      schedule quick 1 1.11 3h 1h
      container TEST0000001 quick 2027-01-02T00:00:00Z
      container TEST0000002 quick 2027-01-02T00:00:00Z
      container TEST0000003 quick 2027-01-02T00:00:00Z

      """
    write_file("yard.txt", list)
    write_file("a.fcl", concat([
      voyage(1, "TEST0000001", 0, List.filled(4, cold)),
      voyage(2, "TEST0000002", 0, List.filled(5, cold)),
      voyage(3, "TEST0000003", 16, List.filled(4, cold)),
    ]))

    write_file("b.fcl", damaged_page + voyage(4, "TEST0000001", 4, List.filled(4, warm))[128..])
    write_file("c.fcl", voyage(5, " ", 19, List.filled(4, warm)))
    stdout = """
      TEST0000001 HOLD: a.fcl trip 1, b.fcl has a later unnamed trip
      TEST0000002 HOLD: a.fcl trip 2, c.fcl has a later unnamed trip
      TEST0000003 RELEASE: a.fcl trip 3, 1.11 C for 3h, cold from 2027-01-02T16:00:00Z, completed 2027-01-02T19:00:00Z
      1 released, 0 waiting, 2 held

      """
    expect run_command("release yard.txt a.fcl b.fcl c.fcl")
      == CommandResult { exit_code: 1, stdout }
    expect run_command("release yard.txt c.fcl b.fcl a.fcl")
      == CommandResult { exit_code: 1, stdout: stdout.replace("b.fcl", "c.fcl") }
  })
}

test "names that differ only in spaces or case are one container" with scenarios {
  with_tool(() => {
    list = """
      schedule quick 1 1.11 3h 1h
      container TEST0000001 quick 2027-01-02T00:00:00Z
      container MSKU1234567 quick 2027-01-02T00:00:00Z
      container TEST0000003 quick 2027-01-02T00:00:00Z

      """
    write_file("yard.txt", list)
    write_file("a.fcl", concat([
      voyage(1, "TEST0000001", 0, List.filled(4, cold)),
      voyage(2, "msku 123456 7", 0, List.filled(4, cold)),
      voyage(3, "TEST000000-3", 0, List.filled(4, cold)),
    ]))

    write_file("b.fcl", voyage(4, " test0000001 ", 16, List.filled(4, warm)))
    stdout = """
      TEST0000001 HOLD: b.fcl trip 4, no schedule is met or running
      MSKU1234567 RELEASE: a.fcl trip 2, 1.11 C for 3h, cold from 2027-01-02T00:00:00Z, completed 2027-01-02T03:00:00Z
      TEST0000003 HOLD: no trip found
      1 released, 0 waiting, 2 held

      """
    expect run_command("release yard.txt a.fcl b.fcl") == CommandResult { exit_code: 1, stdout }

    // The saved file's name is spelled as in the list, and its header as the logger had it.
    expect run_command("release yard.txt a.fcl b.fcl --out-dir papers").exit_code == 1
    expect run_command("trips papers/MSKU1234567.fcl").stdout
      .starts_with("trip 2: container msku 123456 7, lemons")

    write_file("twice.txt", list.replace("MSKU1234567", "test0000001"))
    expect run_command("release twice.txt a.fcl")
      == refusal("line 3 of the list: that container is already listed")
  })
}

test "one file that can't be read stops the whole shipment" with scenarios {
  with_yard(() => {
    expect run_command("release yard.txt b.fcl missing.fcl")
      == refusal(`"missing.fcl": no such file or folder`)
    write_file("bad.fcl", each(damaged_page, List<u8>()))
    expect run_command("release yard.txt b.fcl bad.fcl")
      == refusal("bad.fcl: this isn't a logger file, or all of it is damaged")

    outcome = run_command("release yard.txt")
    expect (outcome.exit_code, outcome.stdout) == (2, "")
  })
}

// Of the sample's containers, this releases 2 and 5, has 3 wait and holds 4.
fn with_vessel(scene: fn()) {
  with_tool(() => {
    list = """
      schedule citrus 1,2,3 1.11 14d 2h
      schedule citrus 1,2,3 1.67 16d 2h
      schedule loose 1,2,3 1.11 14d 1d
      schedule grapes 1,2,3 0.00 10d 2h
      container DEMU0000002 citrus 2027-01-21T00:00:00Z
      container DEMU0000003 citrus 2027-02-10T00:00:00Z
      container DEMU0000004 grapes 2027-03-02T00:00:00Z
      container DEMU0000005 loose 2027-03-23T00:00:00Z

      """
    write_file("ship.txt", list)
    write_file("season.fcl", bytes_of("all.fcl"))
    scene()
  })
}

fn is_folder(path: Str) -> Bool { main_host().edit_disk(disk => disk.is_folder(path)) }
fn file_count() -> Int { main_host().edit_disk(disk => disk.files.size) }

test "release saves just the released trips, as extract would" with scenarios {
  with_vessel(() => {
    stdout = """
      DEMU0000002 RELEASE: season.fcl trip 2, 1.67 C for 16d, cold from 2027-01-21T04:00:00Z, completed 2027-02-06T04:00:00Z
      DEMU0000003 WAIT: season.fcl trip 3, 1.11 C for 14d, cold from 2027-02-16T11:00:00Z, due 2027-03-02T11:00:00Z
      DEMU0000004 HOLD: season.fcl trip 4, no schedule is met or running
      DEMU0000005 RELEASE: season.fcl trip 5, 1.11 C for 14d, cold from 2027-03-23T00:00:00Z, completed 2027-04-06T00:00:00Z
      2 released, 1 waiting, 1 held

      """
    before = file_count()
    expect run_command("release ship.txt season.fcl") == CommandResult { exit_code: 1, stdout }
    expect file_count() == before
    expect run_command("release ship.txt season.fcl --out-dir papers/voyage7")
      == CommandResult { exit_code: 1, stdout }
    expect file_count() == before + 2

    for trip in [2, 5] {
      expect run_command("extract season.fcl --trip {trip} --out {trip}.fcl") == CommandResult {}
      expect bytes_of("papers/voyage7/DEMU000000{trip}.fcl") == bytes_of("{trip}.fcl")
    }

    expect run_command("trips papers/voyage7/DEMU0000005.fcl").stdout
      == "trip 5: container DEMU0000005, oranges, 388 rows"
        + " from 2027-03-22T00:00:00Z to 2027-04-07T15:00:00Z, 1 damaged page\n"
  })
}

test "the importer can release a container from its saved trip" with scenarios {
  with_vessel(() => {
    expect run_command("release ship.txt season.fcl --out-dir papers/voyage7").exit_code == 1
    write_file(
      "again.txt",
      "schedule citrus 1,2,3 1.67 16d 2h\ncontainer DEMU0000002 citrus 2027-01-21T00:00:00Z\n",
    )
    stdout = """
      DEMU0000002 RELEASE: papers/voyage7/DEMU0000002.fcl trip 2, 1.67 C for 16d, cold from 2027-01-21T04:00:00Z, completed 2027-02-06T04:00:00Z
      1 released, 0 waiting, 0 held

      """
    expect run_command("release again.txt papers/voyage7/DEMU0000002.fcl --out-dir importer")
      == CommandResult { stdout }
    expect bytes_of("importer/DEMU0000002.fcl") == bytes_of("papers/voyage7/DEMU0000002.fcl")
  })
}

test "a release that's refused makes no file or folder" with scenarios {
  with_vessel(() => {
    before = file_count()
    mistakes = [
      "notes.txt season.fcl --out-dir papers",
      "ship.txt season.fcl missing.fcl --out-dir papers",
      "ship.txt season.fcl notes.txt --out-dir papers",
      "ship.txt season.fcl --out-dir ''",
      "ship.txt season.fcl --out-dir=",
      "ship.txt season.fcl --out-dir papers --out-dir papers",
    ]
    for arguments in mistakes {
      outcome = run_command("release {arguments}")
      expect (outcome.exit_code, outcome.stdout) == (2, "")
      expect file_count() == before and not is_folder("papers")
    }
  })
}

const release_to_papers = "release yard.txt a.fcl --out-dir papers"

fn passing(name: Label) -> List<u8> { voyage(3, name, 0, [cold, cold, cold, cold]) }
fn two_more_rows() -> List<u8> { trip_bytes(3, [(4, hourly([1], [cold, cold]))]) }

// yard.txt lists these containers, and a.fcl has a trip 3 for each that releases it.
fn with_released(names: [Label], scene: fn()) {
  with_tool(() => {
    listed = names.map(name => "container {name} quick 2027-01-02T00:00:00Z\n")
    write_file("yard.txt", "schedule quick 1 1.11 3h 1h\n" + listed.join(""))
    write_file("a.fcl", names.flat_map(name => passing(name)))
    scene()
  })
}

// The whole answer for yard.txt and a.fcl, with the reason that each of these trips wasn't saved.
fn unsaved(reasons: [(Str, Str)]) -> CommandResult {
  lines = reasons.map(((name, reason)) => "coldcheck: {name}'s trip can't be saved: {reason}\n")
  CommandResult {
    exit_code: 2,
    stdout: run_command("release yard.txt a.fcl").stdout,
    stderr: lines.join(""),
  }
}

const bad_name = "its name may have only ASCII letters, digits, - and _"

test "the judged copy is saved, though its number is shared and another can't be" with scenarios {
  with_released(["../TEST1", "TEST0000002"], () => {
    longest = passing("TEST0000002") + two_more_rows()
    write_file("a.fcl", voyage(1, "../TEST1", 0, [cold, cold, cold, cold]) + passing("TEST0000002"))
    write_file(
      "b.fcl",
      passing("TEST0000003") + voyage(4, "TEST0000004", 0, [cold, cold, cold, cold]) + longest,
    )
    expect run_command("release yard.txt a.fcl b.fcl --out-dir papers") == CommandResult {
      exit_code: 2,
      stdout: """
        ../TEST1 RELEASE: a.fcl trip 1, 1.11 C for 3h, cold from 2027-01-02T00:00:00Z, completed 2027-01-02T03:00:00Z
        TEST0000002 RELEASE: b.fcl trip 3, 1.11 C for 3h, cold from 2027-01-02T00:00:00Z, completed 2027-01-02T03:00:00Z
        2 released, 0 waiting, 0 held

        """,
      stderr: "coldcheck: ../TEST1's trip can't be saved: {bad_name}\n",
    }

    expect bytes_of("papers/TEST0000002.fcl") == longest
    expect read_file_bytes("TEST1.fcl") is none
  })
}

test "a name may have letters, digits, dashes and underscores" with scenarios {
  with_released(["-AZaz09_"], () => {
    expect run_command(release_to_papers).exit_code == 0
    expect bytes_of("papers/-AZaz09_.fcl") == passing("-AZaz09_")
  })
}

test "any other name is refused before the folder is made" with scenarios {
  name: Label = each("A.1", "..", "A/1", `A\1`, "A:", "@A", "A[", "A*")
  with_released([name], () => {
    expect run_command(release_to_papers) == unsaved([(name, bad_name)])
    expect not is_folder("papers")
  })
}

test "if nothing is released, no folder is made and no name matters" with scenarios {
  with_released(["A", "B.1", "C.1"], () => {
    write_file("a.fcl", voyage(1, "A", 0, [warm]) + voyage(2, "B.1", 0, [cold]))
    expect run_command(release_to_papers) == run_command("release yard.txt a.fcl")
    expect not is_folder("papers")
  })
}

test "each container is named if the folder can't be made" with scenarios {
  with_released(["A", "B"], () => {
    write_file("papers", "keep me")
    reason = `"papers": it isn't a folder`
    expect run_command(release_to_papers) == unsaved([("A", reason), ("B", reason)])
    expect read_file("papers") == "keep me"
  })
}

const a_differs = `"papers/A.fcl" already exists and differs, and no file is ever overwritten`

test "a trip that's already there counts as saved, even on a full disk" with scenarios {
  with_released(["A", "B"], () => {
    write_file("papers/A.fcl", passing("A"))
    usual = run_command("release yard.txt a.fcl")
    expect run_command(release_to_papers) == usual
    expect bytes_of("papers/A.fcl") + bytes_of("papers/B.fcl") == bytes_of("a.fcl")

    main_host().edit_disk(disk => { disk.free_bytes = 0 })
    expect run_command(release_to_papers) == usual
  })
}

test "an earlier morning's copy counts as saved while it shows the period" with scenarios {
  with_released(["TEST0000001"], () => {
    earlier =
      voyage(1, "TEST0000001", 0, [cold, cold, cold]) + trip_bytes(1, [(3, hourly([1], [cold]))])
    write_file("papers/TEST0000001.fcl", earlier)
    write_file("today.fcl", earlier + trip_bytes(1, [(4, hourly([1], [cold, cold]))]))
    stdout = """
      TEST0000001 RELEASE: today.fcl trip 1, 1.11 C for 3h, cold from 2027-01-02T00:00:00Z, completed 2027-01-02T03:00:00Z
      1 released, 0 waiting, 0 held

      """
    expect run_command("release yard.txt today.fcl --out-dir papers") == CommandResult { stdout }

    write_file(
      "later.txt",
      "schedule quick 1 1.11 3h 1h\ncontainer TEST0000001 quick 2027-01-02T01:00:00Z\n",
    )
    expect run_command("release later.txt today.fcl --out-dir papers") == CommandResult {
      ..refusal("TEST0000001's trip can't be saved: {a_differs.replace("A", "TEST0000001")}"),
      stdout: stdout.replace("T00:", "T01:").replace("T03:", "T04:"),
    }

    expect bytes_of("papers/TEST0000001.fcl") == earlier
  })
}

test "any file counts as saved just if it begins the trip and releases it alone" with scenarios {
  with_released(["A"], () => {
    var trip = voyage(3, "a", 0, [cold])
    for hour in 1..6 { trip += trip_bytes(3, [(hour, hourly([1], [cold]))]) }
    write_file("a.fcl", trip)

    loaded = each(0..3)
    write_file(
      "yard.txt",
      "schedule quick 1 1.11 3h 1h\ncontainer A quick 2027-01-02T0{loaded}:00:00Z",
    )

    // After the header and the calibration, each page has one row. "FL1" is how the next begins.
    page_count = each(0..=8)
    kept = concat([trip[..page_count * 128], each("", "FL1", "x")])
    write_file("papers/A.fcl", kept)
    releases_alone = run_command("release yard.txt papers/A.fcl").exit_code == 0
    expect releases_alone == (page_count - 2 >= loaded + 4)

    expected = if trip.starts_with(kept) and releases_alone {
      run_command("release yard.txt a.fcl")
    } else {
      unsaved([("A", a_differs)])
    }

    expect run_command(release_to_papers) == expected
    expect bytes_of("papers/A.fcl") == kept
  })
}

test "a file that differs is kept, even if it's a longer copy of the trip" with scenarios {
  with_released(["A", "B"], () => {
    newest = passing("A") + two_more_rows()
    write_file("a.fcl", newest + passing("B"))
    kept = each(
      newest + trip_bytes(3, [(6, :power_cut)]),
      passing("A") + damaged_page,
      newest + damaged_page,
      List<u8>(),
    )
    write_file("papers/A.fcl", kept)
    expect run_command(release_to_papers) == unsaved([("A", a_differs)])
    expect (bytes_of("papers/A.fcl"), bytes_of("papers/B.fcl")) == (kept, passing("B"))
  })
}

test "two containers never share a file on a disk that ignores case" with scenarios {
  with_released(["a", "A"], () => {
    main_host().edit_disk(disk => { disk.ignores_case = true })
    expect run_command(release_to_papers)
      == refusal("line 3 of the list: that container is already listed")
    expect not is_folder("papers")
  })
}

test "a saved trip stays if its container is later held" with scenarios {
  with_released(["A"], () => {
    expect run_command(release_to_papers).exit_code == 0
    write_file("a.fcl", passing("A") + voyage(4, "A", 9, [warm]))
    expect run_command(release_to_papers) == run_command("release yard.txt a.fcl")
    expect bytes_of("papers/A.fcl") == passing("A")
  })
}

test "a crash never leaves part of a released trip, and the next run saves it" with scenarios {
  with_released(["A"], () => check_all_or_nothing("{release_to_papers}/voyage7"))
}

test "two releases to one folder act as if one ran after the other" with scenarios {
  with_released(["A"], () => {
    write_file("b.fcl", passing("A") + each(List<u8>(), two_more_rows()))
    check_concurrent(release_to_papers, "release yard.txt b.fcl --out-dir papers")
  })
}
