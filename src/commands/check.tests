import server/scenarios { CommandResult, read_file_bytes, run_command, write_file }
import ../fixtures { calibrated, cold, damaged_bytes, header, hourly, trip_bytes, voyage }
import ../packing { Reading }

// Checks a sample trip against the citrus limits, with one piece of them changed.
fn check_with(trip: Int, usual: Str, changed: Str) -> CommandResult {
  run_command("check season.fcl --trip {trip} {citrus.replace(usual, changed)}")
}

fn restart_reasons(trip: Int) -> Text {
  outcome = run_command("check season.fcl --trip {trip} {citrus}")
  expect outcome.exit_code == 1
  rest = outcome.stdout.cut_text("count restarted:\n").1 else panic("the count didn't restart")
  rest.cut_text("\ncold from").0.lines().map(line => line.trim()).join("\n")
}

// Four cold hours. Halfway, probe 2 is replaced, and gives this reading before it's calibrated.
fn probe_swap(trip: u16, reading: Reading) -> List<u8> {
  trip_bytes(trip, [
    (0, header("TEST000000{trip}")),
    (0, calibrated(1, 1)),
    (0, calibrated(2, 2)),
    (0, hourly([1, 2], [1040, 1040, 1040, 1040])),
    (2, :probe_replaced(2)),
    (2, hourly([1, 0], [1040, reading])),
    (3, calibrated(2, 3)),
    (3, hourly([1, 3], [1040, 1040, 1040, 1040])),
  ])
}

const four_hours = "--max-temp 1.11 --duration 4h --max-gap 2h"

// The cold sample, as if it had the warm one's number and came after it.
fn cold_trip_as_second() -> List<u8> {
  pages.decode_file(samples.file_of([:cold])).flat_map(page => {
    :intact(record) = page else panic("the cold sample has no damage")
    unix_seconds = record.unix_seconds + 40 * 24 * 3600
    pages.encode(pages.Record { ..record, trip: 2, unix_seconds })
  })
}

test "check reports the qualifying period" with scenarios {
  with_tool(() => {
    expect check_with(1, "1,2,3", "2") == CommandResult {
      stdout: """
        trip 1: container DEMU0000001, oranges
        required: probe 2 at or below 1.11 C for 14d, with no gap over 2h

        before the count began:
          probe 2 was too warm, up to 4.27 C, in 4 readings from 2027-01-01T00:00:00Z to 2027-01-01T03:00:00Z
        cold from 2027-01-01T04:00:00Z to 2027-01-17T03:00:00Z (15d 23h)
          longest gap between cold readings: 1h

        QUALIFIES: cold from 2027-01-01T04:00:00Z to 2027-01-17T03:00:00Z (15d 23h)

        """,
    }
  })
}

test "check gives the reasons for each sample's restart" with scenarios {
  with_tool(() => {
    expect restart_reasons(2)
      == "probe 2 was too warm, up to 1.31 C, in 3 readings"
        + " from 2027-01-27T04:00:00Z to 2027-01-27T06:00:00Z"
    expect restart_reasons(3) == """
      gap of 6h from 2027-02-16T03:00:00Z to 2027-02-16T09:00:00Z
      probe 1 was too warm, up to 1.76 C, in 2 readings from 2027-02-16T09:00:00Z to 2027-02-16T10:00:00Z
      the power was cut at 2027-02-16T04:00:00Z
      """
    expect restart_reasons(4) == """
      gap of 5h from 2027-03-08T03:00:00Z to 2027-03-08T08:00:00Z
      probe 3 had no calibration in 4 readings from 2027-03-08T04:00:00Z to 2027-03-08T07:00:00Z
      probe 3 was replaced at 2027-03-08T04:00:00Z
      """
    expect restart_reasons(5) == """
      gap of 13h from 2027-03-28T03:00:00Z to 2027-03-28T16:00:00Z
      page 17 is damaged
      """
  })
}

test "each limit decides the verdict at its exact edge" with scenarios {
  with_tool(() => {
    expect check_with(2, "1.11", "1.31").exit_code == 0
    expect check_with(2, "1.11", "1.30").exit_code == 1
    expect check_with(2, "1,2,3", "3,1").exit_code == 0
    expect check_with(1, "14d", "15d23h").exit_code == 0
    expect check_with(1, "14d", "15d23h1s").exit_code == 1
    expect check_with(1, "2h", "13d23h59m59s").exit_code == 0
    expect check_with(1, "2h", "14d").exit_code == 2
    expect check_with(5, "2h", "13h").exit_code == 0
    expect check_with(5, "2h", "12h59m59s").exit_code == 1
  })
}

test "every probe in the list is required, wherever it comes" with scenarios {
  with_tool(() => {
    for list in ["2,1,3", "1,2,3", "1,3,2"] {
      outcome = check_with(2, "1,2,3", list)
      expect outcome.exit_code == 1
      expect outcome.stdout.contains("required: probes {list.replace(",", ", ")} at")
    }
  })
}

test "the verdict says how far short a trip fell" with scenarios {
  with_tool(() => {
    expect check_with(1, "14d", "17d").stdout.lines().last()
      == "DOES NOT QUALIFY: the longest cold period is 15d 23h, which is 1d 1h short"
    expect check_with(1, "1.11", "-0.5").stdout.lines().last()
      == "DOES NOT QUALIFY: no reading shows every required probe cold"
  })
}

test "damage within the gap limit is still disclosed" with scenarios {
  with_tool(() => {
    expect check_with(5, "2h", "13h").stdout
      .contains("  longest gap between cold readings: 13h\n  meanwhile, page 17 is damaged\n")
  })
}

test "an uncalibrated reading restarts the count, whatever its value" with scenarios {
  with_tool(() => {
    for reading in [3950, 1, 1040, 4094] {
      write_file("swap.fcl", probe_swap(7, reading))
      expect run_command("check swap.fcl --probes 1,2 {four_hours}") == CommandResult {
        exit_code: 1,
        stdout: """
          trip 7: container TEST0000007, lemons
          required: probes 1, 2 at or below 1.11 C for 4h, with no gap over 2h

          cold from 2027-01-02T00:00:00Z to 2027-01-02T01:00:00Z (1h)
            longest gap between cold readings: 1h
          count restarted:
            probe 2 had no calibration at 2027-01-02T02:00:00Z
            probe 2 was replaced at 2027-01-02T02:00:00Z
          cold from 2027-01-02T03:00:00Z to 2027-01-02T04:00:00Z (1h)
            longest gap between cold readings: 1h

          DOES NOT QUALIFY: the longest cold period is 1h, which is 3h short

          """,
      }
    }
  })
}

test "an uncalibrated probe that isn't required changes nothing" with scenarios {
  with_tool(() => {
    write_file("swap.fcl", probe_swap(7, 3950))
    expect run_command("check swap.fcl --probes 1 {four_hours}") == CommandResult {
      stdout: """
        trip 7: container TEST0000007, lemons
        required: probe 1 at or below 1.11 C for 4h, with no gap over 2h

        cold from 2027-01-02T00:00:00Z to 2027-01-02T04:00:00Z (4h)
          longest gap between cold readings: 1h

        QUALIFIES: cold from 2027-01-02T00:00:00Z to 2027-01-02T04:00:00Z (4h)

        """,
    }
  })
}

test "a new probe that's silent until it's calibrated leaves only a gap" with scenarios {
  with_tool(() => {
    write_file("quiet.fcl", probe_swap(9, 0))
    expect run_command("check quiet.fcl --probes 1,2 {four_hours}") == CommandResult {
      stdout: """
        trip 9: container TEST0000009, lemons
        required: probes 1, 2 at or below 1.11 C for 4h, with no gap over 2h

        cold from 2027-01-02T00:00:00Z to 2027-01-02T04:00:00Z (4h)
          longest gap between cold readings: 2h
          meanwhile, probe 2 was replaced at 2027-01-02T02:00:00Z

        QUALIFIES: cold from 2027-01-02T00:00:00Z to 2027-01-02T04:00:00Z (4h)

        """,
    }
  })
}

test "a trip below zero qualifies across a power cut and a damaged page" with scenarios {
  with_tool(() => {
    start = trip_bytes(6, [
      (0, header("TEST0000006")),
      (0, calibrated(1, 1, offset: 25, gain: 10_050)),
      (0, hourly([1, 0], [784, cold, 784, 0])),
      (2, :power_cut),
    ])
    end = trip_bytes(6, [(3, hourly([1, 0], [784, 0, 784, 0])), (4, :probe_replaced(2))])
    write_file("frost.fcl", start + damaged_bytes + end)
    expect run_command("decode frost.fcl") == CommandResult {
      stdout: """
        trip 6: container TEST0000006, lemons
        page 1    2027-01-02T00:00:00Z  trip began
        page 2    2027-01-02T00:00:00Z  probe 1 calibrated: gain 1.0050, offset 0.25 C
        page 3    2027-01-02T00:00:00Z   -1.92 uncalibrated
        page 3    2027-01-02T01:00:00Z   -1.92 no-signal
        page 4    2027-01-02T02:00:00Z  power cut
        page 5    damaged: its checksum is wrong
        page 6    2027-01-02T03:00:00Z   -1.92 no-signal
        page 6    2027-01-02T04:00:00Z   -1.92 no-signal
        page 7    2027-01-02T04:00:00Z  probe 2 replaced

        """,
    }

    limits = "--probes 1 --max-temp -1.92 --duration 4h --max-gap 2h"
    expect run_command("check frost.fcl {limits}") == CommandResult {
      stdout: """
        trip 6: container TEST0000006, lemons
        required: probe 1 at or below -1.92 C for 4h, with no gap over 2h

        cold from 2027-01-02T00:00:00Z to 2027-01-02T04:00:00Z (4h)
          longest gap between cold readings: 2h
          meanwhile, the power was cut at 2027-01-02T02:00:00Z
          meanwhile, page 5 is damaged
        count stopped:
          the power was cut at 2027-01-02T02:00:00Z

        QUALIFIES: cold from 2027-01-02T00:00:00Z to 2027-01-02T04:00:00Z (4h)

        """,
    }
  })
}

test "a wide gap limit doesn't forgive the sample's uncalibrated readings" with scenarios {
  with_tool(() => {
    expect check_with(4, "2h", "5h") == CommandResult {
      exit_code: 1,
      stdout: """
        trip 4: container DEMU0000004, oranges
        required: probes 1, 2, 3 at or below 1.11 C for 14d, with no gap over 5h

        before the count began:
          probe 1 was too warm, up to 3.92 C, in 4 readings from 2027-03-02T00:00:00Z to 2027-03-02T03:00:00Z
          probe 2 was too warm, up to 4.27 C, in 4 readings from 2027-03-02T00:00:00Z to 2027-03-02T03:00:00Z
          probe 3 was too warm, up to 4.03 C, in 4 readings from 2027-03-02T00:00:00Z to 2027-03-02T03:00:00Z
        cold from 2027-03-02T04:00:00Z to 2027-03-08T03:00:00Z (5d 23h)
          longest gap between cold readings: 1h
        count restarted:
          probe 3 had no calibration in 4 readings from 2027-03-08T04:00:00Z to 2027-03-08T07:00:00Z
          probe 3 was replaced at 2027-03-08T04:00:00Z
        cold from 2027-03-08T08:00:00Z to 2027-03-18T07:00:00Z (9d 23h)
          longest gap between cold readings: 1h

        DOES NOT QUALIFY: the longest cold period is 9d 23h, which is 4d 1h short

        """,
    }
  })
}

test "a doubtful limit is refused, and never rounded or guessed" with scenarios {
  with_tool(() => {
    changes = [
      ("1.11", "1.115"),
      ("1,2,3", "1,2,2"),
      ("1,2,3", "0"),
      ("1,2,3", "9"),
      ("1,2,3", "1,"),
      ("14d", "0s"),
      ("14d", "14"),
      ("2h", "1.5s"),
      ("2h", "-2h"),
      ("2h", "2h --max-gap 9h"),
      (" --max-gap 2h", ""),
    ]
    for (usual, changed) in changes {
      outcome = check_with(1, usual, changed)
      expect (outcome.exit_code, outcome.stdout) == (2, "")
    }
  })
}

test "a trip with a repeated block gets no verdict" with scenarios {
  with_tool(() => {
    start = bytes_of("season.fcl")[..9 * 128]
    write_file("twice.fcl", start + start.last_items(128))
    expect run_command("check twice.fcl {citrus}") == refusal(
      "the trip's times can't be trusted: a reading at 2027-01-01T04:00:00Z"
        + " follows one at 2027-01-01T23:00:00Z"
    )
  })
}

test "a trip whose header is damaged gets no verdict, but can be extracted" with scenarios {
  with_tool(() => {
    rest = trip_bytes(8, [(0, calibrated(1, 1)), (0, hourly([1], List.filled(6, 1040)))])
    write_file("nameless.fcl", List.filled(128, u8('x')) + rest)
    expect run_command("check nameless.fcl --probes 1 {four_hours} --out trip8.fcl")
      == refusal("trip 8 has no intact header, so its container is unknown")
    expect read_file_bytes("trip8.fcl") is none

    expect run_command("extract nameless.fcl --out trip8.fcl") == CommandResult {}
    expect run_command("trips trip8.fcl") == CommandResult {
      stdout: "trip 8: container unknown (no intact header), 6 rows"
        + " from 2027-01-02T00:00:00Z to 2027-01-02T05:00:00Z, 1 damaged page\n",
    }

    expect run_command("decode trip8.fcl").exit_code == 0
  })
}

test "a trip whose container is blank gets no verdict, but can be extracted" with scenarios {
  with_tool(() => {
    write_file("blank.fcl", trip_bytes(1, [
      (0, header(" ".repeat(each(0, 2, 32)))),
      (0, calibrated(1, 1)),
      (0, hourly([1], List.filled(4, 1040))),
    ]))

    limits = "--probes 1 --max-temp 1.11 --duration 3h --max-gap 1h"
    expect run_command("check blank.fcl {limits} --out one.fcl")
      == refusal("trip 1 names no container")
    expect read_file_bytes("one.fcl") is none
    expect run_command("extract blank.fcl --out one.fcl") == CommandResult {}
  })
}

test "a lost header costs just its own trip's verdict, cold or warm" with scenarios {
  with_tool(() => {
    whole = bytes_of("season.fcl")
    lost = trips.split(pages.decode_file(whole))[each(0..5)]
    header = each(List.filled(128, u8(0)), List<u8>())
    at = lost.first_page * 128
    write_file("lost.fcl", whole[..at] + header + whole[at + 128..])
    for trip in 1..=5 {
      outcome = run_command("check lost.fcl --trip {trip} {citrus}")
      if trip == lost.number {
        expect outcome == refusal("trip {trip} has no intact header, so its container is unknown")
      } else {
        expect outcome.exit_code == if trip == 1 { 0 } else { 1 }
        expect outcome.stdout.starts_with("trip {trip}: container DEMU000000{trip}, oranges\n")
      }
    }
  })
}

test "a warm container doesn't pass on the next trip's readings if its header is lost"
    with scenarios {
  with_tool(() => {
    second = cold_trip_as_second()
    for header in [List.filled(128, u8(0)), List<u8>()] {
      write_file("joined.fcl", samples.file_of([:warm]) + header + second[128..])
      expect run_command("check joined.fcl {citrus}") == refusal(
        "the trip can't be trusted, and may be two trips joined:"
          + " page {30 + header.size / 128} repeats probe 1's calibration number"
      )
    }

    expect run_command("decode joined.fcl").exit_code == 0
    expect run_command("extract joined.fcl --out one.fcl") == CommandResult {}
  })
}

test "check doesn't pass two lone readings under a gap as long as the duration" with scenarios {
  with_tool(() => {
    second = trip_bytes(1, [(3, hourly([1], [cold]))])
    write_file("lone.fcl", voyage(1, "TEST0000001", 0, [cold]) + second)
    limits = "--probes 1 --max-temp 1.11 --duration 3h --max-gap {each("180m", "3h1s")}"
    outcome = run_command("check lone.fcl {limits} {each("", "--out one.fcl")}")
    expect (outcome.exit_code, outcome.stdout) == (2, "")
    expect outcome.stderr.contains(gap_too_long)
    expect read_file_bytes("one.fcl") is none
  })
}
