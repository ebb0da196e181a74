import server/scenarios {
  CommandResult, check_all_or_nothing, check_concurrent, read_file_bytes, run_command, write_file,
}

test "a trip that's in doubt is neither checked nor extracted" with scenarios {
  with_tool(() => {
    write_file("twice.fcl", bytes_of("season.fcl") + bytes_of("season.fcl"))
    for command in ["extract", "check {citrus}"] {
      expect run_command("{command} season.fcl --out one.fcl")
        == refusal("the file has several trips, so choose one with --trip")
      expect run_command("{command} twice.fcl --trip 1 --out one.fcl")
        == refusal("the file has more than one trip 1")
    }

    expect read_file_bytes("one.fcl") is none
  })
}

test "the extracted trips add up to the file, even if it's cut short" with scenarios {
  with_tool(() => {
    whole = bytes_of("season.fcl")
    write_file("cut.fcl", whole[..whole.size - 5])
    var joined = List<u8>()
    for trip in 1..=5 {
      expect run_command("extract cut.fcl --trip {trip} --out {trip}.fcl") == CommandResult {}
      expect trip_numbers("{trip}.fcl") == [u16(trip)]
      joined += bytes_of("{trip}.fcl")
    }

    expect joined == bytes_of("cut.fcl")
  })
}

test "a trip that check extracts gets the same report from its own file" with scenarios {
  with_tool(() => {
    for trip in 1..=5 {
      original = run_command("check season.fcl --trip {trip} {citrus} --out {trip}.fcl")
      expect original.exit_code == if trip == 1 { 0 } else { 1 }
      expect run_command("check {trip}.fcl {citrus}") == original
    }
  })
}

test "extracting doesn't overwrite a file, not even its input" with scenarios {
  with_tool(() => {
    before = bytes_of("season.fcl")
    for command in ["extract", "check {citrus}"] {
      expect run_command("{command} season.fcl --trip 1 --out season.fcl")
        == refusal(`"season.fcl": it already exists`)
    }

    expect bytes_of("season.fcl") == before
  })
}

test "a file of two samples still has both after check refuses to overwrite it" with scenarios {
  with_tool(() => {
    expect run_command("sample --scenario damaged --scenario cold --out two.fcl")
      == CommandResult {}
    expect run_command("check two.fcl --trip 1 {citrus} --out two.fcl")
      == refusal(`"two.fcl": it already exists`)
    expect run_command("trips two.fcl") == CommandResult {
      stdout: """
        trip 1: container DEMU0000001, oranges, 388 rows from 2027-01-01T00:00:00Z to 2027-01-17T03:00:00Z
        trip 5: container DEMU0000005, oranges, 388 rows from 2027-03-22T00:00:00Z to 2027-04-07T15:00:00Z, 1 damaged page

        """,
    }
  })
}

test "a crash never leaves part of an extracted trip" with scenarios {
  with_tool(() => check_all_or_nothing("extract season.fcl --trip 1 --out one.fcl"))
}

test "nor does a crash while a trip is checked and extracted" with scenarios {
  with_tool(() => check_all_or_nothing("check season.fcl --trip 1 {citrus} --out one.fcl"))
}

test "two extractions to one name act as if one ran after the other" with scenarios {
  with_tool(
    () => check_concurrent(
      "extract season.fcl --trip 1 --out one.fcl",
      "extract season.fcl --trip 2 --out one.fcl",
    )
  )
}
