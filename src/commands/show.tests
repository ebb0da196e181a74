import server/scenarios { CommandResult, run_command }

test "trips lists each trip, with its damage" with scenarios {
  with_tool(() => {
    listed = run_command("trips season.fcl").stdout
    expect listed.lines().size == 5
    expect listed.lines()[4]
      == "trip 5: container DEMU0000005, oranges, 388 rows"
        + " from 2027-03-22T00:00:00Z to 2027-04-07T15:00:00Z, 1 damaged page"
  })
}

test "decode prints calibrated temperatures, for one trip or all" with scenarios {
  with_tool(() => {
    singly = [1, 2, 3, 4, 5].map(trip => run_command("decode season.fcl --trip {trip}").stdout)
    expect singly[0].lines()[5] == "page 5    2027-01-01T00:00:00Z    3.92   4.27   4.03"
    expect run_command("decode season.fcl") == CommandResult { stdout: singly.join("") }
  })
}
