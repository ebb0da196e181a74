import server/scenarios { CommandResult, read_file, run_command }

test "sample writes every trip, or just the chosen ones" with scenarios {
  with_tool(() => {
    expect trip_numbers("season.fcl") == [1, 2, 3, 4, 5]
    expect run_command("sample --scenario power-cut --scenario cold --out two.fcl")
      == CommandResult {}
    expect trip_numbers("two.fcl") == [1, 3]
  })
}

test "sample doesn't overwrite a file" with scenarios {
  with_tool(() => {
    expect run_command("sample --out notes.txt") == refusal(`"notes.txt": it already exists`)
    expect read_file("notes.txt") == "keep me"
  })
}
