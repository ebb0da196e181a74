import server/scenarios { run_command }

test "a file or a trip that can't be read is refused" with scenarios {
  with_tool(() => {
    expect run_command("decode x") == refusal(`"x": no such file or folder`)
    expect run_command("trips notes.txt")
      == refusal("this isn't a logger file, or all of it is damaged")
    expect run_command("decode season.fcl --trip 6") == refusal("the file has no trip 6")
  })
}
