// These tests run the real main on a simulated machine.
import server/scenarios { CommandResult, read_file, read_file_bytes, run_command }
import ./pages
import ./trips

// The machine starts with notes.txt, and all.fcl, which has the five sample trips.
fn with_tool(scene: fn()) {
  scenarios.run(main, autostart: false, files: [("notes.txt", "keep me")], () => {
    expect run_command("sample --out all.fcl") == CommandResult {}
    scene()
  })
}

fn refusal(message: Str) -> CommandResult {
  CommandResult { exit_code: 2, stderr: "coldcheck: {message}\n" }
}

fn bytes_of(name: Str) -> List<u8> { read_file_bytes(name) else panic("the file is missing") }

fn trip_numbers(name: Str) -> List<u16> {
  trips.split(pages.decode_file(bytes_of(name))).map(trip => trip.number)
}

test "sample writes every trip, or just the chosen ones" with scenarios {
  with_tool(() => {
    expect trip_numbers("all.fcl") == [1, 2, 3, 4, 5]
    expect run_command("sample --scenario power-cut --scenario cold --out two.fcl")
      == CommandResult {}
    expect trip_numbers("two.fcl") == [1, 3]
  })
}

test "sample doesn't overwrite a file" with scenarios {
  with_tool(() => {
    expect run_command("sample --out notes.txt") == refusal(`"notes.txt": it already exists`)
    expect read_file("notes.txt") == "keep me"
  })
}

test "trips lists each trip, with its damage" with scenarios {
  with_tool(() => {
    listed = run_command("trips all.fcl").stdout
    expect listed.lines().size == 5
    expect listed.lines()[4]
      == "trip 5: container DEMU0000005, oranges, 388 rows"
        + " from 2027-03-22T00:00:00Z to 2027-04-07T15:00:00Z, 1 damaged page"
  })
}

test "decode prints calibrated temperatures, for one trip or all" with scenarios {
  with_tool(() => {
    singly = [1, 2, 3, 4, 5].map(trip => run_command("decode all.fcl --trip {trip}").stdout)
    expect singly[0].lines()[5] == "page 5    2027-01-01T00:00:00Z    3.92   4.27   4.03"
    expect run_command("decode all.fcl") == CommandResult { stdout: singly.join("") }
  })
}

test "a file or a trip that can't be read is refused" with scenarios {
  with_tool(() => {
    expect run_command("decode x") == refusal(`"x": no such file or folder`)
    expect run_command("trips notes.txt")
      == refusal("this isn't a logger file, or all of it is damaged")
    expect run_command("decode all.fcl --trip 6") == refusal("the file has no trip 6")
  })
}
