// These tests run the real main on a simulated machine.
import server/scenarios { CommandResult, read_file, read_file_bytes, run_command }
import ./pages
import ./trips

// The machine starts with notes.txt, and all.fcl, which has the five sample trips.
fn with_tool(scene: fn()) {
  scenarios.run(main, autostart: false, files: [("notes.txt", "keep me")], () => {
    expect run_command("sample --out all.fcl") == CommandResult {}
    scene()
  })
}

fn refusal(message: Str) -> CommandResult {
  CommandResult { exit_code: 2, stderr: "coldcheck: {message}\n" }
}

fn bytes_of(name: Str) -> List<u8> { read_file_bytes(name) else panic("the file is missing") }

fn trip_numbers(name: Str) -> List<u16> {
  trips.split(pages.decode_file(bytes_of(name))).map(trip => trip.number)
}

test "sample writes every trip, or just the chosen ones" with scenarios {
  with_tool(() => {
    expect trip_numbers("all.fcl") == [1, 2, 3, 4, 5]
    expect run_command("sample --scenario power-cut --scenario cold --out two.fcl")
      == CommandResult {}
    expect trip_numbers("two.fcl") == [1, 3]
  })
}

test "sample doesn't overwrite a file" with scenarios {
  with_tool(() => {
    expect run_command("sample --out notes.txt") == refusal(`"notes.txt": it already exists`)
    expect read_file("notes.txt") == "keep me"
  })
}
