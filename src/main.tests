// What the tests in commands/ share. They run the real main on a simulated machine.
import server/scenarios { CommandResult, main_host, read_file_bytes, run_command, write_file }
import ./pages { Label }

const citrus = "--probes 1,2,3 --max-temp 1.11 --duration 14d --max-gap 2h"
const gap_too_long = "the gap must be shorter than the duration"

// The machine starts with notes.txt, and season.fcl, which has the five sample trips.
fn with_tool(scene: fn()) {
  scenarios.run(main, autostart: false, files: [("notes.txt", "keep me")], () => {
    expect run_command("sample --out season.fcl") == CommandResult {}
    scene()
  })
}

// The same, with this list in ship.txt.
fn with_list(list: Str, scene: fn()) {
  with_tool(() => {
    write_file("ship.txt", list)
    scene()
  })
}

// A list whose containers need three cold hours, and were loaded at this hour of 2027-01-02.
fn quick_list(names: [Label], loaded: Int = 0) -> Text {
  time = "2027-01-02T{loaded.zero_pad(2)}:00:00Z"
  "schedule quick 1 1.11 3h 1h\n" + names.map(name => "container {name} quick {time}\n").join("")
}

fn refusal(message: Str) -> CommandResult {
  CommandResult { exit_code: 2, stderr: "coldcheck: {message}\n" }
}

fn bytes_of(name: Str) -> List<u8> { read_file_bytes(name) else panic("the file is missing") }

fn trip_numbers(name: Str) -> List<u16> {
  trips.split(pages.decode_file(bytes_of(name))).map(trip => trip.number)
}

fn is_folder(path: Str) -> Bool { main_host().edit_disk(disk => disk.is_folder(path)) }
