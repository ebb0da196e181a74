// What the tests in commands/ share. They run the real main on a simulated machine.
import server/scenarios { CommandResult, main_host, read_file_bytes, run_command }

// The machine starts with notes.txt, and all.fcl, which has the five sample trips.
fn with_tool(scene: fn()) {
  scenarios.run(main, autostart: false, files: [("notes.txt", "keep me")], () => {
    expect run_command("sample --out all.fcl") == CommandResult {}
    scene()
  })
}

fn refusal(message: Str) -> CommandResult {
  CommandResult { exit_code: 2, stderr: "coldcheck: {message}\n" }
}

fn bytes_of(name: Str) -> List<u8> { read_file_bytes(name) else panic("the file is missing") }

fn trip_numbers(name: Str) -> List<u16> {
  trips.split(pages.decode_file(bytes_of(name))).map(trip => trip.number)
}

const citrus = "--probes 1,2,3 --max-temp 1.11 --duration 14d --max-gap 2h"

const gap_too_long = "the gap must be shorter than the duration"

fn is_folder(path: Str) -> Bool { main_host().edit_disk(disk => disk.is_folder(path)) }
fn file_count() -> Int { main_host().edit_disk(disk => disk.files.size) }
