import server/scenarios {
  CommandResult, check_all_or_nothing, check_concurrent, main_host, read_file, read_file_bytes,
  run_command, write_file,
}
import ../fixtures { cold, damaged_bytes, hourly, passing, trip_bytes, voyage, warm }
import ../pages { Label }

// Of the sample's containers, this releases 2 and 5, has 3 wait and holds 4.
const vessel_list = """
  schedule citrus 1,2,3 1.11 14d 2h
  schedule citrus 1,2,3 1.67 16d 2h
  schedule loose 1,2,3 1.11 14d 1d
  schedule grapes 1,2,3 0.00 10d 2h
  container DEMU0000002 citrus 2027-01-21T00:00:00Z
  container DEMU0000003 citrus 2027-02-10T00:00:00Z
  container DEMU0000004 grapes 2027-03-02T00:00:00Z
  container DEMU0000005 loose 2027-03-23T00:00:00Z

  """

const release_to_papers = "release ship.txt a.fcl --out-dir papers"
const bad_name = "its name may have only ASCII letters, digits, - and _"

fn file_count() -> Int { main_host().edit_disk(disk => disk.files.size) }
fn two_more_rows() -> List<u8> { trip_bytes(1, [(5, hourly([1], [cold, cold]))]) }

// ship.txt lists these containers, and a.fcl has a trip 1 for each that releases it.
fn with_released(names: [Label], scene: fn()) {
  with_list(quick_list(names), () => {
    write_file("a.fcl", names.flat_map(name => passing(name)))
    scene()
  })
}

// The whole answer for ship.txt and a.fcl, with the reason that each of these trips wasn't saved.
fn unsaved(reasons: [(Str, Str)]) -> CommandResult {
  lines = reasons.map(((name, reason)) => "coldcheck: {name}'s trip can't be saved: {reason}\n")
  CommandResult {
    exit_code: 2,
    stdout: run_command("release ship.txt a.fcl").stdout,
    stderr: lines.join(""),
  }
}

fn differs(name: Str) -> Text {
  "\"papers/{name}.fcl\" already exists and differs, and no file is ever overwritten"
}

test "release saves just the released trips, as extract would" with scenarios {
  with_list(vessel_list, () => {
    stdout = """
      DEMU0000002 RELEASE: season.fcl trip 2, 1.67 C for 16d, cold from 2027-01-21T04:00:00Z, completed 2027-02-06T04:00:00Z
      DEMU0000003 WAIT: season.fcl trip 3, 1.11 C for 14d, cold from 2027-02-16T11:00:00Z, due 2027-03-02T11:00:00Z
      DEMU0000004 HOLD: season.fcl trip 4, no schedule is met or running
      DEMU0000005 RELEASE: season.fcl trip 5, 1.11 C for 14d, cold from 2027-03-23T00:00:00Z, completed 2027-04-06T00:00:00Z
      2 released, 1 waiting, 1 held

      """
    before = file_count()
    expect run_command("release ship.txt season.fcl") == CommandResult { exit_code: 1, stdout }
    expect file_count() == before
    expect run_command("release ship.txt season.fcl --out-dir papers/voyage7")
      == CommandResult { exit_code: 1, stdout }
    expect file_count() == before + 2

    for trip in [2, 5] {
      expect run_command("extract season.fcl --trip {trip} --out {trip}.fcl") == CommandResult {}
      expect bytes_of("papers/voyage7/DEMU000000{trip}.fcl") == bytes_of("{trip}.fcl")
    }

    expect run_command("trips papers/voyage7/DEMU0000005.fcl").stdout
      == "trip 5: container DEMU0000005, oranges, 388 rows"
        + " from 2027-03-22T00:00:00Z to 2027-04-07T15:00:00Z, 1 damaged page\n"
  })
}

test "the importer can release a container from its saved trip" with scenarios {
  with_list(vessel_list, () => {
    expect run_command("release ship.txt season.fcl --out-dir papers/voyage7").exit_code == 1
    write_file(
      "again.txt",
      "schedule citrus 1,2,3 1.67 16d 2h\ncontainer DEMU0000002 citrus 2027-01-21T00:00:00Z\n",
    )
    stdout = """
      DEMU0000002 RELEASE: papers/voyage7/DEMU0000002.fcl trip 2, 1.67 C for 16d, cold from 2027-01-21T04:00:00Z, completed 2027-02-06T04:00:00Z
      1 released, 0 waiting, 0 held

      """
    expect run_command("release again.txt papers/voyage7/DEMU0000002.fcl --out-dir importer")
      == CommandResult { stdout }
    expect bytes_of("importer/DEMU0000002.fcl") == bytes_of("papers/voyage7/DEMU0000002.fcl")
  })
}

test "a release that's refused makes no file or folder" with scenarios {
  with_list(vessel_list, () => {
    before = file_count()
    mistakes = [
      "notes.txt season.fcl --out-dir papers",
      "ship.txt season.fcl missing.fcl --out-dir papers",
      "ship.txt season.fcl notes.txt --out-dir papers",
      "ship.txt season.fcl --out-dir ''",
      "ship.txt season.fcl --out-dir=",
      "ship.txt season.fcl --out-dir papers --out-dir papers",
    ]
    for arguments in mistakes {
      outcome = run_command("release {arguments}")
      expect (outcome.exit_code, outcome.stdout) == (2, "")
      expect file_count() == before and not is_folder("papers")
    }
  })
}

test "the judged copy is saved, though its number is shared and another can't be" with scenarios {
  with_released(["../TEST1", "TEST0000002"], () => {
    longest = passing("TEST0000002") + two_more_rows()
    write_file("a.fcl", voyage(3, "../TEST1", 0, [cold, cold, cold, cold]) + passing("TEST0000002"))
    write_file(
      "b.fcl",
      passing("TEST0000003") + voyage(4, "TEST0000004", 0, [cold, cold, cold, cold]) + longest,
    )
    expect run_command("release ship.txt a.fcl b.fcl --out-dir papers") == CommandResult {
      exit_code: 2,
      stdout: """
        ../TEST1 RELEASE: a.fcl trip 3, 1.11 C for 3h, cold from 2027-01-02T00:00:00Z, completed 2027-01-02T03:00:00Z
        TEST0000002 RELEASE: b.fcl trip 1, 1.11 C for 3h, cold from 2027-01-02T00:00:00Z, completed 2027-01-02T03:00:00Z
        2 released, 0 waiting, 0 held

        """,
      stderr: "coldcheck: ../TEST1's trip can't be saved: {bad_name}\n",
    }

    expect bytes_of("papers/TEST0000002.fcl") == longest
    expect read_file_bytes("TEST1.fcl") is none
  })
}

test "a name may have letters, digits, dashes and underscores" with scenarios {
  with_released(["-AZaz09_"], () => {
    expect run_command(release_to_papers).exit_code == 0
    expect bytes_of("papers/-AZaz09_.fcl") == passing("-AZaz09_")
  })
}

test "any other name is refused before the folder is made" with scenarios {
  name: Label = each("A.1", "..", "A/1", `A\1`, "A:", "@A", "A[", "A*")
  with_released([name], () => {
    expect run_command(release_to_papers) == unsaved([(name, bad_name)])
    expect not is_folder("papers")
  })
}

test "if nothing is released, no folder is made and no name matters" with scenarios {
  with_released(["A", "B.1", "C.1"], () => {
    write_file("a.fcl", voyage(1, "A", 0, [warm]) + voyage(2, "B.1", 0, [cold]))
    expect run_command(release_to_papers) == run_command("release ship.txt a.fcl")
    expect not is_folder("papers")
  })
}

test "each container is named if the folder can't be made" with scenarios {
  with_released(["A", "B"], () => {
    write_file("papers", "keep me")
    reason = `"papers": it isn't a folder`
    expect run_command(release_to_papers) == unsaved([("A", reason), ("B", reason)])
    expect read_file("papers") == "keep me"
  })
}

test "a trip that's already there counts as saved, even on a full disk" with scenarios {
  with_released(["A", "B"], () => {
    write_file("papers/A.fcl", passing("A"))
    usual = run_command("release ship.txt a.fcl")
    expect run_command(release_to_papers) == usual
    expect bytes_of("papers/A.fcl") + bytes_of("papers/B.fcl") == bytes_of("a.fcl")

    main_host().edit_disk(disk => { disk.free_bytes = 0 })
    expect run_command(release_to_papers) == usual
  })
}

test "an earlier morning's copy counts as saved while it shows the period" with scenarios {
  with_released(["TEST0000001"], () => {
    earlier =
      voyage(1, "TEST0000001", 0, [cold, cold, cold]) + trip_bytes(1, [(3, hourly([1], [cold]))])
    write_file("papers/TEST0000001.fcl", earlier)
    write_file("today.fcl", earlier + trip_bytes(1, [(4, hourly([1], [cold, cold]))]))
    stdout = """
      TEST0000001 RELEASE: today.fcl trip 1, 1.11 C for 3h, cold from 2027-01-02T00:00:00Z, completed 2027-01-02T03:00:00Z
      1 released, 0 waiting, 0 held

      """
    expect run_command("release ship.txt today.fcl --out-dir papers") == CommandResult { stdout }

    write_file("later.txt", quick_list(["TEST0000001"], loaded: 1))
    expect run_command("release later.txt today.fcl --out-dir papers") == CommandResult {
      ..refusal("TEST0000001's trip can't be saved: {differs("TEST0000001")}"),
      stdout: stdout.replace("T00:", "T01:").replace("T03:", "T04:"),
    }

    expect bytes_of("papers/TEST0000001.fcl") == earlier
  })
}

test "any file counts as saved just if it begins the trip and releases it alone" with scenarios {
  with_released(["A"], () => {
    var trip = voyage(3, "a", 0, [cold])
    for hour in 1..6 { trip += trip_bytes(3, [(hour, hourly([1], [cold]))]) }
    write_file("a.fcl", trip)

    loaded = each(0..3)
    write_file("ship.txt", quick_list(["A"], loaded))

    // After the header and the calibration, each page has one row. "FL1" is how the next begins.
    page_count = each(0..=8)
    kept = concat([trip[..page_count * 128], each("", "FL1", "x")])
    write_file("papers/A.fcl", kept)
    releases_alone = run_command("release ship.txt papers/A.fcl").exit_code == 0
    expect releases_alone == (page_count - 2 >= loaded + 4)

    expected = if trip.starts_with(kept) and releases_alone {
      run_command("release ship.txt a.fcl")
    } else {
      unsaved([("A", differs("A"))])
    }

    expect run_command(release_to_papers) == expected
    expect bytes_of("papers/A.fcl") == kept
  })
}

test "a file that differs is kept, even if it's a longer copy of the trip" with scenarios {
  with_released(["A", "B"], () => {
    newest = passing("A") + two_more_rows()
    write_file("a.fcl", newest + passing("B"))
    kept = each(
      newest + trip_bytes(1, [(7, :power_cut)]),
      passing("A") + damaged_bytes,
      newest + damaged_bytes,
      List<u8>(),
    )
    write_file("papers/A.fcl", kept)
    expect run_command(release_to_papers) == unsaved([("A", differs("A"))])
    expect (bytes_of("papers/A.fcl"), bytes_of("papers/B.fcl")) == (kept, passing("B"))
  })
}

test "a list is refused if its names would share a file on a disk that ignores case"
    with scenarios {
  with_released(["a", "A"], () => {
    main_host().edit_disk(disk => { disk.ignores_case = true })
    expect run_command(release_to_papers)
      == refusal("line 3 of the list: that container is already listed")
    expect not is_folder("papers")
  })
}

test "two trips never share a file on a disk that ignores case" with scenarios {
  with_released(["a"], () => {
    main_host().edit_disk(disk => { disk.ignores_case = true })
    expect run_command(release_to_papers).exit_code == 0

    // One list can't have both spellings, so the other comes with the next shipment.
    write_file("ship.txt", quick_list(["A"]))
    write_file("a.fcl", passing("A"))
    expect run_command(release_to_papers) == unsaved([("A", differs("A"))])
    expect bytes_of("papers/a.fcl") == passing("a")
  })
}

test "a saved trip stays if its container is later held" with scenarios {
  with_released(["A"], () => {
    expect run_command(release_to_papers).exit_code == 0
    write_file("a.fcl", passing("A") + voyage(4, "A", 9, [warm]))
    expect run_command(release_to_papers) == run_command("release ship.txt a.fcl")
    expect bytes_of("papers/A.fcl") == passing("A")
  })
}

test "a crash never leaves part of a released trip, and the next run saves it" with scenarios {
  with_released(["A"], () => check_all_or_nothing("{release_to_papers}/voyage7"))
}

test "two releases to one folder act as if one ran after the other" with scenarios {
  with_released(["A"], () => {
    write_file("b.fcl", passing("A") + each(List<u8>(), two_more_rows()))
    check_concurrent(release_to_papers, "release ship.txt b.fcl --out-dir papers")
  })
}
