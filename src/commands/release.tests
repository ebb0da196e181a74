import server/scenarios { CommandResult, run_command, write_file }
import ../fixtures { calibrated, cold, damaged_bytes, hourly, trip_bytes, voyage, warm }

test "release answers for each container, in the list's order" with scenarios {
  list = """
    # Any one schedule will do.
    schedule citrus 1,2,3 1.11 14d 2h
    schedule citrus 1,2,3 1.67 16d 2h
    schedule citrus 1,2,3 2.22 18d 2h
    schedule grapes 1,2,3 0.00 10d 2h

    container DEMU0000002 citrus 2027-01-21T00:00:00Z
    container DEMU0000001 citrus 2027-01-01T00:00:00Z
    container DEMU0000003 citrus 2027-02-10T00:00:00Z
    container DEMU0000004 grapes 2027-03-02T00:00:00Z
    container DEMU0000005 citrus 2027-04-07T15:00:01Z
    container DEMU0000009 citrus 2027-01-01T00:00:00Z

    """
  with_list(list, () => {
    stdout = """
      DEMU0000002 RELEASE: season.fcl trip 2, 1.67 C for 16d, cold from 2027-01-21T04:00:00Z, completed 2027-02-06T04:00:00Z
      DEMU0000001 RELEASE: season.fcl trip 1, 1.11 C for 14d, cold from 2027-01-01T04:00:00Z, completed 2027-01-15T04:00:00Z
      DEMU0000003 WAIT: season.fcl trip 3, 1.11 C for 14d, cold from 2027-02-16T11:00:00Z, due 2027-03-02T11:00:00Z
      DEMU0000004 HOLD: season.fcl trip 4, no schedule is met or running
      DEMU0000005 HOLD: season.fcl trip 5, no rows since loading
      DEMU0000009 HOLD: no trip found
      2 released, 1 waiting, 3 held

      """
    expect run_command("release ship.txt season.fcl") == CommandResult { exit_code: 1, stdout }
  })
}

test "a shipment that's all released exits with 0" with scenarios {
  list = """
    container DEMU0000001 citrus 2027-01-03T03:00:00Z
    container\tDEMU0000002  short 2027-01-21T00:00:00Z
    container DEMU0000004 one 2027-03-03T00:00:00Z
    schedule citrus 1,2,3 1.11 14d 2h
    schedule short 1,2,3 1.11 7d 2h
    schedule short 1,2,3 1.67 9d30m 2h
    schedule one 1 1.5 14d 2h
    schedule one 1,2 1.11 14d 2h

    """
  with_list(list.replace("\n", "\r\n"), () => {
    stdout = """
      DEMU0000001 RELEASE: season.fcl trip 1, 1.11 C for 14d, cold from 2027-01-03T03:00:00Z, completed 2027-01-17T03:00:00Z
      DEMU0000002 RELEASE: season.fcl trip 2, 1.67 C for 9d 30m, cold from 2027-01-21T04:00:00Z, completed 2027-01-30T05:00:00Z
      DEMU0000004 RELEASE: season.fcl trip 4, 1.50 C for 14d, cold from 2027-03-03T00:00:00Z, completed 2027-03-17T00:00:00Z
      3 released, 0 waiting, 0 held

      """
    expect run_command("release ship.txt season.fcl") == CommandResult { exit_code: 0, stdout }
  })
}

test "a container that was loaded too late waits" with scenarios {
  list = """
    schedule citrus 1,2,3 1.11 14d 2h
    schedule citrus 1,2,3 1.67 16d 2h
    schedule citrus 1,2,3 2.22 18d 2h
    schedule long 1,2,3 1.11 14d 2h
    schedule long 1,2,3 2.22 18d 2h
    container DEMU0000001 citrus 2027-01-03T03:00:01Z
    container DEMU0000002 long 2027-01-21T00:00:00Z
    container DEMU0000005 citrus 2027-04-07T15:00:00Z

    """
  with_list(list, () => {
    stdout = """
      DEMU0000001 WAIT: season.fcl trip 1, 1.11 C for 14d, cold from 2027-01-03T04:00:00Z, due 2027-01-17T04:00:00Z
      DEMU0000002 WAIT: season.fcl trip 2, 2.22 C for 18d, cold from 2027-01-21T03:00:00Z, due 2027-02-08T03:00:00Z
      DEMU0000005 WAIT: season.fcl trip 5, 1.11 C for 14d, cold from 2027-04-07T15:00:00Z, due 2027-04-21T15:00:00Z
      0 released, 3 waiting, 0 held

      """
    expect run_command("release ship.txt season.fcl") == CommandResult { exit_code: 1, stdout }
  })
}

test "a list that can't be used gets no answer" with scenarios {
  list = """
    schedule citrus 1,2,3 1.11 14d 2h
    container DEMU0000001 citrus 2027-01-01T00:00:00Z

    container DEMU0000001 citrus 2027-01-02T00:00:00Z

    """
  with_list(list, () => {
    expect run_command("release ship.txt season.fcl")
      == refusal("line 4 of the list: that container is already listed")
    write_file("empty.txt", "# Empty")
    expect run_command("release empty.txt season.fcl") == refusal("the list has no container")
    expect run_command("release x season.fcl") == refusal(`"x": no such file or folder`)
  })
}

test "a malformed line is reported before an earlier line's unknown treatment" with scenarios {
  list = """
    container TEST0000001 slow 2027-01-02T00:00:00Z

    # The malformed line is reported first.
    schedule quick 1 1.115 3h 1h

    """
  with_list(list, () => {
    expect run_command("release ship.txt season.fcl")
      == refusal("line 4 of the list: expected a temperature in whole hundredths, such as 1.11")
  })
}

test "release judges a trip whose number is shared, though extract can't choose it" with scenarios {
  list = """
    \u{feff}  # Both schedules end together.
    schedule quick 1 1.67 3h 1h
    schedule quick 1 1.11 3h 1h
    container TEST0000001 quick 2027-01-02T00:00:00Z
    container TEST0000002 quick 2027-01-02T00:00:00Z

    """
  with_list(list, () => {
    write_file("shared.fcl", concat([
      voyage(1, "TEST0000001", 0, List.filled(4, warm)),
      voyage(2, "TEST0000002", 16, List.filled(2, cold)),
      voyage(1, "TEST0000001", 32, List.filled(4, cold)),
    ]))

    expect run_command("extract shared.fcl --trip 1 --out one.fcl")
      == refusal("the file has more than one trip 1")

    stdout = """
      TEST0000001 RELEASE: shared.fcl trip 1, 1.67 C for 3h, cold from 2027-01-03T08:00:00Z, completed 2027-01-03T11:00:00Z
      TEST0000002 WAIT: shared.fcl trip 2, 1.67 C for 3h, cold from 2027-01-02T16:00:00Z, due 2027-01-02T19:00:00Z
      1 released, 1 waiting, 0 held

      """
    expect run_command("release ship.txt shared.fcl") == CommandResult { exit_code: 1, stdout }
  })
}

test "a schedule whose duration and gap are swapped releases nothing" with scenarios {
  list = "schedule quick 1 1.11 1h 3h\ncontainer TEST0000001 quick 2027-01-02T00:00:00Z\n"
  with_list(list, () => {
    write_file("a.fcl", voyage(1, "TEST0000001", 0, [cold, cold, warm, warm, warm, warm]))
    expect run_command("release ship.txt a.fcl {each("", "--out-dir papers")}")
      == refusal("line 1 of the list: {gap_too_long}")
    expect not is_folder("papers")
  })
}

test "only a container's latest trip in all the files is judged" with scenarios {
  list = quick_list(["TEST0000001", "TEST0000002", "TEST0000003", "TEST0000004", "TEST0000005"])
  with_list(list, () => {
    write_file("a.fcl", concat([
      voyage(2, "TEST0000001", 32, [cold, warm]),
      voyage(3, "TEST0000002", 0, [cold, cold]),
      voyage(4, "TEST0000003", 0, [cold, cold, cold, cold]),
      voyage(7, "TEST0000005", 0, [cold, cold, cold, cold]),
      trip_bytes(7, [(3, hourly([1], [cold, cold]))]),
    ]))

    write_file("b.fcl", concat([
      voyage(9, "TEST0000001", 0, [cold, cold, cold, cold]),
      voyage(3, "TEST0000002", 0, [cold, cold]),
      trip_bytes(3, [(2, hourly([1], [cold, cold, warm, warm]))]),
      voyage(4, "TEST0000003", 0, [cold, warm, cold, cold]),
      voyage(5, "TEST0000004", 0, [cold, cold, cold, cold]),
      damaged_bytes,
      trip_bytes(6, [(32, calibrated(1, 1)), (32, hourly([1], [warm, warm]))]),
    ]))

    stdout = """
      TEST0000001 HOLD: a.fcl trip 2, no schedule is met or running
      TEST0000002 HOLD: b.fcl trip 3, b.fcl has a later unnamed trip
      TEST0000003 HOLD: a.fcl trip 4, another copy differs
      TEST0000004 HOLD: b.fcl trip 5, followed by an unnamed trip
      TEST0000005 HOLD: a.fcl trip 7, can't be trusted
      0 released, 0 waiting, 5 held

      """
    expect run_command("release ship.txt a.fcl b.fcl") == CommandResult { exit_code: 1, stdout }
    expect run_command("release ship.txt b.fcl a.fcl b.fcl")
      == CommandResult { exit_code: 1, stdout: stdout.replace("a.fcl trip 4", "b.fcl trip 4") }
  })
}

test "a second logger's rows since loading hold the container, whatever they read" with scenarios {
  list = """
    schedule quick 1 1.11 3h 2h59m59s
    container TEST0000001 quick 2027-01-02T00:00:00Z
    container TEST0000002 quick 2027-01-02T00:00:00Z
    container TEST0000003 quick 2027-01-02T04:00:00Z
    container TEST0000004 quick 2027-01-02T03:00:00Z

    """
  with_list(list, () => {
    write_file("a.fcl", concat([
      voyage(1, "TEST0000001", 0, List.filled(6, warm)),
      voyage(2, "TEST0000002", 0, List.filled(2, warm)),
      voyage(3, "TEST0000003", 0, List.filled(4, warm)),
      voyage(4, "TEST0000004", 0, List.filled(4, cold)),
    ]))

    write_file("b.fcl", concat([
      voyage(5, "TEST0000001", 1, List.filled(5, cold)),
      voyage(6, "TEST0000002", 1, List.filled(5, cold)),
      voyage(7, "TEST0000003", 1, List.filled(7, cold)),
      voyage(8, "TEST0000004", 1, List.filled(4, cold)),
    ]))

    stdout = """
      TEST0000001 HOLD: b.fcl trip 5, another trip overlaps
      TEST0000002 RELEASE: b.fcl trip 6, 1.11 C for 3h, cold from 2027-01-02T01:00:00Z, completed 2027-01-02T04:00:00Z
      TEST0000003 RELEASE: b.fcl trip 7, 1.11 C for 3h, cold from 2027-01-02T04:00:00Z, completed 2027-01-02T07:00:00Z
      TEST0000004 HOLD: b.fcl trip 8, another trip overlaps
      2 released, 0 waiting, 2 held

      """
    expect run_command("release ship.txt {each("a.fcl b.fcl", "b.fcl a.fcl")}")
      == CommandResult { exit_code: 1, stdout }
  })
}

test "a later unnamed trip in any file holds the container" with scenarios {
  list = quick_list(["TEST0000001", "TEST0000002", "TEST0000003"])
  with_list(list, () => {
    write_file("a.fcl", concat([
      voyage(1, "TEST0000001", 0, List.filled(4, cold)),
      voyage(2, "TEST0000002", 0, List.filled(5, cold)),
      voyage(3, "TEST0000003", 16, List.filled(4, cold)),
    ]))

    write_file("b.fcl", damaged_bytes + voyage(4, "TEST0000001", 4, List.filled(4, warm))[128..])
    write_file("c.fcl", voyage(5, " ", 19, List.filled(4, warm)))
    stdout = """
      TEST0000001 HOLD: a.fcl trip 1, b.fcl has a later unnamed trip
      TEST0000002 HOLD: a.fcl trip 2, c.fcl has a later unnamed trip
      TEST0000003 RELEASE: a.fcl trip 3, 1.11 C for 3h, cold from 2027-01-02T16:00:00Z, completed 2027-01-02T19:00:00Z
      1 released, 0 waiting, 2 held

      """
    expect run_command("release ship.txt a.fcl b.fcl c.fcl")
      == CommandResult { exit_code: 1, stdout }
    expect run_command("release ship.txt c.fcl b.fcl a.fcl")
      == CommandResult { exit_code: 1, stdout: stdout.replace("b.fcl", "c.fcl") }
  })
}

test "names that differ only in spaces or case are one container" with scenarios {
  list = quick_list(["TEST0000001", "MSKU1234567", "TEST0000003"])
  with_list(list, () => {
    write_file("a.fcl", concat([
      voyage(1, "TEST0000001", 0, List.filled(4, cold)),
      voyage(2, "msku 123456 7", 0, List.filled(4, cold)),
      voyage(3, "TEST000000-3", 0, List.filled(4, cold)),
    ]))

    write_file("b.fcl", voyage(4, " test0000001 ", 16, List.filled(4, warm)))
    stdout = """
      TEST0000001 HOLD: b.fcl trip 4, no schedule is met or running
      MSKU1234567 RELEASE: a.fcl trip 2, 1.11 C for 3h, cold from 2027-01-02T00:00:00Z, completed 2027-01-02T03:00:00Z
      TEST0000003 HOLD: no trip found
      1 released, 0 waiting, 2 held

      """
    expect run_command("release ship.txt a.fcl b.fcl") == CommandResult { exit_code: 1, stdout }

    // The saved file's name is spelled as in the list, and its header as the logger had it.
    expect run_command("release ship.txt a.fcl b.fcl --out-dir papers").exit_code == 1
    expect run_command("trips papers/MSKU1234567.fcl").stdout
      .starts_with("trip 2: container msku 123456 7, lemons")

    write_file("twice.txt", list.replace("MSKU1234567", "test0000001"))
    expect run_command("release twice.txt a.fcl")
      == refusal("line 3 of the list: that container is already listed")
  })
}

test "one file that can't be read stops the whole shipment" with scenarios {
  with_list(quick_list(["A"]), () => {
    write_file("b.fcl", voyage(1, "A", 0, [cold, cold, cold, cold]))
    expect run_command("release ship.txt b.fcl missing.fcl")
      == refusal(`"missing.fcl": no such file or folder`)
    write_file("bad.fcl", each(damaged_bytes, List<u8>()))
    expect run_command("release ship.txt b.fcl bad.fcl")
      == refusal("bad.fcl: this isn't a logger file, or all of it is damaged")

    outcome = run_command("release ship.txt")
    expect (outcome.exit_code, outcome.stdout) == (2, "")
  })
}
