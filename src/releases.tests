import ./fixtures {
  calibrated, cold, damaged_bytes, hourly, passing, quick, time_at, trip_bytes, voyage, warm,
}
import ./logger_files { LoggerFile }

fn waiting(from: Int) -> Standing { :waiting(Count { schedule: quick, from: time_at(from) }) }

fn released(from: Int) -> Standing {
  count = Count { schedule: quick, from: time_at(from) }
  :released(Completion { count, time: time_at(from + 3) })
}

// Container A's standing, and the file that it's from. The files are named "0", "1" and so on.
fn outcome(files: [List<u8>], loaded: Moment = time_at(0)) -> (Text, Standing)? {
  var found = List<Recording>()
  for index, file in files {
    found.append(recordings.in_file("{index}", LoggerFile(file)))
  }

  decision = decide(Container { name: "A", loaded, schedules: [quick] }, Downloads(found))
  ((try decision.judged).file_name, decision.standing)
}

test "rows count from the loading time on, with their earlier calibration" {
  expect outcome([passing()], time_at(1)) == ("0", released(1))
  expect outcome([passing()], time_at(1) + 1s) == ("0", waiting(2))
  expect outcome([passing()], time_at(4)) == ("0", waiting(4))
  expect outcome([passing()], time_at(4) + 1s) == ("0", :held(:no_rows))
}

test "neither an earlier trip nor another container's is judged" {
  expect outcome([passing(), voyage(1, "A", 4, [warm])]) == ("1", :held(:not_cold))
  expect outcome([passing() + voyage(1, "A", 9, [cold])]) == ("0", waiting(9))
  expect outcome([voyage(1, "B", 0, [cold, cold, cold, cold])]) == none
}

test "an earlier trip overlaps by any intact row, in any copy, and by nothing else" {
  expect outcome([passing(), voyage(1, "A", 1, [warm])]) == ("1", :held(:overlapped))

  earlier = voyage(2, "A", -9, [cold])
  out_of_order = earlier + trip_bytes(2, [(1, hourly([0], [0])), (-8, hourly([1], [cold]))])
  expect outcome([passing(), earlier, out_of_order]) == ("0", :held(:overlapped))

  no_row = earlier + trip_bytes(2, [(1, :power_cut), (2, hourly([1], [warm]))])[..255]
  expect outcome([passing(), no_row, voyage(3, "B", -1, [warm, warm, warm])]) == ("0", released(0))
}

test "the longest copy is used, and then the first given" {
  expect outcome([passing()[..each(128, 300)], passing(), passing()]) == ("1", released(0))
}

test "a decision keeps the copy that was judged, even if its number is shared" {
  file = voyage(1, "B", 0, [cold]) + passing()[..256] + passing() + voyage(1, "A", -9, [warm])
  container = Container { name: "A", loaded: time_at(0), schedules: [quick] }
  decision = decide(container, Downloads(recordings.in_file("0", LoggerFile(file))))
  judged = decision.judged else panic("A has a trip")
  expect (decision.standing, judged.bytes.value) == (released(0), passing())
}

test "a copy differs even if it's only by damage" {
  other = each(voyage(1, "A", 0, [warm]), passing()[..128] + damaged_bytes)
  expect outcome([passing(), passing(), other]) == ("0", :held(:copy_differs))
}

test "a copy differs even if it's only by the spelling of its name" {
  expect outcome([passing(), voyage(1, "a", 0, List.filled(5, cold))])
    == ("0", :held(:copy_differs))
}

test "an unnamed trip after a shorter copy holds the container too" {
  unnamed = voyage(2, " ", 4, [warm])
  expect outcome([passing()[..256] + unnamed, passing()]) == ("1", :held(:followed_by_unnamed))
  expect outcome([voyage(1, "A", -9, [cold]) + unnamed, passing(), unnamed]) == ("1", released(0))
}

test "an unnamed trip is later only if it begins after the header and every intact row" {
  held: Standing = :held(:later_unnamed("1"))
  then_no_row = passing() + trip_bytes(1, [(6, :power_cut), (7, hourly([1], [cold]))])[..255]
  expect outcome([then_no_row, voyage(2, "", 4, [warm, warm])]) == ("0", released(0))
  expect outcome([then_no_row, voyage(2, "", 5, [cold])]) == ("0", held)
  expect outcome([voyage(1, "A", 0, [cold]), trip_bytes(2, [(1, :power_cut)])]) == ("0", held)

  late_header = voyage(1, "A", 6, [cold])[..128] + passing()[128..]
  expect outcome([late_header, voyage(2, "", 6, [warm])]) == ("0", released(0))
  expect outcome([late_header, voyage(2, "", 7, [warm])]) == ("0", held)
}

test "a trip can't be trusted even if its fault came before loading" {
  fault = each(calibrated(1, 1), hourly([1], [cold]))
  file = passing() + trip_bytes(1, [(4, fault), (5, hourly([1], [cold, cold, cold, cold]))])
  expect outcome([file], time_at(each(5, 99))) == ("0", :held(:untrusted))
}

test "the first reason to hold a container is the one that's given" {
  untrusted = passing() + trip_bytes(1, [(4, calibrated(1, 1))])
  followed = untrusted + voyage(2, "", 9, [warm])
  unnamed = voyage(4, "", 9, [warm])
  others = unnamed + voyage(3, "A", -1, List.filled(9, cold))
  loaded = time_at(5)
  expect outcome([followed, others, voyage(1, "A", 0, [warm])], loaded)
    == ("0", :held(:copy_differs))
  expect outcome([followed, others], loaded) == ("0", :held(:followed_by_unnamed))
  expect outcome([untrusted, others], loaded) == ("0", :held(:untrusted))
  expect outcome([passing(), others], loaded) == ("0", :held(:overlapped))
  expect outcome([passing(), unnamed], loaded) == ("0", :held(:later_unnamed("1")))
}
