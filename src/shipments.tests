import ./fixtures { quick }

const good_lines = "schedule quick 1 1.11 3h 1h\ncontainer A quick 1970-01-01T00:00:00Z\n"

test "each container gets its own treatment's schedules, wherever they're listed" {
  lines = [
    "\u{feff}# A comment",
    "container\tB  quick 1970-01-01T01:00:01Z ",
    "schedule quick 1 1.11 3h 1h",
    " \t",
    "  #schedule quick 1 9 1s 9h",
    "schedule Quick 3,2 -0.5 9d30m 90s",
    " container c Quick 1970-01-01T00:00:00Z",
    "schedule quick 1 2 3h 1h",
  ]
  expect parse(lines.join(each("\n", "\r\n"))) == [
    Container {
      name: "B",
      loaded: Moment.epoch() + 1h + 1s,
      schedules: [quick, Limits { ..quick, max_temperature: 2 }],
    },
    Container {
      name: "c",
      loaded: Moment.epoch(),
      schedules: [
        Limits { probes: [3, 2], max_temperature: -0.5, duration: 216h + 30m, max_gap: 90s },
      ],
    },
  ]
}

test "a doubtful line is refused, with its number" {
  cases: List<(Str, Problem)> = [
    ("Schedule quick 1 1.11 3h 1h", :bad_keyword),
    ("schedule quick 1 1.11 3h", :bad_schedule),
    ("schedule quick 1 1.11 9d 30m 1h", :bad_schedule),
    ("schedule quick 1,1 1.11 3h 1h", :bad_probes),
    ("schedule quick 9 1.11 3h 1h", :bad_probes),
    ("schedule quick 1 1.115 3h 1h", :bad_temperature),
    ("schedule quick 1 1.11 0s 1h", :bad_span),
    ("schedule quick 1 1.11 14 1h", :bad_span),
    ("schedule quick 1 1.11 1s1ns 1h", :bad_span),
    ("schedule unused 1 1.11 3h 1.5s", :bad_span),
    ("schedule quick 1 1.11 2h 14d", :gap_too_long),
    ("schedule unused 1 1.11 3h 180m", :gap_too_long),
    ("container B quick", :bad_container),
    ("container B quick 2027-01-01T00:00:00Z # late", :bad_container),
    ("container B quick 2027-01-01", :bad_time),
    ("container B quick 2027-02-29T00:00:00Z", :bad_time),
    ("container B quick 2027-01-01t00:00:00z", :bad_time),
    ("container B quick 2016-12-31T23:59:60Z", :bad_time),
    ("container B quick 2027-01-01T00:00:00.125Z", :bad_time),
    ("container B quick 2027-01-01T00:00:00+00:00", :bad_time),
    ("container B Quick 2027-01-01T00:00:00Z", :unknown_treatment),
    ("container A quick 2027-01-01T00:00:00Z", :listed_twice),
    ("container a quick 2027-01-01T00:00:00Z", :listed_twice),
  ]
  for (line, problem) in cases {
    _ = parse("{good_lines}\n# comment\n{line}\n") catch BadLine(found) {
      expect found == BadLine { number: 5, problem }
      continue
    }

    panic("a doubtful line was accepted")
  }
}

test "only a comment may hold bytes that aren't UTF-8" {
  expect parse(concat([good_lines, "# caf", [0xe9]])) succeeds
  expect parse(concat([good_lines, "caf", [0xe9]])) fails BadLine { number: 3, problem: :not_utf8 }
}

test "a list needs a container" {
  expect parse(each("", "# none\n", "schedule quick 1 1.11 3h 1h\n")) fails NoContainer {}
}
