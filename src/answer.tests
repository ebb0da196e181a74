import ./periods { Limits }

fn due_after(days: Int) -> Text {
  schedule = Limits { probes: [1], max_temperature: 0, duration: 24h * days, max_gap: 1h }
  due_time(Count { schedule, from: Moment.epoch() + 1s })
}

test due_after {
  59               => "1970-03-01T00:00:01Z"
  146_097 * 21 - 1 => "10369-12-31T00:00:01Z"
  146_097 * 90     => "37970-01-01T00:00:01Z"
}

test "a file's name can't give a container a second line" {
  decision = Decision { file_name: "x\nA RELEASE: y", trip: 1000, standing: :held(:no_rows) }
  expect line("A", decision) == `A HOLD: x\nA RELEASE: y trip 1000, no rows since loading`
}
