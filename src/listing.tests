fn page(body: Body) -> Page { :intact(pages.Record { trip: 9, unix_seconds: 60, body }) }

test "every kind of page and value is shown" {
  file = [
    Page.damaged(:bad_checksum),
    page(:calibration(1, calibration.Calibration {
      number: 1,
      gain: 9_980,
      offset_hundredths: -8,
    })),
    page(:block(pages.Block {
      interval_seconds: 30,
      probe_count: 2,
      calibration_numbers: [1; 8],
      readings: [1000, 1000, 0, 4095],
    })),
    page(:power_cut),
    page(:power_restored),
    page(:probe_replaced(2)),
  ]
  var lines = List<Text>()
  each_line(trips.split(file)[0], file, line => lines.push(line))
  expect lines.join("\n") == """
    trip 9: container unknown (no intact header)
    page 1    damaged: its checksum is wrong
    page 2    1970-01-01T00:01:00Z  probe 1 calibrated: gain 0.9980, offset -0.08 C
    page 3    1970-01-01T00:01:00Z   -0.08 uncalibrated
    page 3    1970-01-01T00:01:30Z  no-signal above-scale
    page 4    1970-01-01T00:01:00Z  power cut
    page 5    1970-01-01T00:01:00Z  power restored
    page 6    1970-01-01T00:01:00Z  probe 2 replaced
    """
}
