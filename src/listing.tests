import ./fixtures { block, calibrated, damaged, page }

test "every kind of page and value is shown" {
  bodies = [
    calibrated(1, 1, offset: -8, gain: 9_980),
    block([1, 1], [1000, 1000, 0, 4095], interval_seconds: 30),
    :power_cut,
    :power_restored,
    :probe_replaced(2),
  ]
  file = [damaged] + bodies.map(body => page(body, trip: 9))
  var lines = List<Text>()
  each_line(trips.split(file)[0], file, line => lines.push(line))
  expect lines.join("\n") == """
    trip 9: container unknown (no intact header)
    page 1    damaged: its checksum is wrong
    page 2    2027-01-02T00:00:00Z  probe 1 calibrated: gain 0.9980, offset -0.08 C
    page 3    2027-01-02T00:00:00Z   -0.08 uncalibrated
    page 3    2027-01-02T00:00:30Z  no-signal above-scale
    page 4    2027-01-02T00:00:00Z  power cut
    page 5    2027-01-02T00:00:00Z  power restored
    page 6    2027-01-02T00:00:00Z  probe 2 replaced
    """
}
