fn calibrated(reading: Reading, gain: Gain = 10_000, offset: i16 = 0) -> Value {
  value_of(reading, Calibration { number: 1, gain, offset_hundredths: offset })
}

test "the scale runs from -9.99 to 30.94" {
  expect calibrated(1) == :celsius(-9.99)
  expect calibrated(1000) == :celsius(0)
  expect calibrated(4094) == :celsius(30.94)
}

test "the gain is applied before the offset" {
  expect calibrated(1100, gain: 15_000, offset: -20) == :celsius(1.30)
}

test "a fraction of a hundredth rounds toward warm, on both sides of zero" {
  expect calibrated(1100, gain: 10_001) == :celsius(1.01)
  expect calibrated(900, gain: 9_999) == :celsius(-0.99)
}

test "the ends of the scale aren't temperatures, whatever the calibration" {
  expect calibrated(0) == :no_signal
  expect calibrated(4095, offset: -32_768) == :above_scale
  expect value_of(4095, none) == :above_scale
}

test "there's no temperature without a calibration" { expect value_of(1000, none) == :uncalibrated }
