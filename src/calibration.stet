// Turns a probe's twelve-bit reading into a temperature.
must not panic

import ./packing { Reading }

// Degrees Celsius, held as a whole number of hundredths.
pub type Celsius = Decimal(2)

// In ten-thousandths, so 10,000 leaves a reading as it is.
pub type Gain = Int where 5_000 <= it <= 20_000

pub type CalibrationNumber = u16 where it >= 1
pub data Calibration { number: CalibrationNumber, gain: Gain, offset_hundredths: i16 }

// What is known of a probe's temperature at one time.
pub type Value = celsius(Celsius) | above_scale | no_signal | uncalibrated | not_fitted

pub fn Value.temperature(self) -> Celsius? {
  if self is :celsius(temperature) { temperature } else { none }
}

pub const no_signal_reading = 0
pub const freezing_point_reading = 1000
pub const above_scale_reading = 4095

// Rounds up, so that a probe that's a fraction of a hundredth too warm doesn't pass.
fn Calibration.apply(self, reading: Reading) -> Celsius {
  // Rounding never moves a temperature from one side of a limit to the other.
  claim every limit: Celsius {
    (result <= limit)
      == ((reading - 1000) * @gain + Int(@offset_hundredths) * 10_000 <= limit.units * 10_000)
  }

  scaled = ((reading - freezing_point_reading) * @gain).ceil_div(10_000)
  Celsius.units(scaled + @offset_hundredths)
}

pub fn value_of(reading: Reading, calibration: Calibration?) -> Value {
  // A probe that's silent or above its scale never counts as uncalibrated.
  claim (result is :above_scale) == (reading == 4095)
  claim (result is :no_signal) == (reading == 0)
  claim (result is :uncalibrated) == (calibration is none and 0 < reading < 4095)
  claim (result is :celsius(_)) == (calibration is not none and 0 < reading < 4095)
  claim if result is :celsius(temperature) {
    calibration is some(known) and temperature == known.apply(reading)
  }

  if reading == no_signal_reading { return :no_signal }
  if reading == above_scale_reading { return :above_scale }
  known = calibration else return :uncalibrated
  :celsius(known.apply(reading))
}

// What a reading shows about a limit, by FORMAT.md's formula with no rounding.

pub spec fn is_over(reading: Int, calibration: Calibration?, limit: Celsius) -> Bool {
  reading == 4095
    or (reading > 0
      and calibration is some(known)
      and millionths(reading, known) > limit.units * 10_000)
}

pub spec fn is_within(reading: Int, calibration: Calibration?, limit: Celsius) -> Bool {
  0 < reading < 4095
    and calibration is some(known)
    and millionths(reading, known) <= limit.units * 10_000
}

spec fn millionths(reading: Int, calibration: Calibration) -> Int {
  (reading - 1000) * calibration.gain + Int(calibration.offset_hundredths) * 10_000
}
