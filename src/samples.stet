// Writes sample files, with a simulated logger that reads three probes every hour.
import ./calibration { Calibration, freezing_point_reading }
import ./packing { Reading }
import ./pages { Block, Body, Header, Probe, Record, max_block_readings, max_probes, page_size }

const probe_count = 3
const seconds_per_hour = 3600
const season_start = 1_798_761_600  // 2027-01-01, in seconds since 1970.
const hours_between_trips = 20 * 24

// Each is a trip of about sixteen days.
pub type Scenario = cold | warm | power_cut | replaced_probe | damaged

// A scenario always has the same trip number and dates, whichever others are in the file.
pub fn file_of(scenarios: [Scenario]) -> List<u8> {
  Scenario.all.filter(scenario => scenarios.has(scenario)).flat_map(scenario => trip_of(scenario))
}

fn trip_of(scenario: Scenario) -> List<u8> {
  trip = u16(Int(scenario) + 1)
  var logger = Logger { trip, hour: Int(scenario) * hours_between_trips }
  logger.write(:header(Header { container: "DEMU000000{trip}", cargo: "oranges" }))
  logger.calibrate(1, gain: 10_000, offset_hundredths: -8)
  logger.calibrate(2, gain: 10_050, offset_hundredths: 25)
  logger.calibrate(3, gain: 9_980, offset_hundredths: 3)

  for level in [400, 300, 200, 150] { logger.record(hours: 1, levels: [level; probe_count]) }
  logger.record(hours: 6 * 24)

  match scenario {
    :cold => {}
    // Probe 2 reads under 1.11 degrees, but is above that once it's calibrated.
    :warm => logger.record(hours: 3, levels: [40, 100, 60])
    :power_cut => {
      logger.write(:power_cut)
      logger.hour += 5
      logger.write(:power_restored)
      logger.record(hours: 2, levels: [180, 70, 90])
    }
    :replaced_probe => {
      logger.replace_probe(3)
      logger.record(hours: 4)
      logger.calibrate(3, gain: 10_010, offset_hundredths: -12)
    }
    :damaged => {
      logger.record(hours: 12)
      logger.damage_last_page()
    }
  }

  logger.record(hours: 10 * 24)
  logger.file
}

type Logger {
  trip: u16,
  hour: Int,  // Since the season's start.
  file: List<u8> = [],
  calibration_count: u16 = 0,
  calibration_numbers: [u16; max_probes] = [0; max_probes],
}

fn Logger.write(edit self, body: Body) {
  unix_seconds = u32(season_start + @hour * seconds_per_hour)
  @file.extend(pages.encode(Record { trip: @trip, unix_seconds, body }))
}

fn Logger.calibrate(edit self, probe: Probe, gain: calibration.Gain, offset_hundredths: i16) {
  @calibration_count += 1
  @calibration_numbers[probe - 1] = @calibration_count
  @write(:calibration(probe, Calibration { number: @calibration_count, gain, offset_hundredths }))
}

fn Logger.replace_probe(edit self, probe: Probe) {
  @calibration_numbers[probe - 1] = 0
  @write(:probe_replaced(probe))
}

// Each probe ripples a little above its level, which is in hundredths before calibration.
fn Logger.record(edit self, hours: Size, levels: [Int; probe_count] = [40, 30, 60]) {
  rows_per_block = max_block_readings / probe_count
  for done in 0..hours by rows_per_block {
    row_count = min(rows_per_block, hours - done)
    var readings = List<Reading>()
    for hour in @hour..@hour + row_count {
      for level in levels { readings.push(freezing_point_reading + level + hour % 6) }
    }

    @write(:block(Block {
      interval_seconds: seconds_per_hour,
      probe_count,
      calibration_numbers: @calibration_numbers,
      readings,
    }))

    @hour += row_count
  }
}

fn Logger.damage_last_page(edit self) { @file[@file.size - page_size / 2] ^= 1 }
