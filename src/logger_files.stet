// A logger's whole file, decoded and divided into trips.
must not panic

import ./pages { Page }
import ./trips { Trip }

pub type LoggerFile {
  pub readonly bytes: List<u8>,
  pub readonly pages: List<Page>,
  pub readonly trips: List<Trip>,
}
  claim @pages == pages.decode_file(@bytes) and @trips == trips.split(@pages)

pub fn LoggerFile.new(take bytes: List<u8>) -> LoggerFile {
  claim result.bytes == bytes

  decoded = pages.decode_file(bytes)
  found = trips.split(decoded)
  LoggerFile { bytes, pages: decoded, trips: found }
}
