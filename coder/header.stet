// Writes the settings as a list of varints, so that a file can be read with nothing else.

import leb128
import ./settings { Allowance, Area, Columns, PartsPerMillion, Settings }

// `unfinished` bytes end too soon, and `invalid` ones can't be the start of any header.
pub type HeaderError = unfinished | invalid

pub fn header_of(settings: Settings) -> List<u8> {
  var bytes = List<u8>()
  leb128.put(edit bytes, u64(settings.columns))
  for allowance in [settings.tolerance, settings.excavation_tolerance, settings.jump] {
    for field in [allowance.fixed, allowance.ppm] { leb128.put(edit bytes, field) }
  }

  for area in settings.excavations {
    for field in [area.first_row, area.first_column, area.rows, area.columns] {
      leb128.put(edit bytes, field)
    }
  }

  bytes
}

pub fn read_header(bytes: [u8]) -> Settings fails HeaderError {
  claim if succeeds { result.find_stray_excavation() is none }

  var at = 0
  columns = Columns.of(read_field(bytes, edit at)) else fail :invalid
  tolerance = read_allowance(bytes, edit at)
  excavation_tolerance = read_allowance(bytes, edit at)
  jump = read_allowance(bytes, edit at)

  var excavations = List<Area>()
  while at < bytes.size {
    decreases bytes.size - at

    first_row = read_field(bytes, edit at)
    first_column = read_field(bytes, edit at)
    rows = read_field(bytes, edit at)
    area = Area { first_row, first_column, rows, columns: read_field(bytes, edit at) }
    if area.end_column() > columns { fail :invalid }
    excavations.push(area)
  }

  Settings { columns, tolerance, jump, excavations, excavation_tolerance }
}

pub fn can_start_header(bytes: [u8]) -> Bool {
  _ = read_header(bytes) catch error { return error == :unfinished }
  true
}

fn read_allowance(bytes: [u8], edit at: Int) -> Allowance fails HeaderError {
  fixed = read_field(bytes, edit at)
  Allowance { fixed, ppm: PartsPerMillion.of(read_field(bytes, edit at)) else fail :invalid }
}

fn read_field(bytes: [u8], edit at: Int) -> u32 fails HeaderError {
  claim if succeeds { old at < at <= bytes.size }

  number = leb128.read(bytes, edit at) else {
    if at > bytes.size - leb128.max_size { fail :unfinished }
    fail :invalid
  }

  u32.of(number) else fail :invalid
}
