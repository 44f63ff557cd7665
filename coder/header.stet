// Writes the settings as a list of varints, so that a file can be read with nothing else.

import leb128
import ./entropy { Malformed }
import ./settings { Allowance, Area, Columns, PartsPerMillion, Settings }

pub fn header_of(settings: Settings) -> List<u8> {
  var bytes = List<u8>()
  leb128.put(edit bytes, u64(settings.columns))
  for allowance in [settings.tolerance, settings.excavation_tolerance, settings.jump] {
    for field in [allowance.fixed, allowance.ppm] { leb128.put(edit bytes, field) }
  }

  for area in settings.excavations {
    for field in [area.first_row, area.first_column, area.rows, area.columns] {
      leb128.put(edit bytes, field)
    }
  }

  bytes
}

pub fn read_header(bytes: [u8]) -> Settings fails Malformed {
  claim if succeeds { result.find_stray_excavation() is none }

  var at = 0
  columns = Columns.of(read_field(bytes, edit at)) else fail Malformed {}
  tolerance = read_allowance(bytes, edit at)
  excavation_tolerance = read_allowance(bytes, edit at)
  jump = read_allowance(bytes, edit at)

  var excavations = List<Area>()
  while at < bytes.size {
    decreases bytes.size - at

    first_row = read_field(bytes, edit at)
    first_column = read_field(bytes, edit at)
    rows = read_field(bytes, edit at)
    excavations.push(Area { first_row, first_column, rows, columns: read_field(bytes, edit at) })
  }

  settings = Settings { columns, tolerance, jump, excavations, excavation_tolerance }
  if settings.find_stray_excavation() is not none { fail Malformed {} }
  settings
}

fn read_allowance(bytes: [u8], edit at: Int) -> Allowance {
  fixed = read_field(bytes, edit at)
  Allowance { fixed, ppm: PartsPerMillion.of(read_field(bytes, edit at)) else fail Malformed {} }
}

fn read_field(bytes: [u8], edit at: Int) -> u32 {
  claim if succeeds { old at < at <= bytes.size }

  number = leb128.read(bytes, edit at) else fail Malformed {}
  u32.of(number) else fail Malformed {}
}
