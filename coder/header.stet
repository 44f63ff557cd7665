// Writes the settings as a list of varints, so that a file can be read with nothing else.

import leb128
import ./settings { Allowance, Area, Columns, PartsPerMillion, Settings, StripHeight, Strips }
import ./frames { Version }
import ./arrival { agrees, is_start_of }

// `unfinished` bytes end too soon, and `invalid` ones can't be the start of any header.
pub type HeaderError = unfinished | invalid

pub fn version_of(settings: Settings) -> Version {
  if settings.strips is none { 1 } else { 2 }
}

spec fn allowance_bytes(allowance: Allowance) -> List<u8> {
  leb128.encoding(allowance.fixed) + leb128.encoding(allowance.ppm)
}

spec fn area_bytes(area: Area) -> List<u8> {
  leb128.encoding(area.first_row) + (
    leb128.encoding(area.first_column)
      + (leb128.encoding(area.rows) + leb128.encoding(area.columns))
  )
}

spec fn strips_bytes(chosen: Strips?) -> List<u8> {
  strips = chosen else return []
  leb128.encoding(strips.rows) + leb128.encoding(strips.sweep_number)
}

pub spec fn header_bytes(settings: Settings) -> List<u8> {
  strips_bytes(settings.strips) + (
    leb128.encoding(settings.columns) + (
      allowance_bytes(settings.tolerance) + (
        allowance_bytes(settings.excavation_tolerance)
          + (allowance_bytes(settings.jump) + settings.excavations.flat_map(area_bytes))
      )
    )
  )
}

pub fn header_of(settings: Settings) -> List<u8> {
  claim result == header_bytes(settings)

  var bytes = List<u8>()
  if settings.strips is some(strips) {
    leb128.put(edit bytes, u64(strips.rows))
    leb128.put(edit bytes, strips.sweep_number)
  }

  leb128.put(edit bytes, u64(settings.columns))
  put_allowance(edit bytes, settings.tolerance)
  put_allowance(edit bytes, settings.excavation_tolerance)
  put_allowance(edit bytes, settings.jump)
  spec before_areas = bytes
  for i, area in settings.excavations {
    invariant bytes == before_areas + settings.excavations[..i].flat_map(area_bytes)

    put_area(edit bytes, area)
  }

  bytes
}

fn put_allowance(edit bytes: List<u8>, allowance: Allowance) {
  claim bytes == old bytes + allowance_bytes(allowance)

  leb128.put(edit bytes, allowance.fixed)
  leb128.put(edit bytes, allowance.ppm)
}

fn put_area(edit bytes: List<u8>, area: Area) {
  claim bytes == old bytes + area_bytes(area)

  leb128.put(edit bytes, area.first_row)
  leb128.put(edit bytes, area.first_column)
  leb128.put(edit bytes, area.rows)
  leb128.put(edit bytes, area.columns)
}

pub fn read_header(bytes: [u8], version: Version) -> Settings fails HeaderError {
  claim if succeeds { result.find_stray_excavation() is none }
  claim every written: Settings {
    if written.find_stray_excavation() is none
        and version_of(written) == version
        and is_start_of(bytes, header_bytes(written)) {
      not fails :invalid
        and (bytes.size < header_bytes(written).size or succeeds and result == written)
    }
  }

  var at = 0
  strips = read_strips(bytes, edit at, version)
  columns = Columns.of(read_field(bytes, edit at)) else fail :invalid
  tolerance = read_allowance(bytes, edit at)
  excavation_tolerance = read_allowance(bytes, edit at)
  jump = read_allowance(bytes, edit at)
  Settings {
    columns,
    tolerance,
    jump,
    excavation_tolerance,
    excavations: read_areas(bytes[at..], columns),
    strips,
  }
}

fn read_strips(bytes: [u8], edit at: Int, version: Version) -> Strips? fails HeaderError {
  claim every written: Strips? {
    part = strips_bytes(written)
    if (written is none) == (version == 1) and agrees(bytes, old at, part) {
      if old at + part.size > bytes.size {
        fails :unfinished
      } else {
        succeeds and result == written and at == old at + part.size
      }
    }
  }

  if version == 1 { return none }
  rows = StripHeight.of(read_number(bytes, edit at)) else fail :invalid
  Strips { rows, sweep_number: read_number(bytes, edit at) }
}

fn read_areas(bytes: [u8], columns: Columns) -> List<Area> fails HeaderError {
  claim if succeeds {
    every area in result { area.end_column() <= columns }
  }

  claim every written: List<Area> {
    whole = written.flat_map(area_bytes)
    if written.all(area => area.end_column() <= columns) and is_start_of(bytes, whole) {
      not fails :invalid and (bytes.size < whole.size or succeeds and result == written)
    }
  }

  var areas = List<Area>(), at = 0
  while at < bytes.size {
    decreases bytes.size - at
    invariant every written: List<Area> {
      whole = written.flat_map(area_bytes)
      if is_start_of(bytes, whole) {
        rest = written[min(areas.size, written.size)..].flat_map(area_bytes)
        areas.is_prefix_of(written) and at + rest.size == whole.size and agrees(bytes, at, rest)
      }
    }

    area = read_area(bytes, edit at)
    if area.end_column() > columns { fail :invalid }
    areas.push(area)
  }

  areas
}

pub fn can_start_header(bytes: [u8], version: Version) -> Bool {
  claim every written: Settings {
    if written.find_stray_excavation() is none
        and version_of(written) == version
        and is_start_of(bytes, header_bytes(written)) {
      result
    }
  }

  _ = read_header(bytes, version) catch error { return error == :unfinished }
  true
}

fn read_area(bytes: [u8], edit at: Int) -> Area fails HeaderError {
  claim if succeeds { old at < at <= bytes.size }
  claim every written: Area {
    part = area_bytes(written)
    if agrees(bytes, old at, part) {
      if old at + part.size > bytes.size {
        fails :unfinished
      } else {
        succeeds and result == written and at == old at + part.size
      }
    }
  }

  first_row = read_field(bytes, edit at)
  first_column = read_field(bytes, edit at)
  rows = read_field(bytes, edit at)
  Area { first_row, first_column, rows, columns: read_field(bytes, edit at) }
}

fn read_allowance(bytes: [u8], edit at: Int) -> Allowance fails HeaderError {
  claim if succeeds { old at < at <= bytes.size }
  claim every written: Allowance {
    part = allowance_bytes(written)
    if agrees(bytes, old at, part) {
      if old at + part.size > bytes.size {
        fails :unfinished
      } else {
        succeeds and result == written and at == old at + part.size
      }
    }
  }

  fixed = read_field(bytes, edit at)
  Allowance { fixed, ppm: PartsPerMillion.of(read_field(bytes, edit at)) else fail :invalid }
}

fn read_field(bytes: [u8], edit at: Int) -> u32 fails HeaderError {
  claim if succeeds { old at < at <= bytes.size }
  claim every written: u32 {
    part = leb128.encoding(written)
    if agrees(bytes, old at, part) {
      if old at + part.size > bytes.size {
        fails :unfinished
      } else {
        succeeds and result == written and at == old at + part.size
      }
    }
  }

  u32.of(read_number(bytes, edit at)) else fail :invalid
}

fn read_number(bytes: [u8], edit at: Int) -> u64 fails HeaderError {
  claim if succeeds { old at < at <= bytes.size }
  claim every written: u64 {
    part = leb128.encoding(written)
    if agrees(bytes, old at, part) {
      if old at + part.size > bytes.size {
        fails :unfinished
      } else {
        succeeds and result == written and at == old at + part.size
      }
    }
  }

  leb128.read(bytes, edit at) else {
    if at > bytes.size - leb128.max_size { fail :unfinished }
    fail :invalid
  }
}
