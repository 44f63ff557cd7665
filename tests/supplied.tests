// Supplied settings find a sweep only if they're exactly those that it was written with.

import cavescan { Allowance, Area, Salvager, Settings, encode }
import ./helpers/cards { Report, salvaged }
import ./helpers/samples { pillar }
import ./helpers/scenes { with_strips }

const upper = Area { first_row: 0, first_column: 0, rows: 1, columns: 1 }
const lower = Area { ..upper, first_row: 4 }
const dug = Settings { ..pillar.settings, excavations: [upper, lower] }

test "the same excavations in another order find nothing" {
  file = encode(dug, pillar.scanned)
  expect salvaged(file, dug) == Report { pieces: pillar.rows(0, 5), row_count: 6 }
  expect salvaged(file, Settings { ..dug, excavations: [lower, upper] })
    == Report { pieces: [], row_count: none }
}

test "settings that differ in any way find nothing, even if they'd restore the same rows" {
  other = each(
    Settings { ..dug, columns: 2 },
    Settings { ..dug, tolerance: Allowance { fixed: 1 } },
    Settings { ..dug, tolerance: Allowance { ppm: 1 } },
    Settings { ..dug, excavation_tolerance: Allowance { fixed: 1 } },
    Settings { ..dug, excavation_tolerance: Allowance { ppm: 1 } },
    Settings { ..dug, jump: Allowance { fixed: 51 } },
    Settings { ..dug, jump: Allowance { fixed: 50, ppm: 1 } },
    Settings { ..dug, excavations: [upper] },
    Settings { ..dug, excavations: [upper, lower, lower] },
    Settings { ..dug, excavations: [upper, lower, Area { ..upper, rows: 0, columns: 0 }] },
    Settings { ..dug, excavations: [upper, Area { ..lower, rows: 2 }] },
    with_strips(dug, 4),
    with_strips(dug, 2, sweep_number: 2),
  )

  expect salvaged(encode(dug, pillar.scanned), other) == Report { pieces: [], row_count: none }
}

test "supplied settings are known before any byte is pushed" {
  var salvager = Salvager(pillar.settings)
  expect salvager.settings() is some(settings) and settings == pillar.settings
  expect salvager.next() is none
  expect salvager.finish() is none
}
