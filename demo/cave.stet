// Stands in for a scanner, in a made-up cave. Distances are in tenths of a millimeter.

import cavescan
import math { pi, tau }
import random

pub type Scanner { columns: Size, rows: Size, rng: random.Rng }

pub fn Scanner.new(columns: Size, rows: Size) -> Scanner {
  Scanner { columns, rows, rng: random.new(1) }
}

// Row 0 looks up at the roof, and the last row looks down at the floor.
pub fn Scanner.scan_row(edit self, row: Size) -> List<u32> {
  elevation = pi * (0.45 - 0.8 * F64(row) / F64(@rows))
  List.filled_by(@columns, column => {
    azimuth = tau * F64(column) / F64(@columns)

    // A pool returns nothing, and wet rock loses a return here and there.
    is_pool = elevation < -0.4 and (azimuth - 4.5).abs() < 0.4 + 0.1 * (9.0 * elevation).sin()
    if is_pool or @rng.chance(0.005) { return cavescan.no_return }

    meters = meters_to_rock(azimuth, elevation)
    noise = @rng.normal() * (0.0005 + 0.00005 * meters)
    u32(((meters + noise) * 10_000.0).to_int() else panic("the cave is finite"))
  })
}

fn meters_to_rock(azimuth: F64, elevation: F64) -> F64 {
  wall = 14.0 + 8.0 * (2.0 * azimuth).sin() * elevation.cos()
  floor = if elevation < 0.0 { -1.6 / elevation.sin() } else { F64.infinity() }
  is_ledge = 1.0 < azimuth < 2.2 and (elevation - 0.2 - 0.03 * (11.0 * azimuth).sin()).abs() < 0.1
  is_stalactite = elevation > 0.5 and (23.0 * azimuth).sin() > 1.5 - elevation
  smooth = if is_ledge { 4.0 } else if is_stalactite { 7.0 } else { min(wall, floor) }

  bumps = 0.02 * (17.0 * azimuth).sin() * (13.0 * elevation).sin()
  grain =
    0.001 * (211.0 * azimuth + 3.0 * (90.0 * elevation).sin()).sin() * (190.0 * elevation).sin()
  smooth * (1.0 + bumps + grain)
}
