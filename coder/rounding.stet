// Rounds whole rows, on a finer ladder inside the excavations.

import ./ladder { Ladder }
import ./settings { Settings }

// Sets each column's flag to whether that cell of the row is in an excavation.
pub fn mark_excavations(settings: Settings, row: Size, edit excavated: [Bool]) {
  require excavated.size == settings.columns, settings.find_stray_excavation() is none

  excavated.fill(false)
  for area in settings.excavations {
    if area.has_row(row) { excavated[area.first_column..area.end_column()].fill(true) }
  }
}

pub type Rounder { general: Ladder, excavation: Ladder }

pub fn Rounder.new(settings: Settings) -> Rounder {
  Rounder {
    general: Ladder(settings.tolerance, settings.tolerance, settings.jump),
    excavation: Ladder(settings.tolerance, settings.excavation_tolerance, settings.jump),
  }
}

pub fn Rounder.round(self, distances: [u32], excavated: [Bool], edit levels: [u32]) {
  require excavated.size == distances.size, levels.size == distances.size

  var hint: Size = 0
  for x, distance in distances {
    levels[x] = if excavated[x] {
      @excavation.level_of(distance, edit hint)
    } else {
      @general.level_of(distance, edit hint)
    }
  }
}

// Returns none if a level is above the top of its ladder.
pub fn Rounder.restore(self, levels: [u32], excavated: [Bool]) -> List<u32>? {
  require excavated.size == levels.size

  var distances = List.filled(levels.size, u32(0)), hint: Size = 0
  for x, level in levels {
    distances[x] = if excavated[x] {
      try @excavation.distance_of(level, edit hint)
    } else {
      try @general.distance_of(level, edit hint)
    }
  }

  distances
}
