// Rounds whole rows, on a finer ladder inside the excavations.

import ./ladder { Ladder }
import ./settings { Settings, no_return }

// Sets each column's flag to whether that cell of the row is in an excavation.
pub fn mark_excavations(settings: Settings, row: Size, edit excavated: [Bool]) {
  require excavated.size == settings.columns, settings.find_stray_excavation() is none

  excavated.fill(false)
  for area in settings.excavations {
    if area.has_row(row) { excavated[area.first_column..area.end_column()].fill(true) }
  }
}

pub type Rounder { general: Ladder, excavation: Ladder }

pub fn Rounder.new(settings: Settings) -> Rounder {
  Rounder {
    general: Ladder(settings.tolerance, settings.tolerance, settings.jump),
    excavation: Ladder(settings.tolerance, settings.excavation_tolerance, settings.jump),
  }
}

fn Rounder.ladder(self, is_excavated: Bool) -> read Ladder {
  if is_excavated { @excavation } else { @general }
}

// Returns where the run of equal flags that begins at `start` ends.
fn run_end(flags: [Bool], start: Size) -> Size {
  require start < flags.size

  flag = flags[start]
  for x in start + 1..flags.size {
    if flags[x] != flag { return x }
  }

  flags.size
}

pub simd fn Rounder.round(self, distances: [u32], excavated: [Bool], edit levels: [u32]) {
  require excavated.size == distances.size, levels.size == distances.size

  var start: Size = 0
  while start < levels.size {
    end = run_end(excavated, start)
    @ladder(excavated[start]).round(distances[start..end], edit levels[start..end])
    start = end
  }
}

// Returns none if a level is above the top of its ladder.
pub simd fn Rounder.restore(self, levels: [u32], excavated: [Bool]) -> List<u32>? {
  require excavated.size == levels.size

  var distances = List.filled(levels.size, no_return), start: Size = 0
  while start < levels.size {
    end = run_end(excavated, start)
    ladder = @ladder(excavated[start])
    if not ladder.restore(levels[start..end], edit distances[start..end]) { return none }
    start = end
  }

  distances
}
