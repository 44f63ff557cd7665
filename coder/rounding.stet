// Rounds whole rows, on a finer ladder inside the excavations.

import ./ladder { Bounds, Ladder, Limits, bounds_hold_the_true_distance }
import ./rules { is_excavated, is_kept }
import ./settings { Settings, no_return }

pub type Rounder { general: Ladder, excavation: Ladder }

pub spec fn Rounder.is_for(self, settings: Settings) -> Bool {
  Settings { tolerance, excavation_tolerance, jump, .. } = settings
  @general == Ladder(Limits { tolerance, other_tolerance: tolerance, jump })
    and @excavation == Ladder(Limits { tolerance, other_tolerance: excavation_tolerance, jump })
}

// What the distance in row y and column x is restored to. No strip or other cell has a part in it.
pub spec fn rounded(settings: Settings, y: Int, x: Int, distance: u32) -> u32 {
  opaque
  Settings { tolerance, excavation_tolerance, jump, excavations, .. } = settings
  other_tolerance = if is_excavated(excavations, y, x) { excavation_tolerance } else { tolerance }
  Ladder(Limits { tolerance, other_tolerance, jump }).middle_for(distance)
}

pub fn Rounder.new(settings: Settings) -> Rounder {
  claim result.is_for(settings)

  limits = Limits {
    tolerance: settings.tolerance,
    other_tolerance: settings.tolerance,
    jump: settings.jump,
  }

  Rounder {
    general: Ladder(limits),
    excavation: Ladder(Limits { ..limits, other_tolerance: settings.excavation_tolerance }),
  }
}

fn Rounder.ladder(self, in_excavation: Bool) -> read Ladder {
  if in_excavation { @excavation } else { @general }
}

// Returns where the run of equal flags that begins at `start` ends.
fn run_end(flags: [Bool], start: Size) -> Size {
  require start < flags.size
  claim start < result <= flags.size
  claim every x in start..result { flags[x] == flags[start] }

  flag = flags[start]
  for x in start + 1..flags.size {
    if flags[x] != flag { return x }
  }

  flags.size
}

// What a level stands for, if anything.
pub spec fn Rounder.restored(self, level: u32, in_excavation: Bool) -> u32? {
  @ladder(in_excavation).restored(level)
}

pub spec fn Rounder.is_rounded(self, distance: u32, in_excavation: Bool, level: u32) -> Bool {
  @ladder(in_excavation).limits.accept(distance, @restored(level, in_excavation))
    and @restored(level, in_excavation) == @ladder(in_excavation).middle_for(distance)
}

pub proof fn rounding_keeps_the_rules(
  rounder: Rounder,
  settings: Settings,
  y: Int,
  x: Int,
  distance: u32,
  level: u32,
) {
  spec in_excavation = is_excavated(settings.excavations, y, x)

  require rounder.is_for(settings), rounder.is_rounded(distance, in_excavation, level)

  claim rounder.restored(level, in_excavation) is some(back)
    and is_kept(settings, y, x, distance, back)
    and back == rounded(settings, y, x, distance)
  claim (level == 0) == (distance == no_return)
}

pub simd fn Rounder.round(self, distances: [u32], excavated: [Bool], edit levels: [u32]) {
  require excavated.size == distances.size, levels.size == distances.size
  claim every x in 0..levels.size { @is_rounded(distances[x], excavated[x], levels[x]) }

  var start: Size = 0
  while start < levels.size {
    end = run_end(excavated, start)
    @ladder(excavated[start]).round(distances[start..end], edit levels[start..end])
    start = end
  }
}

// Returns none if a level is above the top of its ladder.
pub simd fn Rounder.restore(self, levels: [u32], excavated: [Bool]) -> List<u32>? {
  require excavated.size == levels.size
  claim if result is some(distances) {
    distances.size == levels.size
      and every x in 0..levels.size { @restored(levels[x], excavated[x]) == distances[x] }
  } else {
    any x in 0..levels.size { @restored(levels[x], excavated[x]) is none }
  }

  var distances = List.filled(levels.size, no_return), start: Size = 0
  while start < levels.size {
    end = run_end(excavated, start)
    ladder = @ladder(excavated[start])
    if not ladder.restore(levels[start..end], edit distances[start..end]) { return none }
    start = end
  }

  distances
}

pub spec fn Rounder.bounds_for(self, distance: u32, in_excavation: Bool) -> Bounds {
  @ladder(in_excavation).bounds_for(distance)
}

pub proof fn bounds_undo_rounding(
  rounder: Rounder,
  settings: Settings,
  y: Int,
  x: Int,
  distance: u32,
) {
  spec in_excavation = is_excavated(settings.excavations, y, x)

  require rounder.is_for(settings)

  claim rounder.bounds_for(rounded(settings, y, x, distance), in_excavation).has(distance)

  bounds_hold_the_true_distance(rounder.ladder(in_excavation), distance)
}

// Takes restored distances.
pub fn Rounder.bounds(self, distances: [u32], excavated: [Bool]) -> List<Bounds> {
  require excavated.size == distances.size
  claim result.size == distances.size
  claim every x in 0..result.size { result[x] == @bounds_for(distances[x], excavated[x]) }

  var bounds = List.filled(distances.size, Bounds {}), start: Size = 0
  while start < distances.size {
    end = run_end(excavated, start)
    @ladder(excavated[start]).find_bounds(distances[start..end], edit bounds[start..end])
    start = end
  }

  bounds
}
