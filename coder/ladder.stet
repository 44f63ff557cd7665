// Rounds distances with a step that grows with range.
//
// A ladder cuts the distances from 1 up into steps, and numbers them from 1. A step's number is its
// level, and its distances are all restored to its middle. Level 0 stands for no return.
//
// Rounding never looks at a prediction or a neighbor, so errors can't build up along a surface.

import ./settings { Allowance, no_return }

const farthest = 0xffff_ffff

// A band ends once the range has grown by this fraction, so its step is never much finer than it
// need be. All the distances then fit in about 600 bands.
const band_fraction = 32

// A run of steps of the same size, which is 2 * radius + 1. The top band's last step may be short.
type Band {
  first_distance: u32,
  last_distance: u32,
  first_level: u32,
  last_level: u32,
  radius: Radius,
}

type Radius = u32 where it < 1 << 31

fn Band.step(self) -> u32 { 2 * @radius + 1 }

fn Band.has_distance(self, distance: u32) -> Bool { @first_distance <= distance <= @last_distance }

fn Band.has_level(self, level: u32) -> Bool { @first_level <= level <= @last_level }

inline fn Band.level_of(self, distance: u32) -> u32 {
  require @has_distance(distance)

  @first_level + (distance - @first_distance) / @step()
}

// A short step may end before its middle. Its distances are then all nearer to its end.
inline fn Band.distance_of(self, level: u32) -> u32 {
  require @has_level(level)

  middle = Int(level - @first_level) * Int(@step()) + @first_distance + @radius
  u32(min(middle, Int(@last_distance)))
}

pub type Ladder { bands: List<Band> }

// Makes a ladder whose error is within both tolerances, and within a quarter of a jump.
pub fn Ladder.new(tolerance: Allowance, other_tolerance: Allowance, jump: Allowance) -> Ladder {
  var bands = List<Band>(), distance = 1, level = 1
  while distance <= farthest {
    // Allowances only grow with range, so what's allowed here is allowed in the whole band.
    first = u32(distance)
    radius = min(min(tolerance.at(first), other_tolerance.at(first)), jump.at(first) / 4)
    step = 2 * radius + 1
    steps = min(distance / band_fraction, farthest - distance) / step + 1
    bands.push(Band {
      first_distance: first,
      last_distance: u32(min(distance + steps * step - 1, farthest)),
      first_level: u32(level),
      last_level: u32(level + steps - 1),
      radius: u32(radius),
    })

    distance += steps * step
    level += steps
  }

  Ladder { bands }
}

fn Ladder.band_with_distance(self, distance: u32) -> Band {
  require distance != no_return

  @bands[@bands.partition_point(band => band.last_distance < distance)]
}

// Returns none for a level that's above the top of the ladder.
fn Ladder.band_with_level(self, level: u32) -> Band? {
  @bands.get(@bands.partition_point(band => band.last_level < level))
}

// Neighboring cells are nearly always in the same band, so this seldom has to search.
pub fn Ladder.round(self, distances: [u32], edit levels: [u32]) {
  require levels.size == distances.size

  var band = @bands[0]
  for x, distance in distances {
    if distance == no_return {
      levels[x] = 0
    } else {
      if not band.has_distance(distance) { band = @band_with_distance(distance) }
      levels[x] = band.level_of(distance)
    }
  }
}

// Returns false if a level is above the top of the ladder.
pub fn Ladder.restore(self, levels: [u32], edit distances: [u32]) -> Bool {
  require levels.size == distances.size

  var band = @bands[0]
  for x, level in levels {
    if level == 0 {
      distances[x] = no_return
    } else {
      if not band.has_level(level) { band = @band_with_level(level) else return false }
      distances[x] = band.distance_of(level)
    }
  }

  true
}
