// Rounds distances with a step that grows with range.
//
// A ladder cuts the distances from 1 up into steps, and numbers them from 1. A step's number is its
// level, and its distances are all restored to its middle. Level 0 stands for no return.
//
// Rounding never looks at a prediction or a neighbor, so errors can't build up along a surface.

import ./settings { Allowance, no_return }

const farthest = 0xffff_ffff

// A band ends once the range has grown by this fraction, so its step is never much finer than it
// need be. All the distances then fit in about 600 bands.
const band_fraction = 32

// Every error has to be within both tolerances, and within a quarter of a jump.
pub data Limits { tolerance: Allowance, other_tolerance: Allowance, jump: Allowance }

pub spec fn Limits.allow(self, error: Int, distance: u32) -> Bool {
  error <= @tolerance.at(distance)
    and error <= @other_tolerance.at(distance)
    and 4 * error <= @jump.at(distance)
}

// The least and the most that a restored distance can truly have been.
pub data Bounds { least: u32 = no_return, most: u32 = no_return }

pub spec fn Bounds.has(self, distance: u32) -> Bool { @least <= distance <= @most }

// A run of steps of the same size, which is 2 * radius + 1. The top band's last step may be short.
type Band {
  first_distance: u32,
  last_distance: u32,
  first_level: u32,
  last_level: u32,
  radius: Radius,
}
  claim 1 <= @first_level <= @first_distance <= @last_distance
  claim @last_level == @first_level + (@last_distance - @first_distance) / (2 * @radius + 1)

type Radius = u32 where it < 1 << 31

fn Band.step(self) -> u32 { 2 * @radius + 1 }

fn Band.has_distance(self, distance: u32) -> Bool { @first_distance <= distance <= @last_distance }

fn Band.has_level(self, level: u32) -> Bool { @first_level <= level <= @last_level }

inline fn Band.level_of(self, distance: u32) -> u32 {
  require @has_distance(distance)
  claim @has_level(result)
  claim (Int(@distance_of(result)) - distance).abs() <= @radius

  @first_level + (distance - @first_distance) / @step()
}

// A short step may end before its middle. Its distances are then all nearer to its end.
inline fn Band.distance_of(self, level: u32) -> u32 {
  require @has_level(level)
  claim @has_distance(result)

  middle = Int(level - @first_level) * Int(@step()) + @first_distance + @radius
  u32(min(middle, Int(@last_distance)))
}

// The ends of the step that a distance is in.
inline fn Band.bounds_of(self, distance: u32) -> Bounds {
  require @has_distance(distance)

  least = distance - (distance - @first_distance) % @step()
  Bounds { least, most: u32(min(Int(least) + 2 * Int(@radius), Int(@last_distance))) }
}

// Whether the bands follow one another from distance 1 and level 1, each within the limits.
spec fn is_chain(bands: [Band], limits: Limits) -> Bool {
  bands.all(band => limits.allow(band.radius, band.first_distance))
    and (bands.is_empty() or bands[0].first_distance == 1 and bands[0].first_level == 1)
    and (every i in 1..bands.size {
      bands[i].first_distance == bands[i - 1].last_distance + 1
        and bands[i].first_level == bands[i - 1].last_level + 1
    })
    and (every j in 0..bands.size {
      every i in 0..j {
        bands[i].last_level < bands[j].first_level
          and bands[i].last_distance < bands[j].first_distance
      }
    })
}

pub type Ladder { pub readonly limits: Limits, bands: List<Band> }
  claim is_chain(@bands, @limits)
  claim @bands.size > 0 and @bands[@bands.size - 1].last_distance == farthest

pub fn Ladder.new(limits: Limits) -> Ladder {
  claim result.limits == limits
  claim never panics
  claim terminates

  var bands = List<Band>(), distance = 1, level = 1
  while distance <= farthest {
    // The bands so far are a chain, and the next one begins where they end.
    invariant is_chain(bands, limits) and 1 <= level <= distance
    invariant if bands.last() is some(top) {
      distance == top.last_distance + 1 and level == top.last_level + 1
    } else {
      distance == 1
    }

    band = band_from(u32(distance), u32(level), limits)
    distance = Int(band.last_distance) + 1
    level = Int(band.last_level) + 1
    bands.push(band)
  }

  Ladder { limits, bands }
}

fn band_from(first_distance: u32, first_level: u32, limits: Limits) -> Band {
  require 1 <= first_level <= first_distance
  claim result.first_distance == first_distance and result.first_level == first_level
  claim limits.allow(result.radius, first_distance)

  // Allowances only grow with range, so what's allowed here is allowed in the whole band.
  tolerance = min(limits.tolerance.at(first_distance), limits.other_tolerance.at(first_distance))
  radius = min(tolerance, limits.jump.at(first_distance) / 4)
  step = 2 * radius + 1
  steps = first_distance / band_fraction / step + 1
  last_distance = u32(min(first_distance + steps * step - 1, farthest))
  last_level = first_level + (last_distance - first_distance) / u32(step)
  Band { first_distance, last_distance, first_level, last_level, radius: u32(radius) }
}

fn Ladder.band_with_distance(self, distance: u32) -> Band {
  require distance != no_return
  claim @bands.has(result) and result.has_distance(distance)
  claim every band in @bands {
    if band.has_distance(distance) { result == band }
  }

  @bands[@bands.partition_point(band => band.last_distance < distance)]
}

// Returns none for a level that's above the top of the ladder.
fn Ladder.band_with_level(self, level: u32) -> Band? {
  require level != 0
  claim every band in @bands {
    if band.has_level(level) { result == band }
  }

  claim if result is some(band) { @bands.has(band) and band.has_level(level) }

  @bands.get(@bands.partition_point(band => band.last_level < level))
}

// What a level stands for, if anything.
pub spec fn Ladder.restored(self, level: u32) -> u32? {
  if level == 0 { return no_return }
  band = try @band_with_level(level)
  band.distance_of(level)
}

// What a distance is restored to, whatever its neighbors are.
pub spec fn Ladder.middle_for(self, distance: u32) -> u32 {
  opaque
  if distance == no_return { return no_return }
  band = @band_with_distance(distance)
  band.distance_of(band.level_of(distance))
}

// Whether a distance came back close enough, and is missing only if it was missing before.
pub spec fn Limits.accept(self, distance: u32, restored: u32?) -> Bool {
  restored is some(back)
    and (back == no_return) == (distance == no_return)
    and @allow((Int(back) - distance).abs(), distance)
}

// Neighboring cells are nearly always in the same band, so this seldom has to search.
pub fn Ladder.round(self, distances: [u32], edit levels: [u32]) {
  require levels.size == distances.size
  claim every x in 0..levels.size { @limits.accept(distances[x], @restored(levels[x])) }
  claim every x in 0..levels.size { @restored(levels[x]) == @middle_for(distances[x]) }

  var band = @bands[0]
  for x, distance in distances {
    invariant @bands.has(band)
    invariant every done in 0..x { @limits.accept(distances[done], @restored(levels[done])) }
    invariant every done in 0..x { @restored(levels[done]) == @middle_for(distances[done]) }

    if distance == no_return {
      levels[x] = 0
    } else {
      if not band.has_distance(distance) { band = @band_with_distance(distance) }
      levels[x] = band.level_of(distance)
    }
  }
}

// Returns false if a level is above the top of the ladder.
pub fn Ladder.restore(self, levels: [u32], edit distances: [u32]) -> Bool {
  require levels.size == distances.size
  claim if result {
    every x in 0..levels.size { @restored(levels[x]) == distances[x] }
  } else {
    any level in levels { @restored(level) is none }
  }

  var band = @bands[0]
  for x, level in levels {
    invariant @bands.has(band)

    if level == 0 {
      distances[x] = no_return
    } else {
      if not band.has_level(level) { band = @band_with_level(level) else return false }
      distances[x] = band.distance_of(level)
    }
  }

  true
}

// The bounds of a restored distance.
pub spec fn Ladder.bounds_for(self, distance: u32) -> Bounds {
  if distance == no_return { Bounds {} } else { @band_with_distance(distance).bounds_of(distance) }
}

pub proof fn bounds_hold_the_true_distance(ladder: Ladder, distance: u32) {
  claim ladder.bounds_for(ladder.middle_for(distance)).has(distance)
}

// Takes restored distances.
pub fn Ladder.find_bounds(self, distances: [u32], edit bounds: [Bounds]) {
  require bounds.size == distances.size
  claim every x in 0..bounds.size { bounds[x] == @bounds_for(distances[x]) }

  var band = @bands[0]
  for x, distance in distances {
    invariant @bands.has(band)

    if distance == no_return {
      bounds[x] = Bounds {}
    } else {
      if not band.has_distance(distance) { band = @band_with_distance(distance) }
      bounds[x] = band.bounds_of(distance)
    }
  }
}
