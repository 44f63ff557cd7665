// Rounds distances with a step that grows with range.
//
// A ladder cuts the distances from 1 up into steps, and numbers them from 1. A step's number is its
// level, and its distances are all restored to its middle. Level 0 stands for no return.
//
// Rounding never looks at a prediction or a neighbor, so errors can't build up along a surface.

import ./settings { Allowance, no_return }

const farthest = 0xffff_ffff

// A band ends once the range has grown by this fraction, so its step is never much finer than it
// need be. All the distances then fit in about 600 bands.
const band_fraction = 32

// A run of steps of the same size, which is 2 * radius + 1.
type Band { first_distance: u32, first_level: u32, radius: u32, steps: u32 }

fn Band.step(self) -> Int { 2 * Int(@radius) + 1 }

fn Band.has_distance(self, distance: u32) -> Bool {
  0 <= Int(distance) - @first_distance < @step() * @steps
}

fn Band.has_level(self, level: u32) -> Bool { 0 <= Int(level) - @first_level < @steps }

pub type Ladder { bands: List<Band> }

// Makes a ladder whose error is within both tolerances, and within a quarter of a jump.
pub fn Ladder.new(tolerance: Allowance, other_tolerance: Allowance, jump: Allowance) -> Ladder {
  var bands = List<Band>(), distance = 1, level = 1
  while distance <= farthest {
    // Allowances only grow with range, so what's allowed here is allowed in the whole band.
    first = u32(distance)
    radius = min(min(tolerance.at(first), other_tolerance.at(first)), jump.at(first) / 4)
    step = 2 * radius + 1
    steps = min(distance / band_fraction, farthest - distance) / step + 1
    bands.push(Band {
      first_distance: first,
      first_level: u32(level),
      radius: u32(radius),
      steps: u32(steps),
    })

    distance += steps * step
    level += steps
  }

  Ladder { bands }
}

// `hint` is the band to try first, and is left at the one that was used. Any value will do, but
// neighboring cells are nearly always in the same band.
pub inline fn Ladder.level_of(self, distance: u32, edit hint: Size) -> u32 {
  if distance == no_return { return 0 }
  if hint >= @bands.size or not @bands[hint].has_distance(distance) {
    hint = @bands.partition_point(band => band.first_distance <= distance) - 1
  }

  band = @bands[hint]
  band.first_level + (distance - band.first_distance) / u32(band.step())
}

// Returns none for a level that's above the top of the ladder.
pub inline fn Ladder.distance_of(self, level: u32, edit hint: Size) -> u32? {
  if level == 0 { return no_return }
  if hint >= @bands.size or not @bands[hint].has_level(level) {
    hint = @bands.partition_point(band => band.first_level <= level) - 1
    if not @bands[hint].has_level(level) { return none }
  }

  // The top step's middle may not fit in a u32. Its distances are then all nearer to `farthest`.
  band = @bands[hint]
  middle = Int(level - band.first_level) * band.step() + band.first_distance + band.radius
  u32(min(middle, farthest))
}
