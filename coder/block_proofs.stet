// The terms of blocks.stet's claims, and why they hold. None of this is built or stored.

part of blocks

// Whether it's a true distance that was restored within the rules.
pub spec fn Point.stands_for(self, scanned: u32, jump: Allowance) -> Bool {
  (@distance == 0) == (scanned == 0)
    and @bounds.has(scanned)
    and is_within(4 * (@distance - scanned), jump, scanned)
}

// Whether the points are a row of true distances, restored within the rules.
pub spec fn stand_for(points: [Point], above: [u32], row: [u32], jump: Allowance) -> Bool {
  points.size == row.size and every x in 0..row.size {
    points[x].stands_for(row[x], jump)
      and is_cell_true(points[x].cell, row[x], row.get(x - 1) else 0, above.get(x) else 0, jump)
  }
}

pub spec fn distances_of(points: [Point]) -> List<u32> { points.map(point => point.distance) }

// The true distances of two rows, and of the one above them.
pub spec data TrueRows { above: List<u32>, upper: List<u32>, lower: List<u32> }

pub spec fn TrueRows.are_restored_as(
  self,
  upper: [Point],
  lower: [Point],
  jump: Allowance,
) -> Bool {
  stand_for(upper, @above, @upper, jump) and stand_for(lower, @upper, @lower, jump)
}

spec fn Block.stands_for(self, scanned: [u32; 4], jump: Allowance) -> Bool {
  (every place in 0..4 { @points[place].stands_for(scanned[place], jump) })
    and edges.all(((a, b)) => @has_jump(a, b) == are_a_jump_apart(scanned[a], scanned[b], jump))
}

spec fn Block.distances(self) -> [u32; 4] {
  [@points[0].distance, @points[1].distance, @points[2].distance, @points[3].distance]
}

spec fn Block.is_mean_of(self, patch: [Bool; 4], mean: Int) -> Bool {
  [a, b, c, d] = @distances()
  count = Int(patch[0]) + Int(patch[1]) + Int(patch[2]) + Int(patch[3])
  sum = (if patch[0] { a } else { 0 })
    + (if patch[1] { b } else { 0 })
    + (if patch[2] { c } else { 0 })
    + (if patch[3] { d } else { 0 })
  (2 * mean - 1) * count <= 2 * sum < (2 * mean + 1) * count
}

spec fn Block.is_nearest(self, nearest: Place) -> Bool {
  @has_return(nearest) and every place in 0..4 {
    not @has_return(place) or @points[nearest].distance <= @points[place].distance
  }
}

// Whether two places are returns on one surface. A return is linked to itself.
spec fn Block.links(self, a: Place, b: Place, jump: Allowance) -> Bool {
  if a == b {
    @has_return(a)
  } else if a + b == 3 {
    @joins_corners(a, b, jump)
  } else {
    @joins(a, b)
  }
}

proof fn links_are_true(block: Block, scanned: [u32; 4], jump: Allowance, a: Place, b: Place) {
  require block.stands_for(scanned, jump)
  claim if block.links(a, b, jump) { are_joined(scanned[a], scanned[b], jump) }

  if a + b == 3 and block.joins_corners(a, b, jump) {
    least = min(block.points[a].bounds.least, block.points[b].bounds.least)
    most = max(block.points[a].bounds.most, block.points[b].bounds.most)
    no_jump_inside(least, most, scanned[a], scanned[b], jump)
  }
}

proof fn no_jump_inside(least: u32, most: u32, a: u32, b: u32, jump: Allowance) {
  require least <= a <= most, least <= b <= most, most - least <= jump.at(most)
  claim is_within(a - b, jump, max(a, b))
}

// Rounding moves a ledge by at most a quarter of a jump, so nothing in front of it is in the gap.
proof fn nearest_is_clear(
  block: Block,
  scanned: [u32; 4],
  jump: Allowance,
  nearest: Place,
  a: Place,
  b: Place,
) {
  spec shown = block.points[nearest].distance

  require block.stands_for(scanned, jump), block.is_nearest(nearest)

  claim not is_in_gap(shown, scanned[a], scanned[b], jump)
}

proof fn nearest_keeps_the_rules(block: Block, scanned: [u32; 4], jump: Allowance, nearest: Place) {
  spec shown = block.points[nearest].distance

  require block.stands_for(scanned, jump),
    block.is_nearest(nearest),
    not is_one_patch(scanned, jump)

  claim is_shown(shown, scanned, block.distances(), jump)

  prove every a in 0..4 {
    every b in 0..4 { not is_in_gap(shown, scanned[a], scanned[b], jump) }
  } by {
    // No ledge is in front of the nearest return, so it can't be in the gap behind one.
    nearest_is_clear(block, scanned, jump, nearest, a, b)
  }
}

// A patch has returns on both sides of its mean, and a path between them has to cross it.
proof fn mean_is_between_links(block: Block, jump: Allowance, start: Place, mean: u32) {
  require block.has_return(start), block.is_mean_of(block.patch_from(start, jump), mean)
  claim any a in 0..4 {
    any b in 0..4 {
      block.links(a, b, jump) and block.distances()[a] <= mean <= block.distances()[b]
    }
  }
}

proof fn mean_keeps_the_rules(
  block: Block,
  scanned: [u32; 4],
  jump: Allowance,
  nearest: Place,
  mean: u32,
) {
  require block.stands_for(scanned, jump), block.is_nearest(nearest)
  require block.is_mean_of(block.patch_from(nearest, jump), mean)
  require not edges.any(((a, b)) => block.could_be_in_gap(mean, a, b))
  claim is_shown(mean, scanned, block.distances(), jump)

  mean_is_between_links(block, jump, nearest, mean)
  prove every a in 0..4 {
    every b in 0..4 {
      if block.links(a, b, jump) { are_joined(scanned[a], scanned[b], jump) }
    }
  } by {
    links_are_true(block, scanned, jump, a, b)
  }

  prove mean != 0 and is_on_a_surface(mean, scanned, block.distances(), jump)
  prove every a in 0..4 {
    every b in 0..4 {
      not is_in_gap(block.points[nearest].distance, scanned[a], scanned[b], jump)
    }
  } by {
    nearest_is_clear(block, scanned, jump, nearest, a, b)
  }

  prove is_clear_of_gaps(mean, scanned, jump)
  prove if is_one_patch(scanned, jump) { is_mean(mean, block.distances()) }
}
