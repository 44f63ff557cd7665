// Shows each block of 2 rows and 2 columns as one distance, for a preview.
//
// The mean of a ledge and the wall behind it would be a point in the air. So only one patch of rock
// is averaged, and that's the nearest.

part block_proofs

import ./jumps { Cell }
import ./ladder { Bounds }
import ./rules {
  are_a_jump_apart, are_joined, block_of, is_clear_of_gaps, is_in_gap, is_cell_true, is_mean,
  is_on_a_surface, is_one_patch, is_shown, is_within,
}
import ./settings { Allowance, no_return }

// A restored cell. The default has no return, and stands for one that's off the grid too.
pub data Point { distance: u32 = no_return, bounds: Bounds = Bounds {}, cell: Cell = :missing }

// Its points are in reading order.
type Block { points: [Point; 4] }

type Place = Int where 0 <= it < 4

// The pairs of places that share an edge.
const edges: [(Place, Place); 4] = [(0, 1), (2, 3), (0, 2), (1, 3)]

// Returns a preview's row. `lower` is empty for a last row that has no partner.
pub fn halve(upper: [Point], lower: [Point], jump: Allowance) -> List<u32> {
  claim result.size == (upper.size + 1) / 2
  claim every rows: TrueRows {
    if rows.are_restored_as(upper, lower, jump) {
      every x in 0..result.size {
        restored = block_of(distances_of(upper), distances_of(lower), x)
        is_shown(result[x], block_of(rows.upper, rows.lower, x), restored, jump)
      }
    }
  }

  List.filled_by(upper.size.ceil_div(2), x => block_at(upper, lower, x).shown(jump))
}

fn block_at(upper: [Point], lower: [Point], x: Size) -> Block {
  claim result.distances() == block_of(distances_of(upper), distances_of(lower), x)
  claim every rows: TrueRows {
    every jump: Allowance {
      if rows.are_restored_as(upper, lower, jump) {
        result.stands_for(block_of(rows.upper, rows.lower, x), jump)
      }
    }
  }

  Block {
    points: [
      upper.get(2 * x) else Point {},
      upper.get(2 * x + 1) else Point {},
      lower.get(2 * x) else Point {},
      lower.get(2 * x + 1) else Point {},
    ],
  }
}

fn Block.shown(self, jump: Allowance) -> u32 {
  claim every scanned: [u32; 4] {
    if @stands_for(scanned, jump) { is_shown(result, scanned, @distances(), jump) }
  }

  nearest = @find_nearest() else return no_return
  patch = @patch_from(nearest, jump)
  mean = @mean_of(patch)

  // Where a ledge tapers into the wall, even one patch can reach into the middle of the gap.
  is_in_doubt = edges.any(((a, b)) => @could_be_in_gap(mean, a, b))
  prove every scanned: [u32; 4] {
    if @stands_for(scanned, jump) {
      is_shown(
        if is_in_doubt { @points[nearest].distance } else { mean },
        scanned,
        @distances(),
        jump,
      )
    }
  } by {
    if @stands_for(scanned, jump) {
      if is_in_doubt {
        nearest_keeps_the_rules(self, scanned, jump, nearest)
      } else {
        mean_keeps_the_rules(self, scanned, jump, nearest, mean)
      }
    }
  }

  if is_in_doubt { @points[nearest].distance } else { mean }
}

fn Block.has_return(self, place: Place) -> Bool { @points[place].distance != no_return }

fn Block.find_nearest(self) -> Place? {
  claim if result is some(found) { @has_return(found) }
  claim every place in 0..4 {
    if @has_return(place) {
      result is some(found) and @points[found].distance <= @points[place].distance
    }
  }

  var nearest: Place? = none
  for place, point in @points {
    if nearest is some(best) and @points[best].distance <= point.distance { continue }
    if @has_return(place) { nearest = place }
  }

  nearest
}

// Whether a jump is marked on the edge that two places share.
fn Block.has_jump(self, a: Place, b: Place) -> Bool {
  later = @points[max(a, b)].cell
  if a / 2 == b / 2 { later.has_jump_left() } else { later.has_jump_above() }
}

// Whether two places that share an edge are on one surface.
fn Block.joins(self, a: Place, b: Place) -> Bool {
  @has_return(a) and @has_return(b) and not @has_jump(a, b)
}

// The file marks no jumps across a corner, and rounding can hide one. So two returns that touch
// only there are joined if neither is on another surface, and their true distances can't be a jump
// apart.
fn Block.joins_corners(self, a: Place, b: Place, jump: Allowance) -> Bool {
  if not @has_return(a) or not @has_return(b) or edges.any(((c, d)) => @joins(c, d)) {
    return false
  }

  least = min(@points[a].bounds.least, @points[b].bounds.least)
  most = max(@points[a].bounds.most, @points[b].bounds.most)
  Int(most) - least <= jump.at(most)
}

// Says which places can be reached from `start` without crossing a jump or a missing return.
fn Block.patch_from(self, start: Place, jump: Allowance) -> [Bool; 4] {
  (in_row, in_column, opposite) = (start ^ 1, start ^ 2, start ^ 3)
  var patch = [false; 4]
  patch[start] = true
  patch[opposite] = @joins(start, in_row) and @joins(in_row, opposite)
    or @joins(start, in_column) and @joins(in_column, opposite)
    or @joins_corners(start, opposite, jump)
  patch[in_row] = @joins(start, in_row) or patch[opposite] and @joins(opposite, in_row)
  patch[in_column] = @joins(start, in_column) or patch[opposite] and @joins(opposite, in_column)
  patch
}

// Rounds halves up.
fn Block.mean_of(self, patch: [Bool; 4]) -> u32 {
  proved require patch.has(true)
  claim @is_mean_of(patch, result)

  var sum = 0, count = 0
  for place, point in @points {
    if patch[place] {
      sum += point.distance
      count += 1
    }
  }

  u32((2 * sum + count) / (2 * count))
}

// Whether an edge has a jump, and a distance could be in the middle half of the true gap.
fn Block.could_be_in_gap(self, distance: u32, a: Place, b: Place) -> Bool {
  if not @has_jump(a, b) { return false }
  (one, other) = (@points[a].bounds, @points[b].bounds)
  start = 3 * Int(min(one.least, other.least)) + max(one.least, other.least)
  end = Int(min(one.most, other.most)) + 3 * Int(max(one.most, other.most))
  start <= 4 * Int(distance) <= end
}
