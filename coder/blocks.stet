// Shows each block of 2 rows and 2 columns as one distance, for a preview.
//
// The mean of a ledge and the wall behind it would be a point in the air. So only one patch of rock
// is averaged, and that's the nearest.

import ./jumps { Cell }
import ./ladder { Bounds }
import ./settings { Allowance, no_return }

// A restored cell. The default has no return, and stands for one that's off the grid too.
pub data Point { distance: u32 = no_return, bounds: Bounds = Bounds {}, cell: Cell = :missing }

// Its points are in reading order.
type Block { points: [Point; 4] }

type Place = Int where 0 <= it < 4

// The pairs of places that share an edge.
const edges: [(Place, Place); 4] = [(0, 1), (2, 3), (0, 2), (1, 3)]

// Returns a preview's row. `lower` is empty for a last row that has no partner.
pub fn halve(upper: [Point], lower: [Point], jump: Allowance) -> List<u32> {
  List.filled_by(upper.size.ceil_div(2), x => block_at(upper, lower, x).shown(jump))
}

fn block_at(upper: [Point], lower: [Point], x: Size) -> Block {
  Block {
    points: [
      upper.get(2 * x) else Point {},
      upper.get(2 * x + 1) else Point {},
      lower.get(2 * x) else Point {},
      lower.get(2 * x + 1) else Point {},
    ],
  }
}

fn Block.shown(self, jump: Allowance) -> u32 {
  nearest = @find_nearest() else return no_return
  mean = @mean_of(@patch_from(nearest, jump))

  // Where a ledge tapers into the wall, even one patch can reach into the middle of the gap.
  if edges.any(((a, b)) => @could_be_in_gap(mean, a, b)) { @points[nearest].distance } else { mean }
}

fn Block.has_return(self, place: Place) -> Bool { @points[place].distance != no_return }

fn Block.find_nearest(self) -> Place? {
  var nearest: Place? = none
  for place, point in @points {
    if nearest is some(best) and @points[best].distance <= point.distance { continue }
    if @has_return(place) { nearest = place }
  }

  nearest
}

// Whether a jump is marked on the edge that two places share.
fn Block.has_jump(self, a: Place, b: Place) -> Bool {
  later = @points[max(a, b)].cell
  if a / 2 == b / 2 { later.has_jump_left() } else { later.has_jump_above() }
}

// Whether two places that share an edge are on one surface.
fn Block.joins(self, a: Place, b: Place) -> Bool {
  @has_return(a) and @has_return(b) and not @has_jump(a, b)
}

// The file marks no jumps across a corner, and rounding can hide one. So two returns that touch
// only there are joined if neither is on another surface, and their true distances can't be a jump
// apart.
fn Block.joins_corners(self, a: Place, b: Place, jump: Allowance) -> Bool {
  if not @has_return(a) or not @has_return(b) or edges.any(((c, d)) => @joins(c, d)) {
    return false
  }

  least = min(@points[a].bounds.least, @points[b].bounds.least)
  most = max(@points[a].bounds.most, @points[b].bounds.most)
  Int(most) - least <= jump.at(most)
}

// Says which places can be reached from `start` without crossing a jump or a missing return.
fn Block.patch_from(self, start: Place, jump: Allowance) -> [Bool; 4] {
  (in_row, in_column, opposite) = (start ^ 1, start ^ 2, start ^ 3)
  var patch = [false; 4]
  patch[start] = true
  patch[opposite] = @joins(start, in_row) and @joins(in_row, opposite)
    or @joins(start, in_column) and @joins(in_column, opposite)
    or @joins_corners(start, opposite, jump)
  patch[in_row] = @joins(start, in_row) or patch[opposite] and @joins(opposite, in_row)
  patch[in_column] = @joins(start, in_column) or patch[opposite] and @joins(opposite, in_column)
  patch
}

// Rounds halves up.
fn Block.mean_of(self, patch: [Bool; 4]) -> u32 {
  require patch.has(true)

  var sum = 0, count = 0
  for place, point in @points {
    if patch[place] {
      sum += point.distance
      count += 1
    }
  }

  u32((2 * sum + count) / (2 * count))
}

// Whether an edge has a jump, and a distance could be in the middle half of the true gap.
fn Block.could_be_in_gap(self, distance: u32, a: Place, b: Place) -> Bool {
  if not @has_jump(a, b) { return false }
  (one, other) = (@points[a].bounds, @points[b].bounds)
  start = 3 * Int(min(one.least, other.least)) + max(one.least, other.least)
  end = Int(min(one.most, other.most)) + 3 * Int(max(one.most, other.most))
  start <= 4 * Int(distance) <= end
}
