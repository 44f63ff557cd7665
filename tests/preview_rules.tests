// Checks the preview of many sweeps against its rules, with arithmetic of its own.

import cavescan { Allowance, Settings, decode, encode }
import ./helpers/cards { preview }
import ./helpers/scenes { scene, with_strips }

// A cell that has a return.
data Spot { x: Int, y: Int, scanned: Int, restored: Int }

fn are_apart(a: Spot, b: Spot, jump: Allowance) -> Bool {
  ((a.scanned - b.scanned).abs() - jump.fixed) * 1_000_000 > max(a.scanned, b.scanned) * jump.ppm
}

fn share_an_edge(a: Spot, b: Spot) -> Bool { (a.x - b.x).abs() + (a.y - b.y).abs() == 1 }

fn are_joined(a: Spot, b: Spot, jump: Allowance) -> Bool {
  share_an_edge(a, b) and not are_apart(a, b, jump)
}

fn mean(spots: [Spot]) -> Int {
  (spots.sum(spot => spot.restored) * 2 + spots.size) / (spots.size * 2)
}

fn is_in_a_gap(shown: Int, block: [Spot], jump: Allowance) -> Bool {
  block.any(ledge => block.any(wall => {
    gap = wall.scanned - ledge.scanned
    gap > 0
      and are_apart(ledge, wall, jump)
      and (share_an_edge(ledge, wall) or block.size == 2)
      and 4 * (shown - ledge.scanned) >= gap
      and 4 * (wall.scanned - shown) >= gap
  }))
}

// What a block shows if the sweep was stored exactly.
fn plainly_shown(block: [Spot], jump: Allowance) -> Int {
  nearest = block.min_by(spot => spot.restored) else return 0
  var patch: List<Spot> = [nearest]
  for _ in 0..3 {
    patch = block.filter(spot => patch.any(had => had == spot or are_joined(had, spot, jump)))
  }

  if not block.any(a => block.any(b => are_joined(a, b, jump))) {
    patch = block.filter(spot => not are_apart(nearest, spot, jump))
  }

  if is_in_a_gap(mean(patch), block, jump) { nearest.restored } else { mean(patch) }
}

fn expect_block(shown: Int, block: [Spot], settings: Settings) {
  jump = settings.jump
  if settings.tolerance == Allowance {} { expect shown == plainly_shown(block, jump) }
  expect (shown == 0) == block.is_empty()
  if block.is_empty() { return }

  expect not is_in_a_gap(shown, block, jump)
  expect block.any(a => {
    block.any(b => not are_apart(a, b, jump) and a.restored <= shown <= b.restored)
  })

  has_jump = block.any(a => block.any(b => share_an_edge(a, b) and are_apart(a, b, jump)))
  is_corners = block.size == 2 and not share_an_edge(block[0], block[1])
  if not has_jump and not is_corners { expect shown == mean(block) }
}

fn expect_blocks(settings: Settings, scanned: [u32], chunk_size: Size) {
  file = encode(settings, scanned)
  restored = decode(file).distances
  (columns, rows) = (settings.columns, scanned.size / settings.columns)
  seen = preview(file, chunk_size)
  expect seen.error is none and seen.rows.size == (rows + 1) / 2
  for block_y, row in seen.rows {
    expect row.size == (columns + 1) / 2
    for block_x, shown in row {
      var block = List<Spot>()
      for y in 2 * block_y..min(2 * block_y + 2, rows) {
        for x in 2 * block_x..min(2 * block_x + 2, columns) {
          i = y * columns + x
          if scanned[i] != 0 {
            block.push(Spot { x, y, scanned: scanned[i], restored: restored[i] })
          }
        }
      }

      expect_block(shown, block, settings)
    }
  }
}

test "the preview's rules hold in made-up scenes" (seed: Int, height: u8, chunk_size: u8) {
  made = scene(seed)
  var settings = made.settings
  if height % 4 > 0 { settings = with_strips(settings, height % 4) }
  expect_blocks(settings, made.distances, 1 + Int(chunk_size))
  expect_blocks(Settings { ..settings, tolerance: Allowance {} }, made.distances, 1000)
}

test "the preview's rules hold for every block of a few distances that are near a jump apart" {
  set_time_limit(120s)
  distances: List<u32> = [0, 1000, 1001, 1004, 1008, 1009, 1012, 1017, 1024]
  blocks = distances.size.pow(4)
  scanned = List.filled_by(4 * blocks, i => {
    distances[i / 4 / distances.size.pow(i % 4) % distances.size]
  })

  tolerance = Allowance { fixed: each(0, 1, 2) }
  expect_blocks(Settings { columns: 2, tolerance, jump: Allowance { fixed: 8 } }, scanned, 1000)
}
