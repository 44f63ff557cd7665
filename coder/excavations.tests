import random
import ./settings { Allowance, Columns }

fn flagged_rows(columns: Columns, rows: Size, take areas: List<Area>) -> List<List<Bool>> {
  var excavations = Excavations(Settings {
    columns,
    tolerance: Allowance {},
    jump: Allowance {},
    excavations: areas,
  })

  var excavated = List.filled(columns, true)
  List.filled_by(rows, row => {
    excavations.begin_row(row)
    excavations.flag_excavated(row, edit excavated)
    excavated
  })
}

test "overlapping and empty excavations flag just their own cells" {
  areas: List<Area> = [
    Area { first_row: 2, first_column: 3, rows: 0xffff_ffff, columns: 3 },
    Area { first_row: 1, first_column: 1, rows: 2, columns: 3 },
    Area { first_row: 0, first_column: 6, rows: 9, columns: 0 },
    Area { first_row: 0, first_column: 0, rows: 0, columns: 6 },
  ]

  pictures = ["......", ".###..", ".#####", "...###"]
  expect flagged_rows(6, 4, areas) == pictures.map(picture => picture.bytes.map(c => c == '#'))
}

test "areas that start or end near a block's edge flag just their own cells" (seed: Int) {
  var rng = random.new(seed)
  columns = 3 * block_size + rng.below(3) - 1
  areas = List.filled_by(4, _ => {
    edges = List.filled_by(2, _ => (rng.below(4) * block_size + rng.below(5) - 2).clamp(0, columns))
    Area {
      first_row: u32(rng.below(4)),
      first_column: u32(min(edges[0], edges[1])),
      rows: u32(rng.below(4)),
      columns: u32((edges[0] - edges[1]).abs()),
    }
  })

  for y, flagged in flagged_rows(columns, 4, areas) {
    var painted = List.filled(columns, false)
    for area in areas {
      if area.has_row(y) { painted[area.first_column..area.end_column()].fill(true) }
    }

    expect flagged == painted
  }
}
