// Codes a row's gaps and jumps, exactly. Most cells are like all those near them, so one symbol
// stands for a group of 8, and only a mixed group has a symbol for each cell.

import ./entropy { Malformed, Model, Reader, Writer }
import ./jumps { Cell }

const group_size = 8

type Group = continuous | missing | mixed

inline fn group_of(cells: [Cell]) -> Group {
  var continuous = 0, missing = 0
  for cell in cells {
    continuous += Int(cell == :continuous)
    missing += Int(cell == :missing)
  }

  if continuous == cells.size {
    :continuous
  } else if missing == cells.size {
    :missing
  } else {
    :mixed
  }
}

// A group's odds depend on the groups to its left and above. A cell's odds depend on the cells to
// its left, above, and above right.
pub type CellModels { groups: [[Model; 3]; 3], cells: [[[Model; 5]; 5]; 5] }

pub fn CellModels.new() -> CellModels {
  CellModels { groups: [[Model(); 3]; 3], cells: [[[Model(); 5]; 5]; 5] }
}

inline fn context_of(above: [Cell], row: [Cell], x: Size) -> (Cell, Cell, Cell) {
  require x < row.size, above.size == row.size

  left: Cell = if x > 0 { row[x - 1] } else { :missing }
  above_right: Cell = if x + 1 < above.size { above[x + 1] } else { :missing }
  (left, above[x], above_right)
}

pub simd fn write_cells(edit writer: Writer, edit models: CellModels, above: [Cell], row: [Cell]) {
  require above.size == row.size

  var previous = Group.missing
  for start in 0..row.size by group_size {
    end = min(start + group_size, row.size)
    group = group_of(row[start..end])
    writer.put(edit models.groups[Int(previous)][Int(group_of(above[start..end]))], Int(group))
    previous = group
    if group != :mixed { continue }
    for x in start..end {
      (left, up, up_right) = context_of(above, row, x)
      writer.put(edit models.cells[Int(left)][Int(up)][Int(up_right)], Int(row[x]))
    }
  }
}

pub simd fn read_cells(
  edit reader: Reader,
  edit models: CellModels,
  above: [Cell],
  edit row: [Cell],
) {
  require above.size == row.size

  var previous = Group.missing
  for start in 0..row.size by group_size {
    end = min(start + group_size, row.size)
    symbol = reader.get(edit models.groups[Int(previous)][Int(group_of(above[start..end]))])
    previous = Group.all.get(symbol) else fail Malformed {}
    match previous {
      :continuous => row[start..end].fill(:continuous)
      :missing => row[start..end].fill(:missing)
      :mixed => for x in start..end {
        (left, up, up_right) = context_of(above, row, x)
        cell = reader.get(edit models.cells[Int(left)][Int(up)][Int(up_right)])
        row[x] = Cell.all.get(cell) else fail Malformed {}
      }
    }
  }
}
