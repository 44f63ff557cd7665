// Codes a row's gaps and jumps, exactly. Most cells are like all those near them, so one symbol
// stands for a group of 8, and only a mixed group has a symbol for each cell.

import ./entropy { Malformed, Model, Reader, Span, Writer, past }
import ./jumps { Cell }

const group_size = 8

type Group = continuous | missing | mixed

inline fn group_of(cells: [Cell]) -> Group {
  claim (result == :continuous) == every cell in cells { cell == :continuous }
  claim if not cells.is_empty() {
    (result == :missing) == every cell in cells { cell == :missing }
  }

  var continuous = 0, missing = 0
  for cell in cells {
    continuous += Int(cell == :continuous)
    missing += Int(cell == :missing)
  }

  if continuous == cells.size {
    :continuous
  } else if missing == cells.size {
    :missing
  } else {
    :mixed
  }
}

// A group's odds depend on the groups to its left and above. A cell's odds depend on the cells to
// its left, above, and above right.
pub type CellModels { groups: [[Model; 3]; 3], cells: [[[Model; 5]; 5]; 5] }

pub fn CellModels.new() -> CellModels {
  CellModels { groups: [[Model(); 3]; 3], cells: [[[Model(); 5]; 5]; 5] }
}

inline fn context_of(above: [Cell], row: [Cell], x: Size) -> (Cell, Cell, Cell) {
  require x < row.size, above.size == row.size

  left: Cell = if x > 0 { row[x - 1] } else { :missing }
  above_right: Cell = if x + 1 < above.size { above[x + 1] } else { :missing }
  (left, above[x], above_right)
}

// ## What's written

// Some spans, and the odds after them.
pub spec data CodedCells { spans: List<Span>, models: CellModels }

spec fn group_at(row: [Cell], start: Int) -> Group {
  require 0 <= start < row.size

  cells = row[start..min(start + group_size, row.size)]
  if (every cell in cells { cell == :continuous }) { return :continuous }
  if (every cell in cells { cell == :missing }) { :missing } else { :mixed }
}

// The cells of a mixed group, from `x` to its end.
spec fn coded_mixture(
  models: CellModels,
  above: [Cell],
  row: [Cell],
  x: Int,
  end: Int,
) -> CodedCells {
  require 0 <= x, end <= row.size, above.size == row.size
  decreases end - x
  claim result.spans.size == max(end - x, 0)

  if x >= end { return CodedCells { spans: [], models } }
  left = if x > 0 { Int(row[x - 1]) } else { 0 }
  up_right = if x + 1 < above.size { Int(above[x + 1]) } else { 0 }
  model = models.cells[left][Int(above[x])][up_right]
  var next = models
  next.cells[left][Int(above[x])][up_right] = model.taught(Int(row[x]))
  rest = coded_mixture(next, above, row, x + 1, end)
  CodedCells { spans: [model.span(Int(row[x]))] + rest.spans, models: rest.models }
}

spec fn coded_group(
  models: CellModels,
  above: [Cell],
  row: [Cell],
  start: Int,
  previous: Group,
) -> CodedCells {
  require 0 <= start < row.size, above.size == row.size

  group = group_at(row, start)
  model = models.groups[Int(previous)][Int(group_at(above, start))]
  var next = models
  next.groups[Int(previous)][Int(group_at(above, start))] = model.taught(Int(group))
  end = if group == :mixed { min(start + group_size, row.size) } else { start }
  rest = coded_mixture(next, above, row, start, end)
  CodedCells { spans: [model.span(Int(group))] + rest.spans, models: rest.models }
}

// The groups from `start` to the row's end.
spec fn coded_groups(
  models: CellModels,
  above: [Cell],
  row: [Cell],
  start: Int,
  previous: Group,
) -> CodedCells {
  require 0 <= start, above.size == row.size
  decreases row.size - start
  claim result.spans.size <= 2 * max(row.size - start, 0)

  if start >= row.size { return CodedCells { spans: [], models } }
  first = coded_group(models, above, row, start, previous)
  rest =
    coded_groups(first.models, above, row, min(start + group_size, row.size), group_at(row, start))
  CodedCells { spans: first.spans + rest.spans, models: rest.models }
}

pub spec fn coded_cells(models: CellModels, above: [Cell], row: [Cell]) -> CodedCells {
  require above.size == row.size

  coded_groups(models, above, row, 0, :missing)
}

// ## Writing and reading

pub simd fn write_cells(edit writer: Writer, edit models: CellModels, above: [Cell], row: [Cell]) {
  require above.size == row.size
  spec whole = coded_cells(old models, above, row)
  claim writer.spans == old writer.spans + whole.spans and models == whole.models

  var previous = Group.missing
  for start in 0..row.size by group_size {
    spec rest = coded_groups(models, above, row, start, previous)

    invariant writer.spans + rest.spans == old writer.spans + whole.spans
    invariant rest.models == whole.models

    previous = write_group(edit writer, edit models, above, row, start, previous)
  }
}

inline fn write_group(
  edit writer: Writer,
  edit models: CellModels,
  above: [Cell],
  row: [Cell],
  start: Size,
  previous: Group,
) -> Group {
  require start < row.size, above.size == row.size
  spec whole = coded_group(old models, above, row, start, previous)
  claim writer.spans == old writer.spans + whole.spans and models == whole.models
  claim result == group_at(row, start)

  end = min(start + group_size, row.size)
  group = group_of(row[start..end])
  writer.put(edit models.groups[Int(previous)][Int(group_of(above[start..end]))], Int(group))
  if group != :mixed { return group }
  for x in start..end {
    spec rest = coded_mixture(models, above, row, x, end)

    invariant writer.spans + rest.spans == old writer.spans + whole.spans
    invariant rest.models == whole.models

    (left, up, up_right) = context_of(above, row, x)
    writer.put(edit models.cells[Int(left)][Int(up)][Int(up_right)], Int(row[x]))
  }

  group
}

pub simd fn read_cells(
  edit reader: Reader,
  edit models: CellModels,
  above: [Cell],
  edit row: [Cell],
) {
  require above.size == row.size
  claim every written: List<Cell> {
    if written.size == above.size {
      whole = coded_cells(old models, above, written)
      after = past((old reader).stream(), whole.spans)
      if after is not none {
        succeeds and row == written and models == whole.models and reader.stream() == after
      }
    }
  }

  var previous = Group.missing
  for start in 0..row.size by group_size {
    invariant every written: List<Cell> {
      if written.size == above.size {
        whole = coded_cells(old models, above, written)
        after = past((old reader).stream(), whole.spans)
        rest = coded_groups(models, above, written, start, previous)
        if after is not none {
          row[..start] == written[..start]
            and rest.models == whole.models
            and past(reader.stream(), rest.spans) == after
        }
      }
    }

    previous = read_group(edit reader, edit models, above, edit row, start, previous)
  }
}

inline fn read_group(
  edit reader: Reader,
  edit models: CellModels,
  above: [Cell],
  edit row: [Cell],
  start: Size,
  previous: Group,
) -> Group {
  require start < row.size, above.size == row.size
  claim every written: List<Cell> {
    if written.size == above.size and (old row)[..start] == written[..start] {
      whole = coded_group(old models, above, written, start, previous)
      after = past((old reader).stream(), whole.spans)
      done = min(start + group_size, row.size)
      if after is not none {
        succeeds
          and result == group_at(written, start)
          and row[..done] == written[..done]
          and models == whole.models
          and reader.stream() == after
      }
    }
  }

  end = min(start + group_size, row.size)
  symbol = reader.get(edit models.groups[Int(previous)][Int(group_of(above[start..end]))])
  group = Group.all.get(symbol) else fail Malformed {}
  match group {
    :continuous => row[start..end].fill(:continuous)
    :missing => row[start..end].fill(:missing)
    :mixed => for x in start..end {
      invariant every written: List<Cell> {
        if written.size == above.size and (old row)[..start] == written[..start] {
          whole = coded_group(old models, above, written, start, previous)
          after = past((old reader).stream(), whole.spans)
          rest = coded_mixture(models, above, written, x, end)
          if after is not none {
            group_at(written, start) == :mixed
              and row[..x] == written[..x]
              and rest.models == whole.models
              and past(reader.stream(), rest.spans) == after
          }
        }
      }

      (left, up, up_right) = context_of(above, row, x)
      cell = reader.get(edit models.cells[Int(left)][Int(up)][Int(up_right)])
      row[x] = Cell.all.get(cell) else fail Malformed {}
    }
  }

  group
}
