fn written(above: [Cell], row: [Cell]) -> List<u8> {
  var writer = Writer(), models = CellModels()
  write_cells(edit writer, edit models, above, row)
  writer.flush()
}

fn read_back(bytes: [u8], above: [Cell]) -> List<Cell>? {
  var reader = try Reader.of(bytes), models = CellModels()
  var row = List.filled(above.size, Cell.jump_both)
  read_cells(edit reader, edit models, above, edit row) catch _ { return none }
  if reader.is_at_end() { row } else { none }
}

type RunSize = Int where 1 <= it <= 20

test "any row of cells comes back" (runs: List<(Cell, RunSize)>) {
  row = runs.flat_map(((cell, size)) => List.filled(size, cell))
  above = row.reversed()
  expect read_back(written(above, row), above) == row
}

test "a wall or a void takes almost nothing" {
  row = List.filled(10_000, each(Cell.continuous, :missing))
  expect written(row, row).size < 60
}

test "a symbol that stands for no group or cell is refused" {
  var writer = Writer(), models = CellModels()
  group = each(2, 3)
  writer.put(edit models.groups[1][1], group)
  if group == 2 { writer.put(edit models.cells[0][0][0], 5) }
  expect read_back(writer.flush(), [:missing]) is none
}
