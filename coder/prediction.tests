fn outline_of(cells: [Cell]) -> Outline {
  Outline { cells, excavated: List.filled(cells.size, false) }
}

fn reaches_of(above: Outline, row: Outline) -> List<Reach> {
  var reaches = List.filled(row.cells.size, Reach.nothing)
  find_reaches(above, row, edit reaches)
  reaches
}

const wall: List<Cell> = [:continuous, :continuous, :continuous]

test "the edges of the sweep limit the reach" {
  expect reaches_of(Outline(3), outline_of(wall)) == [:nothing, :left, :left]
  expect reaches_of(outline_of(wall), outline_of(wall)) == [:above, :full, :square]
  expect reaches_of(Outline(1), outline_of([:continuous])) == [:nothing]
}

fn middle_reach(above: [Cell], row: [Cell]) -> Reach {
  reaches_of(outline_of(above), outline_of(row))[1]
}

test "each jump and gap around a cell limits its reach" {
  expect middle_reach(wall, [:continuous, :jump_left, :continuous]) == :above
  expect middle_reach(wall, [:continuous, :jump_above, :continuous]) == :left
  expect middle_reach(wall, [:continuous, :jump_both, :continuous]) == :nothing
  expect middle_reach(wall, [:missing, :continuous, :continuous]) == :above
  expect middle_reach(wall, [:jump_above, :continuous, :continuous]) == :both
  expect middle_reach([:continuous, :jump_left, :continuous], wall) == :both
  expect middle_reach([:missing, :continuous, :continuous], wall) == :both
  expect middle_reach([:continuous, :continuous, :jump_left], wall) == :square
  expect middle_reach([:continuous, :continuous, :missing], wall) == :square
}

test "the border of an excavation limits the reach" {
  row = Outline { cells: wall, excavated: [false, true, true] }
  expect reaches_of(outline_of(wall), row) == [:above, :nothing, :left]
}

test "a slope along the row is predicted exactly" {
  near = Neighbors {
    left: Sample { level: 93 },
    above_left: Sample { level: 93 },
    above: Sample { level: 100 },
    above_right: Sample { level: 107 },
  }

  expect predict(each(Reach.full, :square, :above), near)?.quarters == 400
}
