fn cells_of(above: [u32], row: [u32], jump: Allowance) -> List<Cell> {
  var cells = List.filled(row.size, Cell.missing)
  mark_jumps(above, row, jump, edit cells)
  cells
}

test "a ledge in front of a wall is outlined" {
  above: List<u32> = [900, 905, 910, 915, 920]
  row: List<u32> = [902, 400, 404, 917, 0]
  expect cells_of(above, row, Allowance { fixed: 50 })
    == [:continuous, :jump_both, :jump_above, :jump_left, :missing]
}

test "there's no jump beside a missing return" {
  expect cells_of([0, 5, 0], [900, 0, 7], Allowance {}) == [:continuous, :missing, :continuous]
}

test "a jump is more than the allowance at the farther cell" {
  jump = Allowance { fixed: 10, ppm: 100_000 }
  expect not is_jump(890, 1000, jump) and not is_jump(1000, 890, jump)
  expect is_jump(889, 1000, jump) and is_jump(1000, 889, jump)
}

test "multiplying agrees with dividing" (a: u32, b: u32, jump: Allowance) {
  gap = (Int(a) - b).abs()
  expect is_jump(a, b, jump) == (a != 0 and b != 0 and gap > jump.at(max(a, b)))
}
