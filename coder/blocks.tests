import ./jumps { mark_jumps }

const jump = Allowance { fixed: 50 }

// Each distance is restored as it was scanned, but might have been `error` more or less.
fn points(above: [u32], row: [u32], error: u32) -> List<Point> {
  var cells = List.filled(row.size, Cell.missing)
  mark_jumps(above, row, jump, edit cells)
  List.filled_by(row.size, x => {
    if row[x] == no_return { return Point {} }
    bounds = Bounds { least: row[x] - error, most: row[x] + error }
    Point { distance: row[x], bounds, cell: cells[x] }
  })
}

fn shown_for(upper: [u32; 2], lower: [u32; 2], error: u32 = 0) -> u32 {
  halve(points([0, 0], upper, error), points(upper, lower, error), jump)[0]
}

test "one surface is shown at its mean, however steep it is" {
  expect shown_for([1000, 1001], [1000, 1000]) == 1000
  expect shown_for([1000, 1001], [1001, 1000]) == 1001
  expect shown_for([1000, 0], [1001, 1001]) == 1001
  expect shown_for([1000, 1050], [1050, 1100]) == 1050
  expect shown_for([1000, 1050], [0, 1100]) == 1050
  expect shown_for([0, 0], [0, 0]) == no_return
}

test "a block with a jump shows its nearest surface" {
  expect shown_for([1000, 5000], [1004, 5002]) == 1002
  expect shown_for([5000, 5002], [1000, 1004]) == 1002
  expect shown_for([1000, 1003], [1006, 5000]) == 1003
  expect shown_for([5000, 5001], [5002, 1000]) == 1000
  expect shown_for([4000, 3000], [1000, 2000]) == 1000
  expect shown_for([1000, 1052], [1003, 1055]) == 1002
}

test "returns that touch at a corner are averaged, unless they could be a jump apart" {
  expect shown_for([1000, 0], [0, 1050]) == 1025
  expect shown_for([1000, 0], [0, 1051]) == 1000
  expect shown_for([0, 5000], [1000, 0]) == 1000
  expect shown_for([5000, 1004], [1000, 5002]) == 1002
  expect shown_for([1000, 0], [0, 1046], error: 2) == 1023
  expect shown_for([1000, 0], [0, 1047], error: 2) == 1000
}

test "a corner doesn't join a ledge to a cell of the wall" {
  expect shown_for([1000, 1098], [0, 1048]) == 1000
}

test "the middle of a jump stays empty where a ledge tapers into the wall" {
  expect shown_for([1000, 1150], [1050, 1100]) == 1000
  expect shown_for([1000, 1080], [1038, 5000]) == 1019
  expect shown_for([1000, 1080], [1040, 5000]) == 1000
  expect shown_for([1000, 1080], [1038, 5000], error: 1) == 1000
}

test "the last blocks may be smaller" {
  upper = points([0, 0, 0], [1000, 1001, 1010], 0)
  lower = points([1000, 1001, 1010], [1002, 1002, 1013], 0)
  expect halve(upper, lower, jump) == [1001, 1012]
  expect halve(upper, [], jump) == [1001, 1010]
}
