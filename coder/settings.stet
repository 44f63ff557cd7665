// What the caller chooses for a sweep.

// The distance that stands for a cell where no light came back.
pub const no_return: u32 = 0

pub const million = 1_000_000

pub type PartsPerMillion = u32 where it <= million

// A length that grows with range, as in "2 mm + 500 ppm". `fixed` is in the distances' own unit.
pub data Allowance { fixed: u32 = 0, ppm: PartsPerMillion = 0 }

// Rounds down, since distances are whole numbers.
pub fn Allowance.at(self, distance: u32) -> Int {
  claim result >= @fixed
  claim (result - @fixed) * million <= distance * @ppm < (result - @fixed + 1) * million

  Int(@fixed) + Int(distance) * Int(@ppm) / million
}

// A rectangle of cells. Rows and columns count from 0.
pub data Area { first_row: u32, first_column: u32, rows: u32, columns: u32 }

pub fn Area.has_row(self, row: Size) -> Bool { @first_row <= row < @end_row() }

// The row after its last.
pub fn Area.end_row(self) -> Size { Int(@first_row) + @rows }

// The column after its last.
pub fn Area.end_column(self) -> Size { Int(@first_column) + @columns }

// The format's limit, which keeps a forged header from filling the decoder's memory. A full turn
// of this many columns has a cell every 0.6 mm at 100 m, which is far finer than a laser's spot.
pub const max_columns = 1 << 20

pub type Columns = Int where 1 <= it <= max_columns

pub type StripHeight = Int where it >= 1

// Strips can be read apart from each other, so damage to one costs no rows of the others.
pub data Strips {
  // How many rows each has, counting from row 0. The last may have fewer.
  rows: StripHeight,
  // Tells this sweep from older ones on the same card, so give each sweep a new one.
  sweep_number: u64,
}

pub data Settings {
  // How many cells each row has.
  columns: Columns,
  // How far a restored distance may be from the true one.
  tolerance: Allowance,
  // Neighbors are on different surfaces if they differ by more than this, at the farther of them.
  jump: Allowance,
  // Where `excavation_tolerance` has to be met as well. They may overlap.
  excavations: List<Area> = [],
  // The default is to lose nothing.
  excavation_tolerance: Allowance = Allowance {},
  // Without them, damage costs every later row.
  strips: Strips? = none,
}

// Returns the first row of this row's strip. A sweep without strips is one strip.
pub fn Settings.strip_start(self, row: Size) -> Size {
  strips = @strips else return 0
  row - row % strips.rows
}

pub fn Settings.starts_strip(self, row: Size) -> Bool { @strip_start(row) == row }

// Returns the index of the first excavation that reaches past the last column.
pub fn Settings.find_stray_excavation(self) -> Int? {
  @excavations.find_where(area => area.end_column() > @columns)
}
