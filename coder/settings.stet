// What the caller chooses for a sweep.

// The distance that stands for a cell where no light came back.
pub const no_return: u32 = 0

pub const million = 1_000_000

pub type PartsPerMillion = u32 where it <= million

// A length that grows with range, as in "2 mm + 500 ppm". `fixed` is in the distances' own unit.
pub data Allowance { fixed: u32 = 0, ppm: PartsPerMillion = 0 }

// Rounds down, since distances are whole numbers.
pub fn Allowance.at(self, distance: u32) -> Int {
  claim result >= @fixed
  claim (result - @fixed) * million <= distance * @ppm < (result - @fixed + 1) * million

  Int(@fixed) + Int(distance) * Int(@ppm) / million
}
