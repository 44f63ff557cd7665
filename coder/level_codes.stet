// Codes a row's levels, exactly, by how far each one misses its prediction.

import ./entropy { BitCount, Malformed, Model, Reader, Span, Writer, bits_span, past }
import ./jumps { Cell }
import ./prediction { Neighbors, Prediction, Reach, Roughness, Sample, predict, reaches_fit }

// This symbol says that a miss is too large for the others, and that a number follows.
const escape = 15

// Roughness is 16 times the mean miss, so a new surface is expected to miss by 2.
const first_roughness: Roughness = 32
const largest_counted_miss = (1 << 17) - 1

const max_digits = 9

type Number = Int where 0 <= it < 1 << (4 * max_digits)

// A number is written as how many hex digits it has, and then those digits, highest first.
type NumberModels { count: Model = Model(), digits: [Model; max_digits] = [Model(); max_digits] }

inline fn digit_count(number: Number) -> Int {
  claim 0 <= result <= max_digits and number >> (4 * result) == 0

  (u64(number).bit_width() + 3) / 4
}

// Some spans, and the odds after them. Each writer below claims to put such spans, and each reader
// that if they come next, it returns what was written and ends with the same odds.
pub spec data Coded<Models: Exact> { spans: List<Span>, models: Models }

// A number's lowest `count` digits.
spec fn coded_digits(models: NumberModels, number: Number, count: Int) -> Coded<NumberModels> {
  require count <= max_digits
  claim result.spans.size == max(count, 0)

  if count <= 0 { return Coded { spans: [], models } }
  digit = (number >> (4 * (count - 1))) & 15
  var next = models
  next.digits[count - 1] = models.digits[count - 1].taught(digit)
  rest = coded_digits(next, number, count - 1)
  Coded { spans: [models.digits[count - 1].span(digit)] + rest.spans, models: rest.models }
}

spec fn coded_number(models: NumberModels, number: Number) -> Coded<NumberModels> {
  count = digit_count(number)
  rest = coded_digits(NumberModels { ..models, count: models.count.taught(count) }, number, count)
  Coded { spans: [models.count.span(count)] + rest.spans, models: rest.models }
}

inline fn put_number(edit writer: Writer, edit models: NumberModels, number: Number) {
  spec whole = coded_number(old models, number)
  claim writer.spans == old writer.spans + whole.spans and models == whole.models

  count = digit_count(number)
  writer.put(edit models.count, count)
  for i in reverse 0..count {
    spec rest = coded_digits(models, number, i)

    invariant writer.spans + rest.spans == old writer.spans + whole.spans
    invariant rest.models == whole.models

    writer.put(edit models.digits[i], (number >> (4 * i)) & 15)
  }
}

inline fn get_number(edit reader: Reader, edit models: NumberModels) -> Number {
  claim every written: Number {
    whole = coded_number(old models, written)
    after = past((old reader).stream(), whole.spans)
    if after is not none {
      succeeds and result == written and models == whole.models and reader.stream() == after
    }
  }

  count = reader.get(edit models.count)
  if count > max_digits { fail Malformed {} }
  var number = 0
  for i in reverse 0..count {
    invariant every written: Number {
      whole = coded_number(old models, written)
      after = past((old reader).stream(), whole.spans)
      rest = coded_digits(models, written, i)
      if after is not none {
        number == high_digits(written, i)
          and rest.models == whole.models
          and past(reader.stream(), rest.spans) == after
      }
    }

    prove every written: Number {
      high_digits(written, i)
        == high_digits(written, i + 1) | (((written >> (4 * i)) & 15) << (4 * i))
    } by {
      next_digit(written, i)
    }

    number |= reader.get(edit models.digits[i]) << (4 * i)
  }

  number
}

// A number without its lowest `count` digits.
spec fn high_digits(number: Number, count: Int) -> Int {
  opaque

  require 0 <= count <= max_digits

  (number >> (4 * count)) << (4 * count)
}

proof fn next_digit(number: Number, i: Int) {
  require 0 <= i < max_digits
  claim high_digits(number, i)
    == high_digits(number, i + 1) | (((number >> (4 * i)) & 15) << (4 * i))
}

// A miss's odds depend on the roughness, and on which quarter of a level the prediction is in.
pub type LevelModels { misses: [Model; 64], escapes: NumberModels, starts: NumberModels }

pub fn LevelModels.new() -> LevelModels {
  LevelModels { misses: [Model(); 64], escapes: NumberModels {}, starts: NumberModels {} }
}

inline fn nearest_level(expected: Prediction) -> Int { (expected.quarters + 2) >> 2 }

// On a rough surface, a miss's low bits are noise. Without them, its mean is under 4.
inline fn noise_bits_of(expected: Prediction) -> BitCount {
  (expected.roughness | 63).bit_width() - 6
}

inline fn model_index(expected: Prediction) -> Int {
  Int((expected.roughness >> noise_bits_of(expected)) & 0b111100) + (expected.quarters & 3)
}

inline fn roughness_after(expected: Prediction, miss: Size) -> Roughness {
  u32(Int(expected.roughness) * 3 / 4 + 4 * min(miss, largest_counted_miss))
}

type Difference = Int where -(1 << 56) <= it <= 1 << 56

// The differences 0, -1, 1, -2, 2… are the misses 0, 1, 2, 3, 4…
inline fn miss_of(difference: Difference) -> Int {
  claim result == if difference < 0 { -2 * difference - 1 } else { 2 * difference }

  (difference * 2) ^ (difference >> 63)
}

inline fn difference_of(miss: Size) -> Difference {
  claim result == if miss % 2 == 0 { miss / 2 } else { -(miss + 1) / 2 }

  (miss >> 1) ^ -(miss & 1)
}

// The sample that a cell leaves for its neighbors.
spec fn sample_of(prediction: Prediction?, level: u32) -> Sample {
  expected = prediction else return Sample { level, roughness: first_roughness }
  Sample { level, roughness: roughness_after(expected, miss_of(level - nearest_level(expected))) }
}

spec fn coded_level(
  models: LevelModels,
  prediction: Prediction?,
  level: u32,
) -> Coded<LevelModels> {
  expected = prediction else {
    number = coded_number(models.starts, level)
    return Coded { spans: number.spans, models: LevelModels { ..models, starts: number.models } }
  }

  miss = miss_of(level - nearest_level(expected))
  noise_bits = noise_bits_of(expected)
  high = miss >> noise_bits
  model = models.misses[model_index(expected)]
  excess = if high >= escape {
    coded_number(models.escapes, high - escape)
  } else {
    Coded { spans: [], models: models.escapes }
  }

  noise: List<Span> = if noise_bits > 0 { [bits_span(miss, noise_bits)] } else { [] }
  var next = LevelModels { ..models, escapes: excess.models }
  next.misses[model_index(expected)] = model.taught(min(high, escape))
  Coded { spans: [model.span(min(high, escape))] + excess.spans + noise, models: next }
}

inline fn put_level(
  edit writer: Writer,
  edit models: LevelModels,
  prediction: Prediction?,
  level: u32,
) -> Sample {
  spec whole = coded_level(old models, prediction, level)
  claim writer.spans == old writer.spans + whole.spans and models == whole.models
  claim result == sample_of(prediction, level)

  expected = prediction else {
    put_number(edit writer, edit models.starts, level)
    return Sample { level, roughness: first_roughness }
  }

  miss = miss_of(level - nearest_level(expected))
  noise_bits = noise_bits_of(expected)
  high = miss >> noise_bits
  writer.put(edit models.misses[model_index(expected)], min(high, escape))
  if high >= escape { put_number(edit writer, edit models.escapes, high - escape) }

  if noise_bits > 0 { writer.put_bits(miss, noise_bits) }
  Sample { level, roughness: roughness_after(expected, miss) }
}

inline fn get_level(
  edit reader: Reader,
  edit models: LevelModels,
  prediction: Prediction?,
) -> Sample {
  claim every written: u32 {
    whole = coded_level(old models, prediction, written)
    after = past((old reader).stream(), whole.spans)
    if written > 0 and after is not none {
      succeeds
        and result == sample_of(prediction, written)
        and models == whole.models
        and reader.stream() == after
    }
  }

  expected = prediction else {
    level = checked_level(get_number(edit reader, edit models.starts))
    return Sample { level, roughness: first_roughness }
  }

  var miss: Size = reader.get(edit models.misses[model_index(expected)])
  if miss == escape { miss += get_number(edit reader, edit models.escapes) }

  noise_bits = noise_bits_of(expected)
  if noise_bits > 0 { miss = (miss << noise_bits) + reader.get_bits(noise_bits) }
  prove every written: u32 {
    if past((old reader).stream(), coded_level(old models, prediction, written).spans) is not none {
      miss == miss_of(written - nearest_level(expected))
    }
  }

  level = checked_level(nearest_level(expected) + difference_of(miss))
  Sample { level, roughness: roughness_after(expected, miss) }
}

// All that a row's levels are coded from.
pub spec data LevelRow {
  above: List<Sample>,
  cells: List<Cell>,
  reaches: List<Reach>,
  levels: List<u32>,
} where above.size == cells.size and reaches.size == cells.size and levels.size == cells.size

// The samples that really are beside cell x.
pub spec fn LevelRow.neighbors(self, x: Int) -> Neighbors {
  require 0 <= x < @cells.size
  decreases (x, 0)

  Neighbors {
    left: if x > 0 { @sample(x - 1) } else { Sample {} },
    above_left: @above.get(x - 1) else Sample {},
    above: @above[x],
    above_right: @above.get(x + 1) else Sample {},
  }
}

pub spec fn LevelRow.prediction(self, x: Int) -> Prediction? {
  require 0 <= x < @cells.size
  decreases (x, 1)

  predict(@reaches[x], @neighbors(x))
}

pub spec fn LevelRow.sample(self, x: Int) -> Sample {
  require 0 <= x < @cells.size
  decreases (x, 2)

  if @cells[x] == :missing { Sample {} } else { sample_of(@prediction(x), @levels[x]) }
}

// The levels from `x` to the row's end.
pub spec fn LevelRow.coded(self, models: LevelModels, x: Int) -> Coded<LevelModels> {
  require 0 <= x
  decreases @cells.size - x
  claim result.spans.size <= 12 * max(@cells.size - x, 0)

  if x >= @cells.size { return Coded { spans: [], models } }
  if @cells[x] == :missing { return @coded(models, x + 1) }
  first = coded_level(models, @prediction(x), @levels[x])
  rest = @coded(first.models, x + 1)
  Coded { spans: first.spans + rest.spans, models: rest.models }
}

// Has `code` write or read each cell that returned, from left to right.
inline fn each_return<E>(
  above: [Sample],
  cells: [Cell],
  reaches: [Reach],
  edit row: [Sample],
  code: fn(Int, Prediction?) -> Sample fails E,
) fails E {
  require above.size == row.size, cells.size == row.size, reaches.size == row.size

  var left = Sample {}, x = 0
  while x < row.size {
    invariant x == 0 or left == row[x - 1]

    // At the row's ends, the reach leaves out the neighbors that these indexes stand in for.
    around = neighbors(left, above, max(x - 1, 0), x, min(x + 1, above.size - 1))
    left = if cells[x] == :missing { Sample {} } else { code(x, predict(reaches[x], around)) }
    row[x] = left
    x += 1

    // Nearly every cell is in the middle of a surface, so those have a loop with less to decide.
    while x + 1 < row.size and reaches[x] == :full {
      invariant x > 0 and left == row[x - 1]

      left = code(x, predict(:full, neighbors(left, above, x - 1, x, x + 1)))
      row[x] = left
      x += 1
    }
  }
}

inline fn neighbors(
  left: Sample,
  above: [Sample],
  before: Size,
  x: Size,
  after: Size,
) -> Neighbors {
  require before < above.size, x < above.size, after < above.size

  Neighbors { left, above_left: above[before], above: above[x], above_right: above[after] }
}

// Fills `row` with the samples that the next row is predicted from.
pub simd fn write_levels(
  edit writer: Writer,
  edit models: LevelModels,
  above: [Sample],
  cells: [Cell],
  reaches: [Reach],
  levels: [u32],
  edit row: [Sample],
) {
  require above.size == row.size, cells.size == row.size, reaches.size == row.size
  require levels.size == row.size
  proved require reaches_fit(cells, reaches)
  spec input = LevelRow { above, cells, reaches, levels }
  spec whole = input.coded(old models, 0)
  claim writer.spans == old writer.spans + whole.spans and models == whole.models
  claim every x in 0..row.size { row[x] == input.sample(x) }

  each_return(above, cells, reaches, edit row, (x, prediction) => {
    invariant writer.spans + input.coded(models, x).spans == old writer.spans + whole.spans
    invariant input.coded(models, x).models == whole.models
    invariant every done in 0..x { row[done] == input.sample(done) }

    prove prediction == input.prediction(x)
    put_level(edit writer, edit models, prediction, levels[x])
  })
}

// There's a level for each cell, and it's 0 just where the cell is missing.
pub spec fn levels_fit(cells: [Cell], levels: [u32]) -> Bool {
  levels.size == cells.size
    and every x in 0..cells.size { (levels[x] == 0) == (cells[x] == :missing) }
}

pub simd fn read_levels(
  edit reader: Reader,
  edit models: LevelModels,
  above: [Sample],
  cells: [Cell],
  reaches: [Reach],
  edit row: [Sample],
) {
  require above.size == row.size, cells.size == row.size, reaches.size == row.size
  proved require reaches_fit(cells, reaches)
  claim every levels: List<u32> {
    if levels_fit(cells, levels) {
      input = LevelRow { above, cells, reaches, levels }
      whole = input.coded(old models, 0)
      after = past((old reader).stream(), whole.spans)
      if after is not none {
        succeeds
          and models == whole.models
          and reader.stream() == after
          and every x in 0..row.size { row[x] == input.sample(x) }
      }
    }
  }

  each_return(above, cells, reaches, edit row, (x, prediction) => {
    invariant every levels: List<u32> {
      if levels_fit(cells, levels) {
        input = LevelRow { above, cells, reaches, levels }
        whole = input.coded(old models, 0)
        after = past((old reader).stream(), whole.spans)
        rest = input.coded(models, x)
        if after is not none {
          rest.models == whole.models
            and past(reader.stream(), rest.spans) == after
            and every done in 0..x { row[done] == input.sample(done) }
        }
      }
    }

    get_level(edit reader, edit models, prediction)
  })
}

// A cell that returned can't have level 0, which would make it missing.
inline fn checked_level(level: Int) -> u32 {
  if not (1 <= level <= u32.max_value()) { fail Malformed {} }
  u32(level)
}
