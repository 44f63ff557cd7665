import random

type Level = u32 where it > 0
data Case { above: Sample, reach: Reach, level: Level }

// These reaches needn't fit the grid, so this tries more than the claims cover.
fn expect_round_trip(cases: [Case]) {
  above = cases.map(case => case.above)
  reaches = cases.map(case => case.reach)
  levels = cases.map(case => u32(case.level))
  cells = List.filled(cases.size, Cell.continuous)

  var writer = Writer(), models = LevelModels(), written = List.filled(cases.size, Sample {})
  write_levels(edit writer, edit models, above, cells, reaches, levels, edit written)
  bytes = writer.flush()

  var reader = Reader.of(bytes) else panic("too short")
  var restored = List.filled(cases.size, Sample {})
  models = LevelModels()
  read_levels(edit reader, edit models, above, cells, reaches, edit restored)
  expect reader.is_at_end() and restored == written
  expect restored.map(sample => sample.level) == levels
}

test "levels come back, whatever is predicted" (cases: List<Case>) { expect_round_trip(cases) }

test "levels come back when the prediction is as wrong as it can be" {
  reach = each(Reach.all)
  roughness: Roughness = each(0, (1 << 21) - 1)
  extremes = [u32(1), u32.max_value()]
  var rng = random.new(1)
  expect_round_trip(List.filled_by(500, _ => Case {
    above: Sample { level: extremes[rng.below(2)], roughness },
    reach,
    level: extremes[rng.below(2)],
  }))
}

test miss_of {
  0  => 0
  -1 => 1
  1  => 2
  -2 => 3
}

test "a level that's 0 or too large is refused" {
  var writer = Writer(), models = LevelModels(), row = [Sample {}]
  match each(0, 1, 2) {
    0 => put_number(edit writer, edit models.starts, 0)
    1 => put_number(edit writer, edit models.starts, 1 << 32)
    else => writer.put(edit models.starts.count, max_digits + 1)
  }

  bytes = writer.flush()
  var reader = Reader.of(bytes) else panic("too short")
  models = LevelModels()
  expect read_levels(
    edit reader,
    edit models,
    [Sample {}],
    [:continuous],
    [:nothing],
    edit row,
  ) fails Malformed {}
}
