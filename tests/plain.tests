// A slow encoder that follows FORMAT.md on a whole grid, and calls nothing of the package's. A
// round trip can't see a mistake that the encoder and the decoder share, but this can.

import cavescan { Allowance, Area, Settings, decode, encode }
import crc
import leb128
import ./helpers/scenes { Scene, holds, scene, with_strips }

fn allowed(allowance: Allowance, d: Int) -> Int { allowance.fixed + d * allowance.ppm / 1_000_000 }

// Returns the distance's level, and what it's restored to.
fn plain_round(settings: Settings, is_excavated: Bool, distance: Int) -> (Int, Int) {
  if distance == 0 { return (0, 0) }
  var d = 1, level = 1
  loop {
    var r = min(allowed(settings.tolerance, d), allowed(settings.jump, d) / 4)
    if is_excavated { r = min(r, allowed(settings.excavation_tolerance, d)) }
    steps = d / 32 / (2 * r + 1) + 1
    step = (distance - d) / (2 * r + 1)
    if step < steps {
      return (level + step, min(d + step * (2 * r + 1) + r, 0xffff_ffff))
    }

    d += steps * (2 * r + 1)
    level += steps
  }
}

data Point { distance: Int = 0, is_excavated: Bool = false, level: Int = 0, roughness: Int = 0 }

type Plain {
  settings: Settings,
  points: Map<(Int, Int), Point> = Map(),
  models: Map<Text, List<Int>> = Map(),
  spans: List<(Int, Int)> = [],
  strip_start: Int = 0,
}

fn Plain.scanned(self, x: Int, y: Int) -> Point { @points.get((x, y)) else Point {} }

// Above the strip, every cell counts as missing, except in finding a jump.
fn Plain.at(self, x: Int, y: Int) -> Point {
  if y < @strip_start { Point {} } else { @scanned(x, y) }
}

fn Plain.is_jump(self, a: Point, b: Point) -> Bool {
  limit = allowed(@settings.jump, max(a.distance, b.distance))
  a.distance > 0 and b.distance > 0 and (a.distance - b.distance).abs() > limit
}

fn Plain.are_joined(self, a: Point, b: Point) -> Bool {
  a.distance > 0 and b.distance > 0 and a.is_excavated == b.is_excavated and not @is_jump(a, b)
}

fn Plain.cell(self, x: Int, y: Int) -> Int {
  here = @at(x, y)
  if here.distance == 0 { return 0 }
  1 + Int(@is_jump(here, @at(x - 1, y))) + 2 * Int(@is_jump(here, @scanned(x, y - 1)))
}

fn Plain.group(self, start: Int, y: Int) -> Int {
  cells = List.filled_by(min(8, @settings.columns - start), i => @cell(start + i, y))
  if cells.all(cell => cell == 1) { 0 } else if cells.all(cell => cell == 0) { 1 } else { 2 }
}

fn Plain.symbol(edit self, model: Str, s: Int) {
  edit firsts = @models.get_or_insert_by(model, () => {
    var fresh: List<Int> = [0]
    for k in 0..15 { fresh.push(fresh[k] + (32768 - fresh[k]) / 4) }
    fresh + [32768]
  })

  @spans.push((firsts[s], firsts[s + 1] - firsts[s]))
  for k in 0..16 {
    firsts[k] += ((if k <= s { k } else { 32752 + k }) - firsts[k]).floor_div(64)
  }
}

fn Plain.number(edit self, set: Str, number: Int) {
  var count = 0
  while number >= 16.pow(count) { count += 1 }
  @symbol("{set} count", count)
  for place in reverse 0..count { @symbol("{set} {place}", number / 16.pow(place) % 16) }
}

fn Plain.prediction(self, x: Int, y: Int) -> (Int, Int)? {
  (here, l, a) = (@at(x, y), @at(x - 1, y), @at(x, y - 1))
  (al, ar) = (@at(x - 1, y - 1), @at(x + 1, y - 1))
  both = @are_joined(here, l) and @are_joined(here, a)
  square = both and @are_joined(l, al) and @are_joined(a, al)
  if square and @are_joined(a, ar) {
    return (3 * l.level + 2 * a.level - 2 * al.level + ar.level, (l.roughness + ar.roughness) / 2)
  }

  if square {
    return (4 * (l.level + a.level - al.level), (l.roughness + a.roughness) / 2)
  }

  if both {
    return (2 * (l.level + a.level), (l.roughness + a.roughness) / 2)
  }

  if @are_joined(here, l) { return (4 * l.level, l.roughness) }
  if @are_joined(here, a) { return (4 * a.level, a.roughness) }
  none
}

// Returns the cell's roughness.
fn Plain.level(edit self, x: Int, y: Int) -> Int {
  level = @at(x, y).level
  (q, g) = @prediction(x, y) else {
    @number("level", level)
    return 32
  }

  difference = level - (q + 2).floor_div(4)
  m = if difference < 0 { -2 * difference - 1 } else { 2 * difference }
  var n = 0
  while g >> n >= 64 { n += 1 }
  @symbol("miss {(g >> n) / 4} {q.floor_mod(4)}", min(m >> n, 15))
  if m >> n >= 15 { @number("escape", (m >> n) - 15) }
  if n > 0 { @spans.push((m % (1 << n) * (32768 >> n), 32768 >> n)) }
  3 * g / 4 + 4 * min(m, 131_071)
}

fn Plain.row(edit self, y: Int) -> List<u8> {
  for start in 0..@settings.columns by 8 {
    @symbol("group {@group(start - 8, y)} {@group(start, y - 1)}", @group(start, y))
    if @group(start, y) != 2 { continue }
    for x in start..min(start + 8, @settings.columns) {
      @symbol("cell {@cell(x - 1, y)} {@cell(x, y - 1)} {@cell(x + 1, y - 1)}", @cell(x, y))
    }
  }

  for x in 0..@settings.columns {
    if @at(x, y).distance == 0 { continue }
    roughness = @level(x, y)
    @points[(x, y)] = Point { ..@at(x, y), roughness }
  }

  var bytes = List<u8>(), states = [65536, 65536]
  for i, (c, f) in reverse @spans {
    edit x = states[i % 2]
    if x >= f << 17 {
      bytes.put_le16(u16(x % 65536))
      x /= 65536
    }

    x = x / f * 32768 + x % f + c
  }

  for x in states { bytes.put_le32(u32(x)) }
  @spans.clear()
  bytes
}

fn plain_header(settings: Settings) -> List<u8> {
  var numbers: List<u32> = [u32(settings.columns)], bytes = List<u8>()
  for each in [settings.tolerance, settings.excavation_tolerance, settings.jump] {
    numbers.extend([each.fixed, each.ppm])
  }

  for a in settings.excavations {
    numbers.extend([a.first_row, a.first_column, a.rows, a.columns])
  }

  if settings.strips is some(strips) {
    for number in [u64(strips.rows), strips.sweep_number] { leb128.put(edit bytes, number) }
  }

  for number in numbers { leb128.put(edit bytes, number) }
  bytes
}

type PlainFile { bytes: List<u8>, covered: List<u8> = [] }

fn PlainFile.frame(edit self, payload: [u8]) {
  start = @covered.size
  leb128.put(edit @covered, u64(payload.size))
  @covered.extend(payload)
  @bytes.extend(@covered[start..])
  @bytes.put_le32(crc.crc32c(0, @covered))
}

fn PlainFile.mark(edit self, header: [u8], kind: u8, row: Int) {
  var payload = List<u8>()
  payload.put_le64(crc.crc64(0, header))
  payload.push(kind)
  payload.put_le64(u64(row))
  @frame(payload + @bytes.last_items(4))
}

// Returns the file, and the distances that it stands for.
fn plain_encode(made: Scene) -> (List<u8>, List<u32>) {
  settings = made.settings
  var plain = Plain { settings }, restored = List<u32>()
  for i, distance in made.distances {
    (x, y) = (i % settings.columns, i / settings.columns)
    is_excavated = settings.excavations.any(area => holds(area, x, y))
    (level, middle) = plain_round(settings, is_excavated, distance)
    plain.points[(x, y)] = Point { distance, is_excavated, level }
    restored.push(u32(middle))
  }

  header = plain_header(settings)
  rows = made.distances.size / settings.columns
  var file = PlainFile { bytes: concat(["CAVE", [if settings.strips is none { 1 } else { 2 }]]) }
  file.frame(header)
  for y in 0..rows {
    if settings.strips is some(strips) and y % strips.rows == 0 {
      plain.strip_start = y
      plain.models = Map()
      file.mark(header, 0, y)
    }

    file.frame(plain.row(y))
  }

  if settings.strips is none { file.frame([]) } else { file.mark(header, 1, rows) }
  (file.bytes, restored)
}

test "the package writes and reads just what the plain version does" (seed: Int) {
  set_time_limit(120s)
  made = scene(seed)
  (file, restored) = plain_encode(made)
  expect encode(made.settings, made.distances) == file
  expect decode(file).distances == restored
}

test "so it does with strips" (seed: Int, height: u8, number: u64) {
  set_time_limit(120s)
  var made = scene(seed)
  made.settings = with_strips(made.settings, 1 + height % 11, number)
  (file, restored) = plain_encode(made)
  expect encode(made.settings, made.distances) == file
  expect decode(file).distances == restored
}
