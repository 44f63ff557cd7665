// Damages a made-up sweep at random. Each byte on the card remembers its place in the file, so a
// test knows which rows have to come back without knowing how they're found.

import cavescan { encode }
import random
import ./cards { parts_of }
import ./scenes { Scene }

pub const version_place = 4

// `place` is none for a byte that's foreign to the file.
pub data Byte { value: u8, place: Int? = none }

// `starts` has the place of each row's bytes, then that of the last bytes, and then the file's
// size.
pub data Card { bytes: List<Byte>, starts: List<Int>, header_size: Int }

pub fn written(made: Scene) -> Card {
  parts = parts_of(made.settings, made.distances)
  file = parts.flatten()
  empty = encode(made.settings, [])
  Card {
    bytes: List.filled_by(file.size, i => Byte { value: file[i], place: i }),
    starts: List.filled_by(parts.size + 1, y => parts[..y].sum(part => part.size)),
    header_size: empty.size - parts[parts.size - 1].size,
  }
}

// Removes some bytes, puts others in, or both. Half the time it's just where a row begins, and the
// bytes may be the older sweep's from the same place.
fn Card.damage(edit self, edit rng: random.Rng, older: [u8]) {
  place = @starts[rng.below(@starts.size)]
  row_start = @bytes.find_where(byte => byte.place == place) else 0
  at = if rng.chance(0.5) { row_start } else { rng.below(@bytes.size + 1) }
  size = 1 + rng.below(1 << rng.below(10))
  inserted: List<u8> = match rng.below(5) {
    0 => []
    1 => List.filled(size, u8(255 * rng.below(2)))
    2 => List.filled_by(size, _ => u8(rng.below(256)))
    3 => older[min(at, older.size)..].first_items(size)
    else => older[rng.below(older.size)..].first_items(size)
  }

  end = if rng.chance(0.7) { min(at + size, @bytes.size) } else { at }
  @bytes = @bytes[..at] + inserted.map(value => Byte { value }) + @bytes[end..]
}

// Whether the file's bytes `start..end` are all on the card, side by side.
pub fn Card.has_intact(self, start: Int, end: Int) -> Bool {
  at = @bytes.find_where(byte => byte.place == start) else return false
  (@bytes.slice(at, at + end - start) else return false).map(byte => byte.place)
    == List.filled_by(end - start, i => some(start + i))
}

// Whether the version and the settings are intact, and where they were written.
pub fn Card.has_settings(self) -> Bool {
  @bytes.get(version_place)?.place == version_place and @has_intact(version_place, @header_size)
}

pub fn Card.values(self) -> List<u8> { @bytes.map(byte => byte.value) }

// The card held a sweep like this one before, with another number or else another tolerance.
pub fn damaged(made: Scene, edit rng: random.Rng) -> Card {
  var card = written(made), older = made.settings
  if edit older.strips is some(strips) and rng.chance(0.5) {
    strips.sweep_number ^= u64(1) << rng.below(64)
  } else {
    older.tolerance.fixed ^= 1
  }

  older_file = encode(older, made.distances.reversed())
  for _ in 0..rng.below(6) { card.damage(edit rng, older_file) }
  card
}
