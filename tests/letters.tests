// Rule 12. Salvage can do without the letters `CAVE`, but not without the version and the settings.

import cavescan { DecodeError, Salvager, decode }
import random
import ./helpers/cards { Preview, Report, all_at_once, answer, lost, preview, salvage, salvaged }
import ./helpers/random_damage { damaged, version_place }
import ./helpers/samples { pillar }
import ./helpers/scenes { scene, with_strips }

test "wrong letters cost salvage no row, and the other readers refuse them" {
  var file = each(pillar, pillar.without_strips()).file()
  bit = each(0..=32)
  if bit < 32 { file[bit / 8] ^= u8(1) << (bit % 8) } else { file[..4].fill(0) }

  expect salvaged(file) == Report { pieces: pillar.rows(0, 5), row_count: 6 }
  expect decode(file) fails :not_a_sweep
  for chunk_size in [1, all_at_once] {
    expect preview(file, chunk_size) == Preview { rows: [], error: DecodeError.not_a_sweep }
  }
}

test "wrong letters add nothing to what a spoiled row costs" {
  sample = each(pillar, pillar.without_strips())
  var card = sample.parts_with_row_zeroed(2).flatten()
  card[0] ^= 1
  if sample.settings.strips is not none {
    expect salvaged(card)
      == Report { pieces: pillar.rows(0, 1) + lost(2, 2) + pillar.rows(4, 5), row_count: 6 }
    expect salvage(Salvager(first_row: 3, rows: 2), card, each(1, all_at_once))
      == Report { pieces: lost(3, 1) + pillar.rows(4, 4), row_count: 6 }
  } else {
    expect salvaged(card) == Report { pieces: pillar.rows(0, 1), row_count: none }
  }
}

test "with wrong letters and no version or settings to read, it isn't a sweep" {
  var file = pillar.file()
  file[0] ^= 1
  expect salvaged(file[..each(1, 4, 5, 10)]) fails :not_a_sweep
  file[each(4, 8)] ^= 1
  expect salvaged(file) fails :not_a_sweep
}

test "a blank card isn't a sweep" { expect salvaged(List.filled(1000, u8(0))) fails :not_a_sweep }

test "a wrong version isn't guessed, though supplied settings stand in for it" {
  var file = pillar.file()
  file[4] ^= 1
  expect salvaged(file) fails DecodeError.unknown_version(3)
  expect salvaged(file, pillar.settings) == Report { pieces: pillar.rows(0, 5), row_count: 6 }
}

test "a failure to read the settings is final, even if a good copy follows" {
  var file = pillar.file(), salvager = Salvager()
  (flip, error) = each<(u8, DecodeError)>((0, :damaged(5)), (1, :not_a_sweep))
  file[0] ^= flip
  file[8] ^= 1
  salvager.push(file)
  expect salvager.next() fails error

  salvager.push(pillar.file())
  expect salvager.next() fails error
  expect salvager.settings() is none
  expect salvager.finish() fails error
}

test "a file that stops among its letters is cut short, unless they're wrong" {
  (letters, error) =
    each<(Text, DecodeError)>(("CA", :truncated), ("CAVE", :truncated), ("CX", :not_a_sweep))
  var salvager = Salvager()
  salvager.push(letters)
  expect salvager.next() is none
  expect salvager.finish() fails error
}

test "the first four bytes only decide how salvage fails" (seed: Int, letters: [u8; 4]) {
  set_time_limit(120s)
  var made = scene(seed), rng = random.new(seed)
  if rng.chance(0.5) { made.settings = with_strips(made.settings, 1 + rng.below(4)) }
  bytes = damaged(made, edit rng).values()
  rest = bytes[min(version_place, bytes.size)..]
  (first, count) = (rng.below(3), rng.below(12))

  var expected = answer(Salvager(none, first, count), concat(["CAVE", rest]), 1 << 20)
  card = concat([letters, rest])
  if not card.starts_with("CAVE") {
    expect decode(card) fails :not_a_sweep
    if expected is :failure(_) { expected = :failure(:not_a_sweep) }
  }

  expect answer(Salvager(none, first, count), card, 1 + rng.below(8)) == expected
}
